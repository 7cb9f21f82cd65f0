// The entries that this display has read or saved, and that the log no longer has.
import unicode
import ./convoy { Convoy }
import ./entry { Entry }
import ./hold { Hold }
import ./route { Stop }

pub type Losses {
  entries: Set<Entry> = Set(),
  // Those that had a say in the head count or the hold, though they may have been found since. Of
  // two for the same second, the later one stands.
  orders: List<Entry> = [],
}

pub fn Losses.new() -> Losses { Losses {} }

// The case of a call sign doesn't make another entry.
fn identity(entry: Entry) -> Entry {
  :truck(name, news) = entry.event else return entry
  Entry { time: entry.time, event: :truck(unicode.name_key(name), news) }
}

pub fn Losses.count(self) -> Size { @entries.size }

pub fn Losses.has(self, entry: Entry) -> Bool { @entries.has(identity(entry)) }

// These are lost until they're found. `in_effect` leaves out any that a later line had replaced.
pub fn Losses.look_for(edit self, entries: [Entry], in_effect: [Entry]) {
  @orders = @lost_orders()
  for entry in entries { @entries.add(identity(entry)) }
  @orders.append(in_effect.filter(entry => is_order(entry) and @has(entry)))
}

pub fn Losses.find(edit self, entry: Entry) {
  if not @entries.is_empty() { @entries.swap_remove(identity(entry)) }
}

fn is_order(entry: Entry) -> Bool {
  entry.event is :truck(_, :added | :removed) | :hold(_) | :hold_lifted
}

fn Losses.lost_orders(self) -> List<Entry> { @orders.filter(order => @has(order)) }

pub data Casualties { trucks: List<Text>, hold: Stop? }

// The trucks that would be counted, and the hold that would stand, if nothing had been lost.
pub fn Losses.casualties(self, convoy: Convoy, moment: Moment) -> Casualties {
  var whole = Convoy.new(convoy.route)
  for order in convoy.orders() + @lost_orders() {
    whole.apply(order) catch _ { panic("it fitted the route before") }
  }

  trucks: List<Text> = whole.trucks.filter_map((key, truck) => {
    is_counted = convoy.trucks.get(key)?.is_counted(moment) else false
    if truck.is_counted(moment) and not is_counted { truck.name } else { none }
  })

  held = Hold.at(whole, moment)?.stop
  Casualties { trucks, hold: if held == Hold.at(convoy, moment)?.stop { none } else { held } }
}
