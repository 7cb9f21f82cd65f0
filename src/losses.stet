// The entries that this display has read or saved, and that the log no longer has.
import unicode
import ./contents { Contents, entry_on }
import ./convoy { Convoy }
import ./entry { Entry }
import ./hold { Hold }
import ./route { Stop }

pub type Losses {
  // Each is kept as its `identity`.
  entries: Set<Entry> = Set(),
  // The decisions among them, apart from those that a later line had replaced. Of two for the same
  // second, the later one stands.
  decisions: List<Entry> = [],
}
  claim every decision in @decisions { @entries.has(identity(decision)) }

pub fn Losses.new() -> Losses { Losses {} }

pub fn Losses.count(self) -> Size { @entries.size }

// The case of a call sign doesn't make another entry.
fn identity(entry: Entry) -> Entry {
  :truck(name, news) = entry.event else return entry
  Entry { time: entry.time, event: :truck(unicode.name_key(name), news) }
}

pub data Casualties { trucks: List<Text>, hold: Stop? }

// The trucks that would be counted, and the hold that would stand, if nothing had been lost.
pub fn Losses.casualties(self, convoy: Convoy, moment: Moment) -> Casualties {
  var whole = Convoy.new(convoy.route)
  for decision in convoy.decisions() + @decisions {
    whole.apply(decision) catch _ { panic("it fitted the route before") }
  }

  trucks: List<Text> = whole.trucks.filter_map((key, truck) => {
    is_counted = convoy.trucks.get(key)?.is_counted(moment) else false
    if truck.is_counted(moment) and not is_counted { truck.name } else { none }
  })

  held = Hold.at(whole, moment)?.stop
  Casualties { trucks, hold: if held == Hold.at(convoy, moment)?.stop { none } else { held } }
}

// The entries that a new text of the log should have. Each is ticked off as it's read, and those
// that are left are the losses.
pub type Search { missing: Set<Entry>, decisions: List<Entry> }

// Entries that were lost before may have been put back.
pub fn Search.new(take lost: Losses) -> Search {
  Losses { entries, decisions } = take lost
  Search { missing: entries, decisions }
}

// Adds the entries that have been read, apart from those that the text still has on the same line.
pub fn Search.add_changed(edit self, before: Contents, text: [u8]) {
  bad_lines = Set.of(before.skipped.map(line => line.line_number))
  var new_lines = text.split('\n')
  for index, line in before.done.split('\n') {
    if new_lines.next() == some(line) or bad_lines.has(index + 1) { continue }
    found = entry_on(line) catch _ { panic("it would have been skipped") }
    if found is some(was_read) { @missing.add(identity(was_read)) }
  }

  @decisions.append(before.convoy.decisions().filter(decision => @is_missing(decision)))
}

pub fn Search.add_saved(edit self, saved: [Entry]) {
  for entry in saved { @missing.add(identity(entry)) }
  @decisions.append(saved.filter(entry => entry.is_decision()))
}

pub fn Search.is_missing(self, entry: Entry) -> Bool { @missing.has(identity(entry)) }

pub fn Search.tick_off(edit self, entry: Entry) {
  if not @missing.is_empty() { @missing.swap_remove(identity(entry)) }
}

pub fn Search.tick_off_all_in(edit self, text: [u8]) {
  for line in text.split('\n') {
    found = entry_on(line) catch _ { continue }
    if found is some(entry) { @tick_off(entry) }
  }
}

pub fn Search.finish(take self) -> Losses {
  decisions = @decisions.filter(decision => @is_missing(decision))
  Losses { entries: take @missing, decisions }
}
