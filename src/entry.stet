// One line of the log, such as `2027-03-01T08:00:00Z Alpha 12.5 km`.
//
// Every kind of line ends in a fixed word. So one that a crash or a radio has cut short can't be
// taken for another, as "Alpha 12" could for "Alpha 12.5".
import time
import unicode
import ./stretch { Flaw, Stretch }
import ./units { Metres }

// What's said about one truck. `withdrawn` takes back its report that has the entry's time.
pub type News = report(Metres) | withdrawn | removed | added

// `hold` says that the front has been told to wait, at the stop that's that far along.
pub type Event = truck(Text, News) | hold(Metres) | hold_lifted | slow(Stretch)

// The time is in whole seconds.
pub data Entry { time: Moment, event: Event }

// A decision has a say in the head count or the hold.
pub fn Entry.is_decision(self) -> Bool {
  @event is :truck(_, :added | :removed) | :hold(_) | :hold_lifted
}

pub type BadEntry =
  | not_text
  | bad_time
  | bad_distance
  | bad_form
  | off_route
  | no_stop
  | bad_slow_form
  | bad_stretch(Flaw)

pub fn BadEntry.message(self) -> Text {
  match self {
    :not_text => "it isn't UTF-8 text"
    :bad_time => "it doesn't begin with a time such as 2027-03-01T08:00:00Z"
    :bad_distance => "its distance isn't a number of kilometres"
    :bad_form => "expected TIME TRUCK N km"
    :off_route => "its distance is beyond the end of the route"
    :no_stop => "the route has no stop at that distance"
    :bad_slow_form => "expected TIME {stretch.line_form}"
    :bad_stretch(flaw) => flaw.message
  }
}

pub fn parse(line: Str) -> Entry {
  words = unicode.words(line)
  [stamp, ..] = words else fail BadEntry.bad_time
  moment = time.parse(stamp) else fail BadEntry.bad_time
  event: Event = match words[1..] {
    [name, km, "km"] => :truck(name, :report(distance(km)))
    [name, "withdrawn"] => :truck(name, :withdrawn)
    [name, "removed"] => :truck(name, :removed)
    [name, "added"] => :truck(name, :added)
    ["hold", "at", km, "km"] => :hold(distance(km))
    ["hold", "lifted"] => :hold_lifted
    ["slow", "from", ..] => :slow(slow_road(words[1..]))
    else => fail BadEntry.bad_form
  }

  Entry { time: moment.round_down(1s), event }
}

fn distance(km: Str) -> Metres { units.parse_km(km) else fail BadEntry.bad_distance }

fn slow_road(words: [Str]) -> Stretch {
  given = stretch.parse_line(words) catch flaw { fail BadEntry.bad_stretch(flaw) }
  given else fail BadEntry.bad_slow_form
}

pub fn Entry.line(self) -> Text {
  rest = match @event {
    :truck(name, :report(position)) => "{name} {units.exact_km(position)} km"
    :truck(name, :withdrawn) => "{name} withdrawn"
    :truck(name, :removed) => "{name} removed"
    :truck(name, :added) => "{name} added"
    :hold(place) => "hold at {units.exact_km(place)} km"
    :hold_lifted => "hold lifted"
    :slow(given) => given.line()
  }

  "{time.Timestamp.of(@time)} {rest}"
}
