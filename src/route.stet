// What the coordinator loads before the convoy sets out: the road, its stopping places, the radio
// range and the trucks. README.md describes the file.
import unicode
import ./stretch { Stretch }
import ./units { Metres, MovingSpeed }

// `room` is a number of trucks.
pub data Stop { name: Text, at: Metres, room: Size }

pub fn Stop.has_room_for(self, head_count: Int) -> Bool { @room >= head_count }

pub data Route {
  name: Text,
  length: Metres,
  radio_range: Metres,
  // The file's `speed`, which is the planned speed wherever the road isn't slow.
  usual_speed: MovingSpeed,
  // A truck is silent once its last report is older than this.
  silent_after: Duration,
  trucks: List<Text>,
  // The nearest to the start comes first.
  stops: List<Stop>,
  // In the file's order. They may overlap.
  slow: List<Stretch>,
}

pub data BadRoute { reason: Text }

// A route whose file has only partly been read.
type Draft {
  name: Text? = none,
  length: Metres? = none,
  radio_range: Metres? = none,
  usual_speed: MovingSpeed? = none,
  silent_after: Duration? = none,
  trucks: List<Text> = [],
  stops: List<Stop> = [],
  slow: List<Stretch> = [],
}

const default_speed = 30_000
const default_silence = 10m

pub fn parse(text: Str) -> Route {
  var draft = Draft {}
  for index, line in text.trim_prefix("\u{feff}").lines() {
    if line.is_blank() or line.trim().starts_with("#") { continue }
    draft.read_line(unicode.words(line)) catch bad {
      fail BadRoute { reason: "line {index + 1}: {bad.reason}" }
    }
  }

  draft.finish()
}

fn Draft.read_line(edit self, words: [Str]) {
  match words {
    ["route", _, ..] => set_once(edit @name, words[1..].join(" "))
    ["length", km, "km"] => set_once(edit @length, positive_distance(km))
    ["radio", km, "km"] => set_once(edit @radio_range, positive_distance(km))
    ["speed", km_per_hour, "km/h"] => set_once(edit @usual_speed, speed(km_per_hour))
    ["silence", minutes, "min"] => set_once(edit @silent_after, 1m * positive_count(minutes))
    ["trucks", _, ..] => for name in words[1..] { @add_truck(name) }
    ["stop", km, "km", "room", room, _, ..] =>
      @add_stop(Stop { name: words[5..].join(" "), at: distance(km), room: positive_count(room) })
    ["slow", ..] => @slow.push(slow_road(words))
    else => fail misworded(words.first() else "")
  }
}

table line_form(keyword: Str) -> Str {
  "route"   => "route NAME"
  "length"  => "length N km"
  "radio"   => "radio N km"
  "speed"   => "speed N km/h"
  "silence" => "silence N min"
  "trucks"  => "trucks NAME NAME ..."
  "stop"    => "stop N km room N NAME"
  "slow"    => stretch.line_form
  else      => "route, length, radio, speed, silence, trucks, stop or slow"
}

fn misworded(keyword: Str) -> BadRoute { BadRoute { reason: "expected {line_form(keyword)}" } }

fn set_once<T: Owned>(edit setting: T?, take value: T) {
  if setting is not none { fail BadRoute { reason: "that was already given" } }
  setting = some(value)
}

fn distance(km: Str) -> Metres { units.parse_km(km) else fail not_a_number(km) }

fn positive_distance(km: Str) -> Metres {
  metres = distance(km)
  if metres == 0 { fail BadRoute { reason: "that has to be more than 0 km" } }
  metres
}

fn speed(km_per_hour: Str) -> MovingSpeed {
  given = units.parse_km_per_hour(km_per_hour) else fail not_a_number(km_per_hour)
  MovingSpeed.of(given) else fail BadRoute { reason: "that has to be at least 1 km/h" }
}

fn not_a_number(word: Str) -> BadRoute {
  BadRoute { reason: "{word} isn't a number from 0 to 40000, with up to 3 decimals" }
}

fn slow_road(words: [Str]) -> Stretch {
  given = stretch.parse_line(words) catch flaw { fail BadRoute { reason: flaw.message } }
  given else fail misworded("slow")
}

fn positive_count(digits: Str) -> Size {
  if digits.to_int() is some(number) and Size.of(number) is some(count) and count > 0 {
    return count
  }

  fail BadRoute { reason: "{digits} isn't a whole number above 0" }
}

fn Draft.add_truck(edit self, name: Str) {
  if @trucks.any(other => unicode.name_key(other) == unicode.name_key(name)) {
    fail BadRoute { reason: "there are two trucks called {name}" }
  }

  @trucks.push(name)
}

// The log names a stop by its distance, so no two may share one.
fn Draft.add_stop(edit self, take stop: Stop) {
  if @stops.any(other => other.at == stop.at) {
    fail BadRoute { reason: "there are two stops at {units.exact_km(stop.at)} km" }
  }

  @stops.push(stop)
}

fn Draft.finish(self) -> Route {
  length = @length else fail missing("length")
  radio_range = @radio_range else fail missing("radio")
  if @trucks.is_empty() { fail missing("trucks") }
  if @stops.first_where(stop => stop.at > length) is some(stop) {
    fail BadRoute { reason: "{stop.name} is beyond the end of the route" }
  }

  route = Route {
    name: @name else "Convoy",
    length,
    radio_range,
    usual_speed: @usual_speed else default_speed,
    silent_after: @silent_after else default_silence,
    trucks: @trucks,
    stops: @stops.sorted_by(stop => stop.at),
    slow: @slow,
  }

  for given in @slow {
    if given.flaw_on(route) is some(flaw) {
      fail BadRoute { reason: "{given.line()}: {flaw.message}" }
    }
  }

  route
}

fn missing(keyword: Str) -> BadRoute {
  BadRoute { reason: "it needs the line: {line_form(keyword)}" }
}
