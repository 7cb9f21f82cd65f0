// Two routes, a clock and a short way to write a log, for the other tests to share.
import ./contents { Contents }
import ./convoy { Convoy }
import ./entry
import ./route { Route }

// The sample route has three trucks, and stops that are only just big enough, or too small.
pub const sample_route_text = """
  route Port to Town
  length 100 km
  radio 4 km
  speed 30 km/h
  silence 10 min
  trucks Alpha Bravo Charlie
  stop 20 km room 2 Ford
  stop 30 km room 3 Farm
  stop 60 km room 9 Bridge
  """

pub fn sample_route() -> Route { parsed(sample_route_text) }

// On the sample route at minute 6, Charlie is out of range and slowest.
pub const split: List<Text> = [
  "0 Alpha 16 km", "0 Bravo 14 km", "0 Charlie 7 km",
  "4 Bravo 16 km", "6 Alpha 20 km", "6 Charlie 9 km",
]

// The route to Camp has room to spare at every stop.
pub const camp_stops: List<Text> = [
  "stop 20 km room 10 Well",
  "stop 30 km room 10 Quarry",
  "stop 43 km room 10 Shrine",
  "stop 64 km room 10 Camp",
]

pub fn camp_route_text(trucks: Str = "Alpha Bravo", stops: [Text] = camp_stops) -> Text {
  "length 64 km\nradio 3 km\nspeed 30 km/h\nsilence 10 min\ntrucks {trucks}\n{stops.join("\n")}\n"
}

pub fn camp_route(trucks: Str = "Alpha Bravo", stops: [Text] = camp_stops) -> Route {
  parsed(camp_route_text(trucks, stops))
}

// The route to Camp, with a climb before its first stop.
pub fn climb_route(stops: [Text] = camp_stops) -> Route {
  parsed(camp_route_text(stops: stops) + "slow from 12 km to 18 km at 12 km/h")
}

// At minute 0, both trucks are a little short of Well, and Bravo is out of range.
pub const usual_reports: List<Text> = [
  "-5 Alpha 16 km", "0 Alpha 17 km", "-5 Bravo 13 km", "0 Bravo 13.5 km",
]

pub const held_at_well: List<Text> = ["-1 hold at 20 km"]

fn parsed(text: Str) -> Route {
  route.parse(text) catch bad { panic("{bad.reason}") }
}

// Counts from 08:00 UTC on 1 March 2027.
pub fn minute(count: Int) -> Moment { Moment.from_seconds(1_803_888_000) + 1m * count }

// Turns lines that begin with a minute, such as "5 Alpha 2 km", into a log.
pub fn log_text(lines: [Text]) -> Text {
  var log = ""
  for line in lines {
    (count, rest) = line.cut(' ')
    log.add("{minute(count.to_int() else panic("it has no minute"))} {rest else ""}\n")
  }

  log
}

pub fn convoy_after(lines: [Text]) -> Convoy {
  var convoy = Convoy.new(sample_route())
  for line in log_text(lines).lines() {
    convoy.apply(entry.parse(line)) catch bad { panic("{line}: {bad.message()}") }
  }

  convoy
}

pub fn contents_of(text: [u8]) -> Contents {
  var contents = Contents.new(sample_route())
  contents.read_on(text, _ => {})
  contents
}

pub fn alphas_reports(contents: Contents) -> List<Int> {
  contents.convoy.trucks["alpha"].reports.items.map(report => report.value)
}
