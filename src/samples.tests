// A route, a clock and a short way to write a log, for the other tests to share.
import ./convoy { Convoy }
import ./entry
import ./route { Route }

pub const route_text = """
  route Port to Camp
  length 100 km
  radio 4 km
  speed 30 km/h
  silence 10 min
  trucks Alpha Bravo Charlie
  stop 20 km room 2 Ford
  stop 30 km room 3 Well
  stop 60 km room 9 Quarry
  """

pub fn sample_route() -> Route {
  route.parse(route_text) catch _ { panic("it's a valid route") }
}

// A route for two trucks, where every stop has room for them.
pub const roomy_route_text = """
  length 64 km
  radio 3 km
  trucks Alpha Bravo
  stop 20 km room 10 Well
  stop 30 km room 10 Quarry
  stop 43 km room 10 Shrine
  stop 64 km room 10 Camp
  """

// Counts from 08:00 UTC on 1 March 2027.
pub fn minute(count: Int) -> Moment { Moment.from_seconds(1_803_888_000) + 1m * count }

// Turns lines that begin with a minute, such as "5 Alpha 2 km", into a log.
pub fn log_text(lines: [Text]) -> Text {
  var log = ""
  for line in lines {
    (count, rest) = line.cut(' ')
    log.add("{minute(count.to_int() else panic("it has no minute"))} {rest else ""}\n")
  }

  log
}

pub fn convoy_after(lines: [Text]) -> Convoy {
  var convoy = Convoy.new(sample_route())
  for line in log_text(lines).lines() {
    convoy.apply(entry.parse(line)) catch bad { panic("{line}: {bad.message()}") }
  }

  convoy
}
