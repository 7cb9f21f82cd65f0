// A route and a clock for the other tests to share.
import ./route { Route }

pub const route_text = """
  route Port to Camp
  length 100 km
  radio 4 km
  speed 30 km/h
  silence 10 min
  trucks Alpha Bravo Charlie
  stop 20 km room 2 Ford
  stop 30 km room 3 Well
  stop 60 km room 9 Quarry
  """

pub fn sample_route() -> Route {
  route.parse(route_text) catch _ { panic("it's a valid route") }
}

// Counts from 08:00 UTC on 1 March 2027.
pub fn minute(count: Int) -> Moment { Moment.from_seconds(1_803_888_000) + 1m * count }
