// A stretch of slow road, as the route, the log or the coordinator gives it.
import ./route { Route }
import ./units { Metres, MovingSpeed }

// It includes `from`, and not `to`.
pub data Stretch { from: Metres, to: Metres, speed: MovingSpeed }
  where from < to and speed <= units.fastest_written

pub table Flaw | message: Str {
  bad_number   | "a stretch takes numbers from 0 to 40000, with up to 3 decimals"
  backwards    | "a stretch has to start before it ends"
  off_route    | "a stretch has to end on the route"
  too_slow     | "a stretch's speed has to be at least 1 km/h"
  too_fast     | "a stretch's speed can't be over the route's"
}

// Reads two numbers of kilometres, and one of kilometres an hour.
pub fn parse(start: Str, end: Str, km_per_hour: Str) -> Stretch {
  from = units.parse_km(start) else fail Flaw.bad_number
  to = units.parse_km(end) else fail Flaw.bad_number
  speed = units.parse_km_per_hour(km_per_hour) else fail Flaw.bad_number
  if from >= to { fail Flaw.backwards }
  Stretch { from, to, speed: MovingSpeed.of(speed) else fail Flaw.too_slow }
}

pub fn Stretch.flaw_on(self, route: Route) -> Flaw? {
  claim (result is none) == (@to <= route.length and @speed <= route.usual_speed)

  if @to > route.length { return :off_route }
  if @speed > route.usual_speed { :too_fast } else { none }
}

// The route and the log have the same words for a stretch.
pub const line_form = "slow from N km to N km at N km/h"

// Returns none if the words don't have that form.
pub fn parse_line(words: [Str]) -> Stretch? {
  ["slow", "from", from, "km", "to", to, "km", "at", speed, "km/h"] = words else return none
  parse(from, to, speed)
}

pub fn Stretch.line(self) -> Text {
  (from, to) = (units.exact_km(@from), units.exact_km(@to))
  "slow from {from} km to {to} km at {units.exact_km_per_hour(@speed)} km/h"
}
