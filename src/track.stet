// Turns one truck's scattered reports into its position at any moment.
import ./route { Route }
import ./timeline { Dated, Timeline }
import ./units { Metres, MovingSpeed, Speed }

pub type Report = Dated<Metres>

// Distances are often reported to the nearest 100 m, so a pace over less time would be mostly
// noise.
const pace_baseline = 3m

// A pace is `assumed` until the truck has reports that are far enough apart to measure it.
pub type Pace = assumed | stopped | moving(MovingSpeed)

pub fn Pace.measured(self) -> Speed? {
  match self {
    :assumed => none
    :stopped => 0
    :moving(speed) => speed
  }
}

// Trucks park over a stretch of road, so one that's this near to a place is there.
pub const parking_distance = 200

pub fn has_reached(position: Metres, place: Metres) -> Bool { position >= place - parking_distance }

// Where a truck is at one moment.
pub data Fix { position: Metres, is_estimate: Bool, pace: Pace, last_report: Report }

// Only reports up to that moment are used, so looking back shows what was known then. `limit` is
// the furthest that the truck may be estimated to have driven.
pub fn fix_at(reports: Timeline<Metres>, moment: Moment, route: Route, limit: Metres) -> Fix? {
  claim (result is none) == reports.items.all(report => report.time > moment)
  claim if result is some(fix) { is_honest(fix, reports, moment) }

  last = try reports.latest(moment)
  pace = pace_before(reports, last)
  position = match pace {
    :stopped => last.value
    :assumed => drive(last.value, route.planned_speed, moment - last.time, limit)
    :moving(speed) => drive(last.value, speed, moment - last.time, limit)
  }

  Fix { position, is_estimate: last.time != moment, pace, last_report: last }
}

// The fix starts from the truck's newest report, and never falls behind that. Unless it's marked as
// an estimate, it's exactly what the truck reported for that very moment.
pub spec fn is_honest(fix: Fix, reports: Timeline<Metres>, moment: Moment) -> Bool {
  reports.items.any(report => report == fix.last_report)
    and fix.last_report.time <= moment
    and reports.items.all(report => report.time <= fix.last_report.time or report.time > moment)
    and fix.position >= fix.last_report.value
    and (fix.is_estimate
      or (fix.last_report.time == moment and fix.position == fix.last_report.value))
}

// A truck that has gone backwards counts as stopped, since it's getting no nearer.
fn pace_before(reports: Timeline<Metres>, last: Report) -> Pace {
  earlier = reports.latest(last.time - pace_baseline) else return :assumed
  speed = (last.value - earlier.value) * 3_600_000 / (last.time - earlier.time).ms()
  if speed < units.slowest_moving { :stopped } else { :moving(MovingSpeed(speed)) }
}

fn drive(from: Metres, speed: MovingSpeed, time: Duration, limit: Metres) -> Metres {
  require time >= 0s
  claim result >= from
  claim if time == 0s { result == from }

  if from >= limit { return from }
  if time >= driving_time(limit - from, speed) { return limit }
  from + speed * time.ms() / 3_600_000
}

// Rounds up to a whole millisecond.
pub fn driving_time(distance: Metres, speed: MovingSpeed) -> Duration {
  Duration.from_ms((distance * 3_600_000).ceil_div(speed))
}
