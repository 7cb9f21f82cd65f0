// Turns one truck's scattered reports into its position at any moment.
import ./driving { Pace }
import ./estimate { Limits }
import ./parking
import ./report { Report, average_speed, baseline, speed_up_to }
import ./road { Road }
import ./route { Route }
import ./timeline { Timeline }
import ./units { Metres, MovingSpeed }

// The stop that the front is told to wait at, as an index into the route's, or none once it's let
// go.
pub type Holds = Timeline<Size?>

// Where a truck is at one moment.
pub data Fix { position: Metres, is_estimate: Bool, pace: Pace, last_report: Report }

// Only reports and releases up to that moment are used, so looking back shows what was known then.
pub fn fix_at(
  reports: Timeline<Metres>,
  moment: Moment,
  holds: Holds,
  route: Route,
  limits: Limits,
) -> Fix? {
  claim (result is none) == reports.items.all(report => report.time > moment)
  claim if result is some(fix) { is_honest(fix, reports, moment) }
  claim if result is some(fix) { respects_halts(fix, reports, holds, route, limits.road) }
  claim if result is some(fix) {
    fix.position == estimate.reckoned(fix.last_report, fix.pace, moment, moment, limits)
      and fix.is_estimate == (fix.last_report.time < moment)
  }

  last = try reports.latest(moment)
  pace = pace_before(reports, last, holds, route, limits.road)
  position = estimate.position(last, pace, moment, moment, limits)
  Fix { position, is_estimate: last.time != moment, pace, last_report: last }
}

// The fix starts from the truck's newest report, and never falls behind that. Unless it's marked as
// an estimate, it's exactly what the truck reported for that very moment.
pub spec fn is_honest(fix: Fix, reports: Timeline<Metres>, moment: Moment) -> Bool {
  reports.items.any(report => report == fix.last_report)
    and fix.last_report.time <= moment
    and reports.items.all(report => report.time <= fix.last_report.time or report.time > moment)
    and fix.position >= fix.last_report.value
    and (fix.is_estimate
      or (fix.last_report.time == moment and fix.position == fix.last_report.value))
}

// **Halts.** A truck that was last known to be standing is stopped, where it reported. Any other
// has a pace exactly when it wasn't known to stand in the time that's measured, and that's its own
// pace however slow. Its share is for the same two reports.
pub spec fn respects_halts(
  fix: Fix,
  reports: Timeline<Metres>,
  holds: Holds,
  route: Route,
  road: Road,
) -> Bool {
  last = fix.last_report
  (fix.pace is :stopped) == was_standing(last, reports, holds, route)
    and (fix.pace is not :stopped or fix.position == last.value)
    and (fix.pace is :moving(_, _)) == (any from in reports.items {
      is_baseline(from, last, reports) and every report in reports.items {
        if from.time <= report.time <= last.time { not was_standing(report, reports, holds, route) }
      }
    })
    and every from in reports.items {
      if fix.pace is :moving(speed, share) and is_baseline(from, last, reports) {
        elapsed = (last.time - from.time).ms()
        elapsed > 0
          and speed == (last.value - from.value) * 3_600_000 / elapsed
          and driving.is_share(share, from, last, road)
      }
    }
}

// Whether `from` is the newest report that's at least 3 minutes older than `to`.
spec fn is_baseline(from: Report, to: Report, reports: Timeline<Metres>) -> Bool {
  from.time <= to.time - 3m
    and reports.items.all(other => other.time <= from.time or other.time > to.time - 3m)
}

// It had made under 1 km/h, or was within 200 m of the stop where a hold then stood.
spec fn was_standing(
  report: Report,
  reports: Timeline<Metres>,
  holds: Holds,
  route: Route,
) -> Bool {
  (any from in reports.items {
    is_baseline(from, report, reports)
      and (report.value - from.value) * 3600 < (report.time - from.time).ms()
  })
    or any called in holds.items {
      called.time <= report.time
        and holds.items.all(next => next.time <= called.time or next.time > report.time)
        and called.value is some(index)
        and route.stops.get(index) is some(stop)
        and stop.at - 200 <= report.value <= stop.at + 200
    }
}

// Reports can't tell when a truck stopped or started, so a pace isn't measured across a halt.
pub fn pace_before(
  reports: Timeline<Metres>,
  last: Report,
  holds: Holds,
  route: Route,
  road: Road,
) -> Pace {
  if is_standing(last, reports, holds, route) { return :stopped }
  from = baseline(last, reports) else return :assumed
  if reports.between(from.time, last.time).any(each => is_standing(each, reports, holds, route)) {
    return :assumed
  }

  :moving(MovingSpeed(average_speed(from, last)), driving.share(from, last, road))
}

// A truck that has gone backwards counts as standing, since it's getting no nearer. So does one at
// a hold, even a void one, since it was told to wait there.
fn is_standing(report: Report, reports: Timeline<Metres>, holds: Holds, route: Route) -> Bool {
  claim result == was_standing(report, reports, holds, route)

  if holds.latest(report.time)?.value is some(index)
      and parking.is_at(report.value, route.stops[index].at) {
    return true
  }

  speed_up_to(report, reports) is some(speed) and speed < units.slowest_moving
}
