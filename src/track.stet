// Turns one truck's scattered reports into its pace and its position at any moment.
import ./driving { Pace }
import ./estimate { Limits }
import ./parking
import ./report { Report, average_speed, baseline, speed_up_to }
import ./route { Route }
import ./timeline { Timeline }
import ./units { Metres, MovingSpeed }

// The stop that the front is told to wait at, as an index into the route's, or none once it's let
// go.
pub type Holds = Timeline<Size?>

// One truck's reports, with what's needed to read them: the holds that tell where it was told to
// stand, the route that has their stops, and the road and limits that it drives by.
pub data Track {
  reports: read Timeline<Metres>,
  holds: read Holds,
  route: read Route,
  limits: read Limits,
}

// Where a truck is at one moment.
pub data Fix { position: Metres, is_estimate: Bool, pace: Pace, last_report: Report }

// Only reports and releases up to that moment are used, so looking back shows what was known then.
pub fn Track.fix_at(self, moment: Moment) -> Fix? {
  claim (result is none) == @reports.items.all(report => report.time > moment)
  claim if result is some(fix) { is_honest(fix, @reports, moment) }
  claim if result is some(fix) { respects_halts(fix, self) }
  claim if result is some(fix) {
    fix.position == estimate.reckoned(fix.last_report, fix.pace, moment, moment, @limits)
      and fix.is_estimate == (fix.last_report.time < moment)
  }

  last = try @reports.latest(moment)
  pace = @pace_before(last)
  position = estimate.position(last, pace, moment, moment, @limits)
  Fix { position, is_estimate: last.time != moment, pace, last_report: last }
}

// Reports can't tell when a truck stopped or started, so a pace isn't measured across a halt.
pub fn Track.pace_before(self, last: Report) -> Pace {
  if @is_standing(last) { return :stopped }
  from = baseline(last, @reports) else return :assumed
  if @reports.between(from.time, last.time).any(each => @is_standing(each)) { return :assumed }
  :moving(MovingSpeed(average_speed(from, last)), driving.share(from, last, @limits.road))
}

// A truck that has gone backwards counts as standing, since it's getting no nearer. So does one at
// a hold, even a void one, since it was told to wait there.
fn Track.is_standing(self, report: Report) -> Bool {
  claim result == was_standing(report, self)

  if @holds.latest(report.time)?.value is some(index)
      and parking.is_at(report.value, @route.stops[index].at) {
    return true
  }

  speed_up_to(report, @reports) is some(speed) and speed < units.slowest_moving
}

// The fix starts from the truck's newest report, and never falls behind that. Unless it's marked as
// an estimate, it's exactly what the truck reported for that very moment.
pub spec fn is_honest(fix: Fix, reports: Timeline<Metres>, moment: Moment) -> Bool {
  reports.items.any(report => report == fix.last_report)
    and fix.last_report.time <= moment
    and reports.items.all(report => report.time <= fix.last_report.time or report.time > moment)
    and fix.position >= fix.last_report.value
    and (fix.is_estimate
      or (fix.last_report.time == moment and fix.position == fix.last_report.value))
}

// **Halts.** A truck that was last known to be standing is stopped, where it reported. Any other
// has a pace exactly when it wasn't known to stand in the time that's measured, and that's its own
// pace however slow. Its share is for the same two reports.
pub spec fn respects_halts(fix: Fix, track: Track) -> Bool {
  (last, reports) = (fix.last_report, track.reports)
  (fix.pace is :stopped) == was_standing(last, track)
    and (fix.pace is not :stopped or fix.position == last.value)
    and (fix.pace is :moving(_, _)) == (any from in reports.items {
      is_baseline(from, last, reports) and every report in reports.items {
        if from.time <= report.time <= last.time { not was_standing(report, track) }
      }
    })
    and every from in reports.items {
      if fix.pace is :moving(speed, share) and is_baseline(from, last, reports) {
        elapsed = (last.time - from.time).ms()
        elapsed > 0
          and speed == (last.value - from.value) * 3_600_000 / elapsed
          and driving.is_share(share, from, last, track.limits.road)
      }
    }
}

// Whether `from` is the newest report that's at least 3 minutes older than `to`.
spec fn is_baseline(from: Report, to: Report, reports: Timeline<Metres>) -> Bool {
  from.time <= to.time - 3m
    and reports.items.all(other => other.time <= from.time or other.time > to.time - 3m)
}

// It had made under 1 km/h, or was within 200 m of the stop where a hold then stood.
spec fn was_standing(report: Report, track: Track) -> Bool {
  Track { reports, holds, route, .. } = track
  (any from in reports.items {
    is_baseline(from, report, reports)
      and (report.value - from.value) * 3600 < (report.time - from.time).ms()
  })
    or any called in holds.items {
      called.time <= report.time
        and holds.items.all(next => next.time <= called.time or next.time > report.time)
        and called.value is some(index)
        and route.stops.get(index) is some(stop)
        and stop.at - 200 <= report.value <= stop.at + 200
    }
}
