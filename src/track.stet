// Turns one truck's scattered reports into its position at any moment.
import ./driving { Pace }
import ./parking
import ./report { Report, average_speed, baseline, speed_up_to }
import ./road { Road }
import ./route { Route }
import ./timeline { Dated, Timeline }
import ./units { Metres, MovingSpeed }

// The stop that the front is told to wait at, as an index into the route's, or none once it's let
// go.
pub type Holds = Timeline<Size?>

// Where a truck is at one moment.
pub data Fix { position: Metres, is_estimate: Bool, pace: Pace, last_report: Report }

// The second that a hold in force was lifted or replaced, and the place where it had been.
pub type Release = Dated<Metres>

// What cuts an estimate short: the place that the trucks are driving to now, earlier holds, and the
// road as it's known now.
pub data Limits { goal: Metres, releases: Timeline<Metres>, road: Road }

// Only reports and releases up to that moment are used, so looking back shows what was known then.
pub fn fix_at(
  reports: Timeline<Metres>,
  moment: Moment,
  holds: Holds,
  route: Route,
  limits: Limits,
) -> Fix? {
  claim (result is none) == reports.items.all(report => report.time > moment)
  claim if result is some(fix) { is_honest(fix, reports, moment) }
  claim if result is some(fix) { respects_halts(fix, reports, holds, route, limits.road) }
  claim if result is some(fix) {
    fix.position == reckoned(fix.last_report, fix.pace, moment, moment, limits)
      and fix.is_estimate == (fix.last_report.time < moment)
  }

  last = try reports.latest(moment)
  pace = pace_before(reports, last, holds, route, limits.road)
  position = estimate(last, pace, moment, moment, limits)
  Fix { position, is_estimate: last.time != moment, pace, last_report: last }
}

// Where the truck's own pace had taken it by `time`, given the holds that had ended by `as_of`.
// It's inline for `has_caught_up`, which may call it for each report of each pair of trucks.
inline fn estimate(
  last: Report,
  pace: Pace,
  time: Moment,
  as_of: Moment,
  limits: Limits,
) -> Metres {
  claim result == reckoned(last, pace, time, as_of, limits)

  if pace is :stopped { return last.value }
  var position = driving.drive(last.value, pace, time - last.time, limits.goal, limits.road)
  for index, release in reverse limits.releases.items {
    invariant is_least(position, last, pace, time, as_of, limits.releases.items[index..], limits)

    if release.time <= last.time { break }
    if release.time > as_of or parking.has_passed(last.value, release.value) { continue }
    (held_at, since) = (max(last.value, release.value), max(time - release.time, 0s))
    position = min(position, driving.drive(held_at, pace, since, limits.goal, limits.road))
  }

  position
}

// The paces that have been worked out for one truck so far, by the report that each is measured to.
pub type KnownPaces = Map<Report, Pace>

pub spec fn are_paces_of(
  known: KnownPaces,
  reports: Timeline<Metres>,
  holds: Holds,
  route: Route,
  road: Road,
) -> Bool {
  every last, pace in known {
    pace_before(reports, last, holds, route, road) returns _
      and pace_before(reports, last, holds, route, road) == pace
  }
}

// Whether the truck's fix for that moment is at `place` or beyond. This is asked about every pair
// of a silent truck and a heard one, so it only looks for a halt if that could change the answer,
// and only once for each report.
pub fn is_as_far_as(
  place: Metres,
  reports: Timeline<Metres>,
  moment: Moment,
  holds: Holds,
  route: Route,
  limits: Limits,
  edit known: KnownPaces,
) -> Bool {
  proved require are_paces_of(known, reports, holds, route, limits.road)
  claim are_paces_of(known, reports, holds, route, limits.road)
  claim if result { reports.items.any(report => report.time <= moment) }
  claim if fix_at(reports, moment, holds, route, limits) is some(fix) {
    result == (fix.position >= place)
  }

  last = reports.latest(moment) else return false
  if last.value >= place { return true }
  if limits.goal < place { return false }
  fastest = MovingSpeed(max(limits.road.usual, speed_up_to(last, reports) else 0))
  if driving.is_out_of_reach(place - last.value, fastest, moment - last.time) {
    proof driving.stays_in_reach(last.value, place, (moment - last.time).ms(), fastest, limits.road)
    return false
  }

  pace = known.get_or_insert_by(last, () => pace_before(reports, last, holds, route, limits.road))
  estimate(last, pace, moment, moment, limits) >= place
}

// For each of a truck's reports, the furthest that it had reported by then.
pub fn furthest_so_far(reports: Timeline<Metres>) -> List<Metres> {
  claim is_high_water(result, reports)

  var furthest = List<Metres>()
  for report in reports.items { furthest.push(max(report.value, furthest.last() else 0)) }
  furthest
}

// No item is behind its own report, or behind an earlier item.
pub spec fn is_high_water(furthest: [Metres], reports: Timeline<Metres>) -> Bool {
  furthest.size == reports.items.size and every later in 0..furthest.size {
    reports.items[later].value <= furthest[later]
      and every earlier in 0..later { furthest[earlier] <= furthest[later] }
  }
}

// Whether one of `reports` has caught up with a silent truck, whose last report and pace are given.
// This is asked about every pair of a silent truck and a heard one. An estimate never falls back,
// so it skips the reports that are all short of where the silent truck already was.
pub fn has_caught_up(
  last: Report,
  pace: Pace,
  reports: Timeline<Metres>,
  furthest: [Metres],
  moment: Moment,
  limits: Limits,
) -> Bool {
  proved require is_high_water(furthest, reports)
  claim result == reports.items.any(report => is_catching_up(report, last, pace, moment, limits))

  var index = reports.items.partition_point(report => report.time <= last.time)
  while reports.items.get(index) is some(report) and report.time <= moment {
    invariant every later in index..reports.items.size { reports.items[later].time > last.time }
    invariant every done in 0..index {
      not is_catching_up(reports.items[done], last, pace, moment, limits)
    }

    place = estimate(last, pace, report.time, moment, limits)
    if report.value >= place { return true }
    prove every later in index..reports.items.size {
      reckoned(last, pace, reports.items[later].time, moment, limits) >= place
    } by {
      never_falls_back(last, pace, report.time, reports.items[later].time, moment, limits)
    }

    index = if furthest[index] < place {
      furthest.partition_point(far => far < place)
    } else {
      index + 1
    }
  }

  false
}

// The report came after the silent truck's last, from as far as that one's pace had taken it.
pub spec fn is_catching_up(
  report: Report,
  last: Report,
  pace: Pace,
  moment: Moment,
  limits: Limits,
) -> Bool {
  last.time < report.time <= moment
    and report.value >= reckoned(last, pace, report.time, moment, limits)
}

// The fix starts from the truck's newest report, and never falls behind that. Unless it's marked as
// an estimate, it's exactly what the truck reported for that very moment.
pub spec fn is_honest(fix: Fix, reports: Timeline<Metres>, moment: Moment) -> Bool {
  reports.items.any(report => report == fix.last_report)
    and fix.last_report.time <= moment
    and reports.items.all(report => report.time <= fix.last_report.time or report.time > moment)
    and fix.position >= fix.last_report.value
    and (fix.is_estimate
      or (fix.last_report.time == moment and fix.position == fix.last_report.value))
}

// **Estimates.** The last report plus the driving since then, up to the goal. But it's no further
// than the truck could have got by waiting at any hold since that report, until that ended.
pub spec fn reckoned(last: Report, pace: Pace, time: Moment, as_of: Moment, limits: Limits) -> Int {
  claim is_least(result, last, pace, time, as_of, limits.releases.items, limits)

  unheld = driven(last.value, pace, (time - last.time).ms(), limits)
  after_holds = limits.releases.items
    .filter(release => could_have_held(release, last, as_of))
    .map(release => resumed(release, last, pace, time, limits))

  min(unheld, after_holds.min() else unheld)
}

// The position is the least of where the truck would be with no hold, and after each of those.
spec fn is_least(
  position: Int,
  last: Report,
  pace: Pace,
  time: Moment,
  as_of: Moment,
  releases: [Release],
  limits: Limits,
) -> Bool {
  unheld = driven(last.value, pace, (time - last.time).ms(), limits)
  position <= unheld
    and (every release in releases {
      if could_have_held(release, last, as_of) {
        position <= resumed(release, last, pace, time, limits)
      }
    })
    and (position == unheld or any release in releases {
      could_have_held(release, last, as_of)
        and position == resumed(release, last, pace, time, limits)
    })
}

// Where the truck would be if it had waited at the hold until its release.
spec fn resumed(release: Release, last: Report, pace: Pace, time: Moment, limits: Limits) -> Int {
  driven(max(last.value, release.value), pace, max((time - release.time).ms(), 0), limits)
}

// The hold has ended since the truck's last report, and that wasn't from over 200 m past it.
spec fn could_have_held(release: Release, last: Report, as_of: Moment) -> Bool {
  last.time < release.time <= as_of and last.value - release.value <= 200
}

// In whole metres. It ends at the goal, unless it began beyond that.
spec fn driven(from: Metres, pace: Pace, ms: Int, limits: Limits) -> Int {
  if pace is :stopped { return from }
  max(from, min(driving.position_after(from, pace, ms, limits.road), limits.goal))
}

proof fn never_falls_back(
  last: Report,
  pace: Pace,
  earlier: Moment,
  later: Moment,
  as_of: Moment,
  limits: Limits,
) {
  require last.time <= earlier <= later
  claim reckoned(last, pace, earlier, as_of, limits) <= reckoned(last, pace, later, as_of, limits)

  driving.never_falls_back(
    last.value,
    pace,
    (earlier - last.time).ms(),
    (later - last.time).ms(),
    limits.road,
  )
  prove every release in limits.releases.items {
    resumed(release, last, pace, earlier, limits) <= resumed(release, last, pace, later, limits)
  } by {
    driving.never_falls_back(
      max(last.value, release.value),
      pace,
      max((earlier - release.time).ms(), 0),
      max((later - release.time).ms(), 0),
      limits.road,
    )
  }
}

// A goal that turns into a release holds an estimate back just as far, in that second.
pub proof fn released_at_goal(
  last: Report,
  pace: Pace,
  moment: Moment,
  before: Limits,
  after: Limits,
) {
  require last.time <= moment and last.value - before.goal <= 200
  require identical(after.road, before.road)
  require every release in before.releases.items { after.releases.items.has(release) }
  require after.releases.items.has(Release { time: moment, value: before.goal })
  claim reckoned(last, pace, moment, moment, after) <= reckoned(last, pace, moment, moment, before)
}

// **Halts.** A truck that was last known to be standing is stopped, where it reported. Any other
// has a pace exactly when it wasn't known to stand in the time that's measured, and that's its own
// pace however slow. Its share is for the same two reports.
pub spec fn respects_halts(
  fix: Fix,
  reports: Timeline<Metres>,
  holds: Holds,
  route: Route,
  road: Road,
) -> Bool {
  last = fix.last_report
  (fix.pace is :stopped) == was_standing(last, reports, holds, route)
    and (fix.pace is not :stopped or fix.position == last.value)
    and (fix.pace is :moving(_, _)) == (any from in reports.items {
      is_baseline(from, last, reports) and every report in reports.items {
        if from.time <= report.time <= last.time { not was_standing(report, reports, holds, route) }
      }
    })
    and every from in reports.items {
      if fix.pace is :moving(speed, share) and is_baseline(from, last, reports) {
        elapsed = (last.time - from.time).ms()
        elapsed > 0
          and speed == (last.value - from.value) * 3_600_000 / elapsed
          and driving.is_share(share, from, last, road)
      }
    }
}

// Whether `from` is the newest report that's at least 3 minutes older than `to`.
spec fn is_baseline(from: Report, to: Report, reports: Timeline<Metres>) -> Bool {
  from.time <= to.time - 3m
    and reports.items.all(other => other.time <= from.time or other.time > to.time - 3m)
}

// It had made under 1 km/h, or was within 200 m of the stop where a hold then stood.
spec fn was_standing(
  report: Report,
  reports: Timeline<Metres>,
  holds: Holds,
  route: Route,
) -> Bool {
  (any from in reports.items {
    is_baseline(from, report, reports)
      and (report.value - from.value) * 3600 < (report.time - from.time).ms()
  })
    or any called in holds.items {
      called.time <= report.time
        and holds.items.all(next => next.time <= called.time or next.time > report.time)
        and called.value is some(index)
        and route.stops.get(index) is some(stop)
        and stop.at - 200 <= report.value <= stop.at + 200
    }
}

// Reports can't tell when a truck stopped or started, so a pace isn't measured across a halt.
fn pace_before(
  reports: Timeline<Metres>,
  last: Report,
  holds: Holds,
  route: Route,
  road: Road,
) -> Pace {
  if is_standing(last, reports, holds, route) { return :stopped }
  from = baseline(last, reports) else return :assumed
  if reports.between(from.time, last.time).any(each => is_standing(each, reports, holds, route)) {
    return :assumed
  }

  :moving(MovingSpeed(average_speed(from, last)), driving.share(from, last, road))
}

// A truck that has gone backwards counts as standing, since it's getting no nearer. So does one at
// a hold, even a void one, since it was told to wait there.
fn is_standing(report: Report, reports: Timeline<Metres>, holds: Holds, route: Route) -> Bool {
  claim result == was_standing(report, reports, holds, route)

  if holds.latest(report.time)?.value is some(index)
      and parking.is_at(report.value, route.stops[index].at) {
    return true
  }

  speed_up_to(report, reports) is some(speed) and speed < units.slowest_moving
}
