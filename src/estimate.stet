// How far a truck has driven since its last report, given the holds that it has met on the way.
import ./driving { Pace }
import ./parking
import ./report { Report }
import ./road { Road }
import ./timeline { Dated, Timeline }
import ./units { Metres }

// The second that a hold in force was lifted or replaced, and the place where it had been.
pub type Release = Dated<Metres>

// What cuts an estimate short: the place that the trucks are driving to now, earlier holds, and the
// road as it's known now.
pub data Limits { goal: Metres, releases: Timeline<Metres>, road: Road }

// Where the truck's own pace had taken it by `time`, given the holds that had ended by `as_of`.
// It's inline for silence.stet, which may call it for each report of each pair of trucks.
pub inline fn position(
  last: Report,
  pace: Pace,
  time: Moment,
  as_of: Moment,
  limits: Limits,
) -> Metres {
  claim result == reckoned(last, pace, time, as_of, limits)

  if pace is :stopped { return last.value }
  var place = driving.drive(last.value, pace, time - last.time, limits.goal, limits.road)
  for index, release in reverse limits.releases.items {
    invariant is_least(place, last, pace, time, as_of, limits.releases.items[index..], limits)

    if release.time <= last.time { break }
    if release.time > as_of or parking.has_passed(last.value, release.value) { continue }
    (held_at, since) = (max(last.value, release.value), max(time - release.time, 0s))
    place = min(place, driving.drive(held_at, pace, since, limits.goal, limits.road))
  }

  place
}

// **Estimates.** The last report plus the driving since then, up to the goal. But it's no further
// than the truck could have got by waiting at any hold since that report, until that ended.
pub spec fn reckoned(last: Report, pace: Pace, time: Moment, as_of: Moment, limits: Limits) -> Int {
  claim is_least(result, last, pace, time, as_of, limits.releases.items, limits)

  unheld = driven(last.value, pace, (time - last.time).ms(), limits)
  after_holds = limits.releases.items
    .filter(release => could_have_held(release, last, as_of))
    .map(release => resumed(release, last, pace, time, limits))

  min(unheld, after_holds.min() else unheld)
}

// The position is the least of where the truck would be with no hold, and after each of those.
spec fn is_least(
  position: Int,
  last: Report,
  pace: Pace,
  time: Moment,
  as_of: Moment,
  releases: [Release],
  limits: Limits,
) -> Bool {
  unheld = driven(last.value, pace, (time - last.time).ms(), limits)
  position <= unheld
    and (every release in releases {
      if could_have_held(release, last, as_of) {
        position <= resumed(release, last, pace, time, limits)
      }
    })
    and (position == unheld or any release in releases {
      could_have_held(release, last, as_of)
        and position == resumed(release, last, pace, time, limits)
    })
}

// Where the truck would be if it had waited at the hold until its release.
spec fn resumed(release: Release, last: Report, pace: Pace, time: Moment, limits: Limits) -> Int {
  driven(max(last.value, release.value), pace, max((time - release.time).ms(), 0), limits)
}

// The hold has ended since the truck's last report, and that wasn't from over 200 m past it.
spec fn could_have_held(release: Release, last: Report, as_of: Moment) -> Bool {
  last.time < release.time <= as_of and last.value - release.value <= 200
}

// In whole metres. It ends at the goal, unless it began beyond that.
spec fn driven(from: Metres, pace: Pace, ms: Int, limits: Limits) -> Int {
  if pace is :stopped { return from }
  max(from, min(driving.position_after(from, pace, ms, limits.road), limits.goal))
}

pub proof fn never_falls_back(
  last: Report,
  pace: Pace,
  earlier: Moment,
  later: Moment,
  as_of: Moment,
  limits: Limits,
) {
  require last.time <= earlier <= later
  claim reckoned(last, pace, earlier, as_of, limits) <= reckoned(last, pace, later, as_of, limits)

  driving.never_falls_back(
    last.value,
    pace,
    (earlier - last.time).ms(),
    (later - last.time).ms(),
    limits.road,
  )
  prove every release in limits.releases.items {
    resumed(release, last, pace, earlier, limits) <= resumed(release, last, pace, later, limits)
  } by {
    driving.never_falls_back(
      max(last.value, release.value),
      pace,
      max((earlier - release.time).ms(), 0),
      max((later - release.time).ms(), 0),
      limits.road,
    )
  }
}

// A goal that turns into a release holds an estimate back just as far, in that second.
pub proof fn released_at_goal(
  last: Report,
  pace: Pace,
  moment: Moment,
  before: Limits,
  after: Limits,
) {
  require last.time <= moment and last.value - before.goal <= 200
  require identical(after.road, before.road)
  require every release in before.releases.items { after.releases.items.has(release) }
  require after.releases.items.has(Release { time: moment, value: before.goal })
  claim reckoned(last, pace, moment, moment, after) <= reckoned(last, pace, moment, moment, before)
}
