// The rule for silent trucks. One drives on at its pace, but stays behind each truck that was heard
// later, and has been level with it or ahead.
//
// The spec functions come first, and state the rule. `hold_back` carries it out, and what follows
// that only makes it quick.
import unicode
import ./driving { Pace }
import ./estimate
import ./placing { Placed, Snapshot }
import ./report { Report, speed_up_to }
import ./timeline { Timeline }
import ./track { Fix, Track }
import ./units { Metres, MovingSpeed }

// It has passed no truck that it must stay behind, except by its own report. If it's short of where
// its pace would take it, it's up against one of those.
pub spec fn is_held_back_right(fix: Fix, placed: [Placed], snapshot: Snapshot) -> Bool {
  (last, moment) = (fix.last_report, snapshot.moment)
  (every other in placed {
    if must_stay_behind(fix, other, snapshot) {
      fix.position <= max(last.value, other.fix.position)
    }
  })
    and (fix.position == estimate.reckoned(last, fix.pace, moment, moment, snapshot.limits)
      or any other in placed {
        must_stay_behind(fix, other, snapshot)
          and fix.position == max(last.value, other.fix.position)
      })
}

// The other truck was heard later than the silent one, and has been level with it or ahead.
spec fn must_stay_behind(silent: Fix, other: Placed, snapshot: Snapshot) -> Bool {
  other.fix.last_report.time > silent.last_report.time
    and snapshot.convoy.trucks.get(unicode.name_key(other.name)) is some(truck)
    and has_been_ahead(snapshot.track(truck), silent.last_report, silent.pace, snapshot)
}

// Whether a truck was level with the silent one or ahead at that one's last report, or has since
// reported from as far as that one's pace had taken it.
spec fn has_been_ahead(other: Track, last: Report, pace: Pace, snapshot: Snapshot) -> Bool {
  opaque
  was_as_far(other, last)
    or other.reports.items.any(report => is_catching_up(report, last, pace, snapshot))
}

// Whether a truck was level with `last` or ahead at its time, by its report or by its estimate.
spec fn was_as_far(other: Track, last: Report) -> Bool {
  (other.reports.latest(last.time) is some(report) and report.value >= last.value)
    or (other.fix_at(last.time) is some(then) and then.position >= last.value)
}

// The report came after the silent truck's last, from as far as that one's pace had taken it.
spec fn is_catching_up(report: Report, last: Report, pace: Pace, snapshot: Snapshot) -> Bool {
  last.time < report.time <= snapshot.moment
    and report.value >= estimate.reckoned(last, pace, report.time, snapshot.moment, snapshot.limits)
}

// Only a silent truck's position has changed, and that's no further back than its report.
pub spec fn is_moved_back(truck: Placed, was: Placed) -> Bool {
  truck == Placed { ..was, fix: Fix { ..was.fix, position: truck.fix.position } }
    and was.fix.last_report.value <= truck.fix.position <= was.fix.position
    and (was.is_silent or truck.fix.position == was.fix.position)
}

// A key that sorts the heard trucks first, as equals, and the rest by how long they've been silent.
pub fn rank(truck: Placed, moment: Moment) -> (Bool, Duration) {
  (truck.is_silent, if truck.is_silent { moment - truck.fix.last_report.time } else { 0s })
}

// The trucks come in the order of `rank`, so each is settled before it holds any other back.
pub fn hold_back(edit placed: [Placed], snapshot: Snapshot) {
  proved require every each in placed { snapshot.on_its_own(each.name) == some(each) }

  proved require every behind in 0..placed.size {
    every ahead in 0..behind {
      if placed[ahead].is_silent {
        placed[behind].fix.last_report.time <= placed[ahead].fix.last_report.time
      }
    }
  }

  claim every index, each in placed { is_moved_back(each, (old placed)[index]) }
  claim every name: Text {
    placed.count(truck => truck.name == name) == (old placed).count(truck => truck.name == name)
  }

  claim every each in placed {
    if each.is_silent { is_held_back_right(each.fix, placed, snapshot) }
  }

  for index in 0..placed.size {
    // Trucks are only ever moved back, so one that's settled stays settled.
    invariant every at, each in placed { is_moved_back(each, (old placed)[at]) }
    invariant every each in placed {
      if each.is_silent { is_held_back_right(each.fix, placed[..index], snapshot) }
    }

    keep_behind(placed[index], edit placed[index + 1..], snapshot)
  }
}

// Moves back each of the trucks that must stay behind `other`, and has got past it.
fn keep_behind(other: Placed, edit trucks: [Placed], snapshot: Snapshot) {
  proved require every truck in trucks { truck.fix.last_report.value <= truck.fix.position }
  claim every index, truck in trucks {
    was = (old trucks)[index]
    is_moved_back(truck, was)
      and truck.fix.position
        == if was.is_silent and must_stay_behind(was.fix, other, snapshot) {
          min(was.fix.position, max(was.fix.last_report.value, other.fix.position))
        } else {
          was.fix.position
        }
  }

  ahead = snapshot.track(snapshot.convoy.trucks[unicode.name_key(other.name)])
  furthest = furthest_so_far(ahead.reports)
  var paces = KnownPaces()
  for edit truck in trucks {
    invariant are_paces_of(paces, ahead)

    last = truck.fix.last_report
    if not truck.is_silent or other.fix.last_report.time <= last.time { continue }
    if truck.fix.position <= other.fix.position { continue }
    if is_as_far_as(last.value, ahead, last.time, edit paces)
        or has_caught_up(last, truck.fix.pace, ahead.reports, furthest, snapshot) {
      truck.fix.position = max(last.value, other.fix.position)
    }
  }
}

// The paces that have been worked out for one truck so far, by the report that each is measured to.
type KnownPaces = Map<Report, Pace>

spec fn are_paces_of(known: KnownPaces, other: Track) -> Bool {
  every last, pace in known {
    other.pace_before(last) returns _ and other.pace_before(last) == pace
  }
}

// Whether the truck's fix for that moment is at `place` or beyond. This is asked about every pair
// of a silent truck and a heard one, so it only looks for a halt if that could change the answer,
// and only once for each report.
fn is_as_far_as(place: Metres, other: Track, moment: Moment, edit known: KnownPaces) -> Bool {
  proved require are_paces_of(known, other)
  claim are_paces_of(known, other)
  claim if result { other.reports.items.any(report => report.time <= moment) }
  claim if other.fix_at(moment) is some(fix) { result == (fix.position >= place) }

  Track { reports, limits, .. } = other
  last = reports.latest(moment) else return false
  if last.value >= place { return true }
  if limits.goal < place { return false }
  fastest = MovingSpeed(max(limits.road.usual_speed, speed_up_to(last, reports) else 0))
  if driving.is_out_of_reach(place - last.value, fastest, moment - last.time) {
    proof driving.stays_in_reach(last.value, place, (moment - last.time).ms(), fastest, limits.road)
    return false
  }

  pace = known.get_or_insert_by(last, () => other.pace_before(last))
  estimate.position(last, pace, moment, moment, limits) >= place
}

// For each of a truck's reports, the furthest that it had reported by then.
fn furthest_so_far(reports: Timeline<Metres>) -> List<Metres> {
  claim is_high_water(result, reports)

  var furthest = List<Metres>()
  for report in reports.items { furthest.push(max(report.value, furthest.last() else 0)) }
  furthest
}

// No item is behind its own report, or behind an earlier item.
spec fn is_high_water(furthest: [Metres], reports: Timeline<Metres>) -> Bool {
  furthest.size == reports.items.size and every later in 0..furthest.size {
    reports.items[later].value <= furthest[later]
      and every earlier in 0..later { furthest[earlier] <= furthest[later] }
  }
}

// Whether one of `reports` has caught up with a silent truck, whose last report and pace are given.
// This is asked about every pair of a silent truck and a heard one. An estimate never falls back,
// so it skips the reports that are all short of where the silent truck already was.
fn has_caught_up(
  last: Report,
  pace: Pace,
  reports: Timeline<Metres>,
  furthest: [Metres],
  snapshot: Snapshot,
) -> Bool {
  proved require is_high_water(furthest, reports)
  claim result == reports.items.any(report => is_catching_up(report, last, pace, snapshot))

  Snapshot { moment, limits, .. } = snapshot
  var index = reports.items.partition_point(report => report.time <= last.time)
  while reports.items.get(index) is some(report) and report.time <= moment {
    invariant every later in index..reports.items.size { reports.items[later].time > last.time }
    invariant every done in 0..index {
      not is_catching_up(reports.items[done], last, pace, snapshot)
    }

    place = estimate.position(last, pace, report.time, moment, limits)
    if report.value >= place { return true }
    prove every later in index..reports.items.size {
      estimate.reckoned(last, pace, reports.items[later].time, moment, limits) >= place
    } by {
      estimate.never_falls_back(last, pace, report.time, reports.items[later].time, moment, limits)
    }

    index = if furthest[index] < place {
      furthest.partition_point(far => far < place)
    } else {
      index + 1
    }
  }

  false
}
