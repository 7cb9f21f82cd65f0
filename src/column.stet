// The convoy at one moment: its order, its length and the truck that sets its pace.
import ./convoy { Convoy, Truck }
import ./hold
import ./route { Route }
import ./timeline { Timeline }
import ./track { Fix, KnownPaces, Limits, Pace, Report }
import ./units { Metres, Speed }

// A truck that has reported, and so has a place in the column.
pub data Placed { name: Text, fix: Fix, is_silent: Bool }

pub type Column {
  pub readonly moment: Moment,
  // The leader comes first.
  pub readonly placed: List<Placed>,
  // The trucks that are counted, but have never reported.
  pub readonly unheard: List<Text>,
}
  claim is_leader_first(@placed)
  // A silent truck that has caught up with a heard one is listed behind it.
  claim every behind in 0..@placed.size {
    every ahead in 0..behind {
      if @placed[ahead].is_silent and not @placed[behind].is_silent {
        @placed[ahead].fix.position > @placed[behind].fix.position
      }
    }
  }

pub spec fn is_leader_first(placed: [Placed]) -> Bool {
  every behind in 0..placed.size {
    every ahead in 0..behind { placed[ahead].fix.position >= placed[behind].fix.position }
  }
}

pub fn Column.at(convoy: Convoy, moment: Moment) -> Column {
  claim result.moment == moment

  // **Head count.** Every truck that's counted is in the column, silent or not.
  claim result.head_count() == convoy.trucks.values().count(truck => truck.is_counted(moment))

  // Each is there exactly once, and a truck that isn't counted isn't there.
  claim every _, truck in convoy.trucks {
    times_named(truck.name, result.placed, result.unheard) == Int(truck.is_counted(moment))
  }

  claim result.placed.size == convoy.trucks.values().count(truck => has_position(truck, moment))

  // **One moment.** Each position is for this moment, and is marked unless it was reported for it.
  // **Halts.** No pace is measured across one.
  claim every each in result.placed {
    any truck in convoy.trucks.values() {
      truck.is_counted(moment)
        and truck.name == each.name
        and track.is_honest(each.fix, truck.reports, moment)
        and track.respects_halts(each.fix, truck.reports, convoy.holds, convoy.route)
    }
  }

  // **Estimates.** A silent truck may be held back, but any other has driven on at its pace.
  claim every each in result.placed {
    is_estimated_right(each, convoy.route, moment, hold.limits(convoy, moment))
  }

  // **Silence.** A silent truck is held back by heard trucks that have been ahead, and no others.
  claim every each in result.placed {
    if each.is_silent {
      is_held_back_right(each.fix, convoy, moment, hold.limits(convoy, moment))
    } else {
      any _, truck in convoy.trucks {
        truck.name == each.name
          and heard_position(truck, convoy, moment, hold.limits(convoy, moment))
            == some(each.fix.position)
      }
    }
  }

  limits = hold.limits(convoy, moment)
  heard = heard_at(convoy, moment, limits)
  var paces = List.filled(heard.size, KnownPaces())
  var placed = List<Placed>(), unheard = List<Text>()
  for _, truck in convoy.trucks {
    invariant are_paces_right(paces, heard, convoy)
    invariant every key, each in convoy.trucks {
      times_named(each.name, placed, unheard) == Int(each.is_counted(moment) and not _rest.has(key))
    }

    invariant every each in placed {
      any _, done in convoy.trucks { is_placed_right(each, done, convoy, moment, limits) }
    }

    // Saying so keeps the proof of how many are placed quick.
    prove truck.is_counted(moment) or not has_position(truck, moment)
    if not truck.is_counted(moment) { continue }
    match place(convoy, heard, edit paces, truck, moment, limits) {
      some(found) => placed.push(found)
      none => unheard.push(truck.name)
    }
  }

  // A silent truck that has caught up with another stays behind it.
  placed.sort_by(truck => (-truck.fix.position, truck.is_silent))
  prove every each in placed {
    any _, done in convoy.trucks { is_placed_right(each, done, convoy, moment, limits) }
  }

  Column { moment, placed, unheard }
}

spec fn has_position(truck: Truck, moment: Moment) -> Bool {
  opaque
  truck.is_counted(moment) and truck.reports.items.any(report => report.time <= moment)
}

spec fn times_named(name: Str, placed: [Placed], unheard: [Text]) -> Int {
  placed.count(truck => truck.name == name) + unheard.count(other => other == name)
}

// All that the column claims of one truck's place.
spec fn is_placed_right(
  found: Placed,
  truck: Truck,
  convoy: Convoy,
  moment: Moment,
  limits: Limits,
) -> Bool {
  opaque
  truck.is_counted(moment)
    and found.name == truck.name
    and track.is_honest(found.fix, truck.reports, moment)
    and track.respects_halts(found.fix, truck.reports, convoy.holds, convoy.route)
    and is_estimated_right(found, convoy.route, moment, limits)
    and if found.is_silent {
      is_held_back_right(found.fix, convoy, moment, limits)
    } else {
      heard_position(truck, convoy, moment, limits) == some(found.fix.position)
    }
}

spec fn is_estimated_right(truck: Placed, route: Route, moment: Moment, limits: Limits) -> Bool {
  age = moment - truck.fix.last_report.time
  reckoned = track.reckoned(truck.fix.last_report, truck.fix.pace, moment, moment, route, limits)
  truck.fix.is_estimate == (age > 0s)
    and truck.is_silent == (age > route.silent_after)
    and truck.fix.position <= reckoned
    and (truck.is_silent or truck.fix.position == reckoned)
}

// It has passed no heard truck that has been level with it or ahead, except by its own report. If
// it's short of where its pace would take it, it's up against one of those.
spec fn is_held_back_right(fix: Fix, convoy: Convoy, moment: Moment, limits: Limits) -> Bool {
  opaque
  last = fix.last_report
  (every _, other in convoy.trucks {
    if heard_position(other, convoy, moment, limits) is some(position)
        and has_been_ahead(other.reports, last, fix.pace, convoy, moment, limits) {
      fix.position <= max(last.value, position)
    }
  })
    and (fix.position == track.reckoned(last, fix.pace, moment, moment, convoy.route, limits)
      or any _, other in convoy.trucks {
        heard_position(other, convoy, moment, limits) is some(position)
          and has_been_ahead(other.reports, last, fix.pace, convoy, moment, limits)
          and fix.position == max(last.value, position)
      })
}

// Where the truck is, if it's counted and isn't silent.
spec fn heard_position(truck: Truck, convoy: Convoy, moment: Moment, limits: Limits) -> Int? {
  fix = try track.fix_at(truck.reports, moment, convoy.holds, convoy.route, limits)
  is_heard = truck.is_counted(moment) and moment - fix.last_report.time <= convoy.route.silent_after
  if is_heard { fix.position } else { none }
}

// Whether a truck was level with the silent one or ahead at that one's last report, or has since
// reported from as far as that one's pace had taken it.
spec fn has_been_ahead(
  reports: Timeline<Metres>,
  last: Report,
  pace: Pace,
  convoy: Convoy,
  moment: Moment,
  limits: Limits,
) -> Bool {
  was_as_far(reports, last, convoy, limits)
    or reports.items.any(
      report => track.is_passing(report, last, pace, moment, convoy.route, limits)
    )
}

// Whether a truck was level with `last` or ahead at its time, by its report or by its estimate.
spec fn was_as_far(
  reports: Timeline<Metres>,
  last: Report,
  convoy: Convoy,
  limits: Limits,
) -> Bool {
  (reports.latest(last.time) is some(report) and report.value >= last.value)
    or (track.fix_at(reports, last.time, convoy.holds, convoy.route, limits) is some(then)
      and then.position >= last.value)
}

spec fn are_all_heard(heard: [Heard], convoy: Convoy, moment: Moment, limits: Limits) -> Bool {
  opaque
  (every _, truck in convoy.trucks {
    if heard_position(truck, convoy, moment, limits) is some(position) {
      any each in heard {
        identical(each.reports, truck.reports) and each.position == position
      }
    }
  })
    and every each in heard {
      any _, truck in convoy.trucks {
        identical(each.reports, truck.reports)
          and heard_position(truck, convoy, moment, limits) == some(each.position)
      }
    }
}

// **Silence.** A truck that's heard, and had reported from as far as a silent one by the time of
// that one's last report, is listed ahead of it unless it has since come back behind that report.
pub proof fn silent_trucks_never_overtake(
  convoy: Convoy,
  moment: Moment,
  silent: Size,
  heard: Size,
) {
  spec placed = Column.at(convoy, moment).placed

  require silent < placed.size and placed[silent].is_silent
  require heard < placed.size and not placed[heard].is_silent

  spec last = placed[silent].fix.last_report
  claim every _, truck in convoy.trucks {
    if truck.name == placed[heard].name
        and truck.reports.latest(last.time) is some(then)
        and then.value >= last.value {
      heard < silent or placed[heard].fix.position < last.value
    }
  }

  spec limits = hold.limits(convoy, moment)
  prove is_held_back_right(placed[silent].fix, convoy, moment, limits)
  prove every _, truck in convoy.trucks {
    if truck.name == placed[heard].name {
      heard_position(truck, convoy, moment, limits) == some(placed[heard].fix.position)
    }
  }

  prove every _, truck in convoy.trucks {
    if truck.name == placed[heard].name
        and has_been_ahead(truck.reports, last, placed[silent].fix.pace, convoy, moment, limits) {
      placed[silent].fix.position <= max(last.value, placed[heard].fix.position)
    }
  }
}

fn place(
  convoy: Convoy,
  heard: [Heard],
  edit paces: [KnownPaces],
  truck: Truck,
  moment: Moment,
  limits: Limits,
) -> Placed? {
  proved require truck.is_counted(moment) and are_all_heard(heard, convoy, moment, limits)
  proved require are_paces_right(paces, heard, convoy)
  claim are_paces_right(paces, heard, convoy)
  claim (result is not none) == has_position(truck, moment)
  claim if result is some(found) { is_placed_right(found, truck, convoy, moment, limits) }

  fix = try track.fix_at(truck.reports, moment, convoy.holds, convoy.route, limits)
  is_silent = not convoy.is_fresh(fix.last_report, moment)
  if not is_silent { return Placed { name: truck.name, fix, is_silent } }
  position =
    max(fix.last_report.value, unseen_limit(convoy, heard, edit paces, fix, moment, limits))
  Placed { name: truck.name, fix: Fix { ..fix, position }, is_silent }
}

// How far a silent truck can have driven without being seen. That's as far as its own fix, or up to
// the nearest truck that's still heard, and that has been level with it or ahead.
fn unseen_limit(
  convoy: Convoy,
  heard: [Heard],
  edit paces: [KnownPaces],
  silent: Fix,
  moment: Moment,
  limits: Limits,
) -> Metres {
  proved require are_paces_right(paces, heard, convoy)
  claim are_paces_right(paces, heard, convoy)
  claim result <= silent.position and every other in heard {
    if has_been_ahead(other.reports, silent.last_report, silent.pace, convoy, moment, limits) {
      result <= other.position
    }
  }

  claim result == silent.position or any other in heard {
    has_been_ahead(other.reports, silent.last_report, silent.pace, convoy, moment, limits)
      and result == other.position
  }

  last = silent.last_report
  var limit = silent.position
  for index, other in heard {
    if other.position >= limit { continue }
    was_ahead = track.is_as_far_as(
      last.value,
      other.reports,
      last.time,
      convoy.holds,
      convoy.route,
      limits,
      edit paces[index],
    )

    if was_ahead
        or track.has_passed(
          last, silent.pace, other.reports, other.furthest, moment, convoy.route, limits,
        ) {
      limit = other.position
    }
  }

  limit
}

// A truck that's counted and isn't silent, and where it is now.
type Heard { reports: read Timeline<Metres>, furthest: List<Metres>, position: Metres }
  claim track.is_high_water(@furthest, @reports)

// `paces` has an item for each of the heard trucks.
spec fn are_paces_right(paces: [KnownPaces], heard: [Heard], convoy: Convoy) -> Bool {
  opaque
  paces.size == heard.size and every index, each in heard {
    track.are_paces_of(paces[index], each.reports, convoy.holds, convoy.route)
  }
}

fn heard_at(convoy: Convoy, moment: Moment, limits: Limits) -> List<Heard> {
  claim are_all_heard(result, convoy, moment, limits)

  var heard = List<Heard>()
  for _, truck in convoy.trucks {
    // Each heard truck so far is in the list. Saying so keeps the proof quick.
    invariant every key, done in convoy.trucks {
      if not _rest.has(key) and heard_position(done, convoy, moment, limits) is some(position) {
        any each in heard {
          identical(each.reports, done.reports) and each.position == position
        }
      }
    }

    // And nothing else is.
    invariant every each in heard {
      any _, done in convoy.trucks {
        identical(each.reports, done.reports)
          and heard_position(done, convoy, moment, limits) == some(each.position)
      }
    }

    if not truck.is_counted(moment) { continue }
    fix = track.fix_at(truck.reports, moment, convoy.holds, convoy.route, limits) else continue
    if convoy.is_fresh(fix.last_report, moment) {
      // This is the truck that the last invariant asks for.
      prove heard_position(truck, convoy, moment, limits) == some(fix.position)
      furthest = track.furthest_so_far(truck.reports)
      heard.push(Heard { reports: truck.reports, furthest, position: fix.position })
    }
  }

  heard
}

pub fn Column.head_count(self) -> Int { @placed.size + @unheard.size }

// Whether that place is still ahead of the leader.
pub fn Column.is_short_of(self, place: Metres) -> Bool {
  @placed.is_empty() or @placed[0].fix.position < place
}

// The distance from the leader to the last truck that has a position.
pub fn Column.length(self) -> Metres? {
  claim (result is none) == @placed.is_empty()
  claim if result is some(length) {
    every a in @placed {
      every b in @placed { a.fix.position - b.fix.position <= length }
    }
  }

  claim if result is some(length) {
    length == @placed[0].fix.position - @placed[@placed.size - 1].fix.position
  }

  Metres((try @placed.first()).fix.position - (try @placed.last()).fix.position)
}

// The slowest truck that's still short of `goal`. Of several, it's the one in front, which holds up
// the others. A pace that's only assumed doesn't count.
pub fn Column.pace_setter(self, goal: Metres) -> Size? {
  claim is_pace_setter(result, @placed, goal)

  var slowest: (Size, Speed)? = none
  for index, truck in @placed {
    // `slowest` is the pace setter among the trucks so far, with its pace.
    invariant is_pace_setter(slowest?.0, @placed[..index], goal)
    invariant if slowest is some((setter, least)) {
      pace_short_of(goal, @placed[setter]) == some(least)
    }

    speed = truck.fix.pace.measured() else continue
    if track.has_reached(truck.fix.position, goal) { continue }
    if slowest is some((_, least)) and least <= speed { continue }
    slowest = (index, speed)
  }

  slowest?.0
}

// **The pace setter.** No truck that could set the pace is slower, and none in front is as slow.
pub spec fn is_pace_setter(setter: Size?, placed: [Placed], goal: Int) -> Bool {
  index = setter else return placed.all(truck => pace_short_of(goal, truck) is none)
  index < placed.size
    and pace_short_of(goal, placed[index]) is some(least)
    and every other, truck in placed {
      if pace_short_of(goal, truck) is some(speed) {
        least < speed or (least == speed and index <= other)
      }
    }
}

// The truck's measured pace, if it has one and is more than 200 m short of `goal`.
spec fn pace_short_of(goal: Int, truck: Placed) -> Int? {
  if goal - truck.fix.position <= 200 { return none }
  match truck.fix.pace {
    :assumed => none
    :stopped => 0
    :moving(speed) => speed
  }
}
