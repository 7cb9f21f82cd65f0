// The convoy at one moment: its order, its length and the truck that sets its pace.
import ./convoy { Convoy }
import ./driving { Share }
import ./estimate
import ./parking
import ./placing { Placed, Snapshot, has_position, times_named }
import ./silence
import ./track
import ./units { Metres }

pub type Column {
  pub readonly moment: Moment,
  // The leader comes first.
  pub readonly placed: List<Placed>,
  // The trucks that are counted, but have never reported.
  pub readonly unheard: List<Text>,
}
  claim is_leader_first(@placed)
  // No truck is shown behind its own report, so no report is from further on than the leader.
  claim every truck in @placed { truck.fix.last_report.value <= truck.fix.position }
  // In one place, a silent truck is listed behind those that are heard, or were heard later.
  claim every behind in 0..@placed.size {
    every ahead in 0..behind {
      if @placed[ahead].is_silent
          and (not @placed[behind].is_silent
            or @placed[behind].fix.last_report.time > @placed[ahead].fix.last_report.time) {
        @placed[ahead].fix.position > @placed[behind].fix.position
      }
    }
  }

pub spec fn is_leader_first(placed: [Placed]) -> Bool {
  every behind in 0..placed.size {
    every ahead in 0..behind { placed[ahead].fix.position >= placed[behind].fix.position }
  }
}

pub fn Column.at(convoy: Convoy, moment: Moment) -> Column {
  claim result.moment == moment

  // **Head count.** Every truck that's counted is in the column, silent or not.
  claim result.head_count() == convoy.trucks.values().count(truck => truck.is_counted(moment))

  // Each is there exactly once, and a truck that isn't counted isn't there.
  claim every _, truck in convoy.trucks {
    times_named(truck.name, result.placed, result.unheard) == Int(truck.is_counted(moment))
  }

  claim result.placed.size == convoy.trucks.values().count(truck => has_position(truck, moment))

  // **One moment.** Each position is for this moment, and is marked unless it was reported for it.
  // **Halts.** No pace is measured across one.
  claim every each in result.placed {
    any truck in convoy.trucks.values() {
      truck.is_counted(moment)
        and truck.name == each.name
        and track.is_honest(each.fix, truck.reports, moment)
        and track.respects_halts(each.fix, Snapshot.at(convoy, moment).track(truck))
    }
  }

  // **Estimates.** A silent truck may be held back, but any other has driven on at its pace.
  claim every each in result.placed { is_estimated_right(each, Snapshot.at(convoy, moment)) }

  // Each truck is shown as its own reports have it, except that a silent one may be further back.
  claim every each in result.placed { is_placed_right(each, Snapshot.at(convoy, moment)) }

  // **Silence.** A silent truck is held back by those that were heard later and have been ahead,
  // and by no others.
  claim every each in result.placed {
    if each.is_silent {
      silence.is_held_back_right(each.fix, result.placed, Snapshot.at(convoy, moment))
    }
  }

  snapshot = Snapshot.at(convoy, moment)
  var (placed, unheard) = snapshot.place_all()
  placed.sort_by(truck => silence.rank(truck, moment))
  silence.hold_back(edit placed, snapshot)
  placed.sort_by(truck => (-truck.fix.position, silence.rank(truck, moment)))
  prove every each in placed { is_placed_right(each, snapshot) }
  prove every each in placed {
    any _, truck in convoy.trucks {
      truck.is_counted(moment)
        and truck.name == each.name
        and track.is_honest(each.fix, truck.reports, moment)
        and track.respects_halts(each.fix, snapshot.track(truck))
    }
  }

  Column { moment, placed, unheard }
}

spec fn is_placed_right(found: Placed, snapshot: Snapshot) -> Bool {
  snapshot.on_its_own(found.name) is some(own) and silence.is_moved_back(found, own)
}

spec fn is_estimated_right(truck: Placed, snapshot: Snapshot) -> Bool {
  Snapshot { convoy, moment, limits } = snapshot
  age = moment - truck.fix.last_report.time
  reckoned = estimate.reckoned(truck.fix.last_report, truck.fix.pace, moment, moment, limits)
  truck.fix.is_estimate == (age > 0s)
    and truck.is_silent == (age > convoy.route.silent_after)
    and truck.fix.position <= reckoned
    and (truck.is_silent or truck.fix.position == reckoned)
}

pub fn Column.head_count(self) -> Int { @placed.size + @unheard.size }

// The distance from the leader to the last truck that has a position.
pub fn Column.length(self) -> Metres? {
  claim (result is none) == @placed.is_empty()
  claim if result is some(length) {
    length == @placed[0].fix.position - @placed[@placed.size - 1].fix.position
  }

  Metres((try @placed.first()).fix.position - (try @placed.last()).fix.position)
}

// The truck with the lowest share that's still short of `goal`. Of several, it's the one in front,
// which holds up the others. A pace that's only assumed doesn't count.
pub fn Column.pace_setter(self, goal: Metres) -> Size? {
  claim is_pace_setter(result, @placed, goal)

  var slowest: (Size, Share)? = none
  for index, truck in @placed {
    // `slowest` is the pace setter among the trucks so far, with its share.
    invariant is_pace_setter(slowest?.0, @placed[..index], goal)
    invariant if slowest is some((setter, least)) {
      share_short_of(goal, @placed[setter]) == some(least)
    }

    share = truck.fix.pace.share() else continue
    if parking.has_arrived(truck.fix.position, goal) { continue }
    if slowest is some((_, least)) and least <= share { continue }
    slowest = (index, share)
  }

  slowest?.0
}

// **The pace setter.** None that could set the pace has a lower share, and none in front as low.
pub spec fn is_pace_setter(setter: Size?, placed: [Placed], goal: Int) -> Bool {
  index = setter else return placed.all(truck => share_short_of(goal, truck) is none)
  index < placed.size
    and share_short_of(goal, placed[index]) is some(least)
    and every other, truck in placed {
      if share_short_of(goal, truck) is some(share) {
        least < share or (least == share and index <= other)
      }
    }
}

// The truck's share, if it has one and is more than 200 m short of `goal`.
spec fn share_short_of(goal: Int, truck: Placed) -> Int? {
  if goal - truck.fix.position <= 200 { return none }
  match truck.fix.pace {
    :assumed => none
    :stopped => 0
    :moving(_, share) => share
  }
}

// **Silence.** A truck that's heard or was heard later than a silent one, and had reported from as
// far by the time of that one's last report, is listed ahead of it unless it's now shown behind
// that report.
pub proof fn silent_trucks_never_overtake(
  convoy: Convoy,
  moment: Moment,
  silent: Size,
  other: Size,
) {
  spec placed = Column.at(convoy, moment).placed

  require silent < placed.size and placed[silent].is_silent

  spec last = placed[silent].fix.last_report

  require other < placed.size
  require not placed[other].is_silent or placed[other].fix.last_report.time > last.time

  claim every _, truck in convoy.trucks {
    if truck.name == placed[other].name
        and truck.reports.latest(last.time) is some(then)
        and then.value >= last.value {
      other < silent or placed[other].fix.position < last.value
    }
  }
}
