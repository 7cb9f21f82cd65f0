// A hold is the coordinator's order that the front wait at a stop. It keeps that stop on the screen
// once the leader has reached it, and stops the estimates from driving past.
import ./convoy { Convoy, Truck }
import ./driving { Pace }
import ./estimate { Limits, Release }
import ./parking
import ./report { Report }
import ./route { Stop }
import ./timeline { Timeline }
import ./units { Metres }

// A hold is void if the head count outgrows the stop, or a truck reports from beyond it.
pub type Standing = in_force | too_small | passed_by(Text)

pub data Hold { stop: Stop, standing: Standing }

// Returns the hold that has been called and not lifted.
pub fn Hold.at(convoy: Convoy, moment: Moment) -> Hold? {
  // **Holds.** It's the one that was called last, and it's void for these reasons and no others.
  claim result?.stop == called_stop(convoy, moment)
  claim if result is some(Hold { stop, standing }) {
    (standing is :in_force) == not is_void(stop, convoy, moment)
  }

  // The reason that's given is true.
  claim if result is some(Hold { stop, standing: :too_small }) {
    stop.room < convoy.trucks.values().count(truck => truck.is_counted(moment))
  }

  claim if result is some(Hold { stop, standing: :passed_by(name) }) {
    any _, truck in convoy.trucks { truck.name == name and is_beyond(truck, stop, moment) }
  }

  stop = convoy.route.stops[try convoy.holds.latest(moment)?.value]
  for _, truck in convoy.trucks {
    if truck.is_counted(moment) and has_passed(truck, stop, moment) {
      return Hold { stop, standing: :passed_by(truck.name) }
    }
  }

  head_count = convoy.trucks.count((_, truck) => truck.is_counted(moment))
  Hold { stop, standing: if stop.has_room_for(head_count) { :in_force } else { :too_small } }
}

// The stop of the hold that stands at that moment, even if it's void.
pub spec fn called_stop(convoy: Convoy, moment: Moment) -> Stop? {
  convoy.route.stops.get(try convoy.holds.latest(moment)?.value)
}

pub spec fn is_void(stop: Stop, convoy: Convoy, moment: Moment) -> Bool {
  stop.room < convoy.trucks.values().count(truck => truck.is_counted(moment))
    or any _, truck in convoy.trucks { is_beyond(truck, stop, moment) }
}

// The truck is counted, and its last report is from more than 200 m past the stop.
spec fn is_beyond(truck: Truck, stop: Stop, moment: Moment) -> Bool {
  truck.is_counted(moment)
    and truck.reports.latest(moment) is some(last)
    and last.value - stop.at > 200
}

fn has_passed(truck: Truck, stop: Stop, moment: Moment) -> Bool {
  truck.reports.latest(moment) is some(last) and parking.has_passed(last.value, stop.at)
}

pub fn stop_in_force(convoy: Convoy, moment: Moment) -> Stop? {
  if Hold.at(convoy, moment) is some(Hold { stop, standing: :in_force }) { stop } else { none }
}

// Where the trucks are driving to.
pub fn goal(convoy: Convoy, moment: Moment) -> Metres {
  claim result
    == if called_stop(convoy, moment) is some(stop) and not is_void(stop, convoy, moment) {
      stop.at
    } else {
      convoy.route.length
    }

  stop_in_force(convoy, moment)?.at else convoy.route.length
}

// Works out the ended holds from the log each time, so a late line counts as if it had been on
// time.
pub fn limits(convoy: Convoy, moment: Moment) -> Limits {
  claim result.goal == goal(convoy, moment) and identical(result.road, convoy.road_at(moment))

  // **Holds.** Estimates remember each hold that has ended, unless it was void in its last second.
  claim every release in result.releases.items { is_release(release, convoy, moment) }
  claim every release: Release {
    if is_release(release, convoy, moment) { result.releases.items.has(release) }
  }

  var releases = Timeline<Metres>.new()
  for order in convoy.holds.items {
    if order.time > moment { break }
    if stop_in_force(convoy, order.time - 1s) is some(stop) { releases.put(order.time, stop.at) }
  }

  Limits { goal: goal(convoy, moment), releases, road: convoy.road_at(moment) }
}

spec fn is_release(release: Release, convoy: Convoy, moment: Moment) -> Bool {
  last_second = release.time - 1s
  release.time <= moment
    and convoy.holds.items.any(order => order.time == release.time)
    and called_stop(convoy, last_second) is some(stop)
    and not is_void(stop, convoy, last_second)
    and release.value == stop.at
}

// **No leaps.** Take a hold that's in force, and was a second ago. Lifting or replacing it now puts
// no truck's own estimate further on than it would have been, whatever the truck's report and pace.
pub proof fn ending_a_hold_moves_no_estimate_on(
  held: Convoy,
  ended: Convoy,
  moment: Moment,
  last: Report,
  pace: Pace,
) {
  require identical(ended.route, held.route) and identical(ended.trucks, held.trucks)
  require identical(ended.slow, held.slow)
  require ended.holds.differs_only_at(moment, held.holds)
  require ended.holds.items.any(order => order.time == moment)
  require called_stop(held, moment) is some(stop)
    and called_stop(held, moment - 1s) == some(stop)
    and not is_void(stop, held, moment)
    and not is_void(stop, held, moment - 1s)
    and last.value - stop.at <= 200
  require last.time <= moment
  require moment - 1s < moment  // It isn't the first moment that there is.
  require limits(held, moment) returns _ and limits(ended, moment) returns _

  claim estimate.reckoned(last, pace, moment, moment, limits(ended, moment))
    <= estimate.reckoned(last, pace, moment, moment, limits(held, moment))

  spec before = limits(held, moment)
  spec after = limits(ended, moment)
  prove every release in before.releases.items { after.releases.items.has(release) } by {
    is_same_before(held, ended, moment, release.time - 1s)
  }

  estimate.released_at_goal(last, pace, moment, before, after)
}

proof fn is_same_before(held: Convoy, ended: Convoy, moment: Moment, time: Moment) {
  require identical(ended.route, held.route) and ended.holds.differs_only_at(moment, held.holds)
  require time < moment
  claim called_stop(ended, time) == called_stop(held, time)
}
