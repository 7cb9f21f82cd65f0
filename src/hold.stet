// A hold is the coordinator's order that the front wait at a stop. It keeps that stop on the screen
// once the leader has reached it, and stops the estimates from driving past.
import ./convoy { Convoy, Truck }
import ./route { Stop }
import ./track
import ./units { Metres }

// A hold is void if the head count outgrows the stop, or a truck reports from beyond it.
pub type Standing = in_force | too_small | passed_by(Text)

pub data Hold { stop: Stop, standing: Standing }

// Returns the hold that has been called and not lifted.
pub fn Hold.at(convoy: Convoy, moment: Moment) -> Hold? {
  claim if result is some(Hold { stop, standing: :in_force }) {
    stop.room >= convoy.trucks.values().count(truck => truck.is_counted(moment))
  }

  stop = convoy.route.stops[try convoy.holds.latest(moment)?.value]
  for _, truck in convoy.trucks {
    if truck.is_counted(moment) and has_passed(truck, stop, moment) {
      return Hold { stop, standing: :passed_by(truck.name) }
    }
  }

  head_count = convoy.trucks.count((_, truck) => truck.is_counted(moment))
  Hold { stop, standing: if stop.room < head_count { :too_small } else { :in_force } }
}

fn has_passed(truck: Truck, stop: Stop, moment: Moment) -> Bool {
  truck.reports.latest(moment) is some(last) and last.value > stop.at + track.parking_distance
}

pub fn stop_in_force(convoy: Convoy, moment: Moment) -> Stop? {
  if Hold.at(convoy, moment) is some(Hold { stop, standing: :in_force }) { stop } else { none }
}

// Where the trucks are driving to.
pub fn goal(convoy: Convoy, moment: Moment) -> Metres {
  stop_in_force(convoy, moment)?.at else convoy.route.length
}
