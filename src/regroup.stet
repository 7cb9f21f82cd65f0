// How long the front will wait at a stop, and for whom.
import ./column { Column }
import ./driving
import ./parking
import ./placing { Placed }
import ./road { Road }
import ./units { Metres }

pub data Wait {
  leader_due_in: Duration,
  // From the leader's arrival to the last truck's.
  length: Duration,
  // The truck that's due last, as an index into the column.
  last_truck: Size,
  // Trucks that may take much longer, because they're stopped or silent, or have never reported.
  doubtful: List<Text>,
}

pub fn wait_at(place: Metres, column: Column, road: Road) -> Wait {
  require not column.placed.is_empty()

  // **The wait.** It lasts until every truck with a position is due, and no longer.
  claim result.length >= 0s and result.leader_due_in == due_in(column.placed[0], place, road)
  claim every truck in column.placed {
    due_in(truck, place, road) <= result.leader_due_in + result.length
  }

  claim result.last_truck < column.placed.size
    and due_in(column.placed[result.last_truck], place, road)
      == result.leader_due_in + result.length

  // A truck with no position can't be waited out, so it has to be named.
  claim every name in column.unheard { result.doubtful.has(name) }

  // **Doubts.** So is each truck behind the leader that may be held up, and no other.
  claim every index in 1..column.placed.size {
    if may_be_held_up(column.placed[index], place) {
      result.doubtful.has(column.placed[index].name)
    }
  }

  claim every name in result.doubtful {
    column.unheard.has(name) or any index in 1..column.placed.size {
      column.placed[index].name == name and may_be_held_up(column.placed[index], place)
    }
  }

  due = column.placed.map(truck => due_in(truck, place, road))

  // Of several that are due together, the rearmost is the last.
  var last_truck: Size = 0
  for index in 0..due.size {
    if due[index] >= due[last_truck] { last_truck = index }
  }

  doubtful = column.placed[1..].filter(truck => is_doubtful(truck, place)).map(truck => truck.name)
  Wait {
    leader_due_in: due[0],
    length: due[last_truck] - due[0],
    last_truck,
    doubtful: doubtful + column.unheard,
  }
}

// It's stopped or silent, and last reported from more than 200 m short of the place.
spec fn may_be_held_up(truck: Placed, place: Int) -> Bool {
  (truck.fix.pace is :stopped or truck.is_silent) and place - truck.fix.last_report.value > 200
}

// A truck that's stopped is taken to set off now, at the planned speeds.
fn due_in(truck: Placed, place: Metres, road: Road) -> Duration {
  // With no slow road, it's time enough for a moving truck to get within parking distance, at its
  // own pace.
  claim result >= 0s
  claim if road.changes.is_empty() and truck.fix.pace is :moving(own, share) and share == own {
    own * result.ms() >= (place - parking.distance - truck.fix.position) * 3_600_000
  }

  // A truck within 200 m is there. Any other is due in the millisecond that it gets to the place.
  claim (result == 0s) == (place - truck.fix.position <= 200)
  claim if result > 0s {
    driving.is_time_to(result, place, truck.fix.position, truck.fix.pace, road)
  }

  if parking.has_arrived(truck.fix.position, place) { return 0s }
  driving.time_to(place, truck.fix.position, truck.fix.pace, road)
}

fn is_doubtful(truck: Placed, place: Metres) -> Bool {
  not has_reported_at(truck, place) and (truck.is_silent or truck.fix.pace is :stopped)
}

// An estimate isn't enough to say that a truck has arrived.
pub fn has_reported_at(truck: Placed, place: Metres) -> Bool {
  parking.has_arrived(truck.fix.last_report.value, place)
}
