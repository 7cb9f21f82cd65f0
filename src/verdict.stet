// Whether a stop will do as a place for the front to wait, and if not, why not.
import ./column { Column }
import ./route { Stop }

// How it's known that a stop is no longer ahead of the leader. It's exact to the metre.
pub type Reached = not_yet | by_estimate | by_report

pub data Verdict { stop: Stop, reached: Reached, has_room: Bool }

pub fn Verdict.will_do(self) -> Bool { @reached is :not_yet and @has_room }

pub fn judge(stops: [Stop], column: Column) -> List<Verdict> {
  claim result.size == stops.size and every index, verdict in result {
    verdict.stop == stops[index] and is_right(verdict, column)
  }

  leader_at = column.placed.first()?.fix.position
  furthest_report = column.placed.map(truck => truck.fix.last_report.value).max()
  stops.map(stop => {
    reached: Reached = if furthest_report is some(reported) and reported >= stop.at {
      :by_report
    } else if leader_at is some(estimated) and estimated >= stop.at {
      :by_estimate
    } else {
      :not_yet
    }

    Verdict { stop, reached, has_room: stop.has_room_for(column.head_count()) }
  })
}

// **Reached.** It's a fact just if a truck's last report is at the stop or past it.
spec fn is_right(verdict: Verdict, column: Column) -> Bool {
  Verdict { stop, reached, has_room } = verdict
  (reached is :by_report) == column.placed.any(truck => truck.fix.last_report.value >= stop.at)
    and (reached is :not_yet) == (every truck in column.placed {
      truck.fix.position < stop.at and truck.fix.last_report.value < stop.at
    })
    and has_room == (stop.room >= column.placed.size + column.unheard.size)
}

// Why none of some stops will do.
pub type Obstacle =
  | no_stops
  | only_estimate(List<Stop>)  // These would do, if it weren't for an estimate.
  | all_reached                // Reports show it.
  | no_room                    // Each that no report has reached is too small.

pub type Choice = nearest(Stop) | blocked(Obstacle)

// The nearest stop that will do, since that's where the convoy is whole again soonest.
pub fn choose(stops: [Stop], column: Column) -> Choice {
  claim (result is :blocked(_)) == not stops.any(stop => will_do(stop, column))
  claim if result is :nearest(chosen) {
    stops.has(chosen) and will_do(chosen, column) and every stop in stops {
      if will_do(stop, column) { chosen.at <= stop.at }
    }
  }

  claim if result is :blocked(obstacle) { is_true_obstacle(obstacle, stops, column) }

  if stops.is_empty() { return :blocked(:no_stops) }
  verdicts = judge(stops, column)
  if verdicts.filter(each => each.will_do()).min_by(each => each.stop.at) is some(best) {
    return :nearest(best.stop)
  }

  doubtful = verdicts.filter(each => each.has_room and each.reached is :by_estimate)
  if not doubtful.is_empty() {
    return :blocked(:only_estimate(doubtful.map(each => each.stop)))
  }

  :blocked(if verdicts.all(each => each.reached is :by_report) { :all_reached } else { :no_room })
}

// **Regrouping.** No truck has to turn back for the place, and none is left out on the road.
pub spec fn will_do(stop: Stop, column: Column) -> Bool {
  column.placed.all(truck => truck.fix.position < stop.at)
    and stop.room >= column.placed.size + column.unheard.size
}

// An estimate is blamed for just the stops that it alone rules out.
spec fn is_true_obstacle(obstacle: Obstacle, stops: [Stop], column: Column) -> Bool {
  (obstacle is :no_stops) == stops.is_empty()
    and (obstacle is :no_stops | :all_reached)
      == stops.all(stop => column.placed.any(truck => truck.fix.last_report.value >= stop.at))
    and every stop in stops {
      (obstacle is :only_estimate(blamed) and blamed.has(stop))
        == (not will_do(stop, column)
          and stop.room >= column.placed.size + column.unheard.size
          and column.placed.all(truck => truck.fix.last_report.value < stop.at))
    }
}
