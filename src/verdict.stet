// Whether a stop will do as a place for the front to wait, and if not, why not.
import ./column { Column }
import ./route { Stop }

// How it's known that a stop is no longer ahead of the leader. It's exact to the metre.
pub type Reached = not_yet | by_estimate | by_report

pub data Verdict { stop: Stop, reached: Reached, has_room: Bool }

pub fn Verdict.will_do(self) -> Bool { @reached is :not_yet and @has_room }

pub fn judge(stops: [Stop], column: Column) -> List<Verdict> {
  claim result.size == stops.size and every index, verdict in result {
    verdict.stop == stops[index] and is_right(verdict, column)
  }

  leader_at = column.placed.first()?.fix.position
  furthest_report = column.placed.map(truck => truck.fix.last_report.value).max()
  stops.map(stop => {
    reached: Reached = if furthest_report is some(reported) and reported >= stop.at {
      :by_report
    } else if leader_at is some(estimated) and estimated >= stop.at {
      :by_estimate
    } else {
      :not_yet
    }

    Verdict { stop, reached, has_room: stop.has_room_for(column.head_count()) }
  })
}

// **Reached.** It's a fact just if a truck's last report is at the stop or past it.
spec fn is_right(verdict: Verdict, column: Column) -> Bool {
  Verdict { stop, reached, has_room } = verdict
  (reached is :by_report) == column.placed.any(truck => truck.fix.last_report.value >= stop.at)
    and (reached is :not_yet) == (every truck in column.placed {
      truck.fix.position < stop.at and truck.fix.last_report.value < stop.at
    })
    and has_room == (stop.room >= column.placed.size + column.unheard.size)
}
