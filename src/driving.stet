// How a truck's pace carries over from one piece of road to another.
import ./road { Road }
import ./track { Report }

// The planned time between two reports, divided by the time that it took. It's kept as the speed
// that it means on good road, in metres an hour, so with no slow road it's just the measured pace.
pub type Share = Int where it >= 0

pub fn share(from: Report, to: Report, road: Road) -> Share {
  require from.value < to.value and (to.time - from.time).ms() > 0
  claim is_share(result, from, to, road)

  // Each piece is rounded up, so that a share which is a whole number comes out exactly.
  var planned: i128 = 0, position = from.value, piece = road.piece_at(from.value)
  loop {
    end = road.end_of(piece, to.value)
    speed = road.speed_of(piece)
    planned += (i128(end - position) * road.usual * 3_600_000 + speed - 1) / speed
    if end == to.value { return Share(planned / (to.time - from.time).ms()) }
    (position, piece) = (end, piece + 1)
  }
}

pub spec fn is_share(found: Int, from: Report, to: Report, road: Road) -> Bool {
  elapsed = (to.time - from.time).ms()
  elapsed > 0
    and found == planned_time(road, road.piece_at(from.value), from.value, to.value) / elapsed
}

// In milliseconds, times the route's speed. `from` is on that piece.
spec fn planned_time(road: Road, piece: Int, from: Int, to: Int) -> Int {
  decreases road.changes.size - piece

  end = min(road.changes.get(piece)?.at else to, to)
  here = ((end - from) * road.usual * 3_600_000).ceil_div(road.planned_on(piece))
  if end == to { here } else { here + planned_time(road, piece + 1, end, to) }
}
