// What the proofs about estimates and waits need to know about driving from piece to piece.
part of driving

spec fn micros_to(place: Int, piece: Int, from: Int, pace: Pace, road: Road) -> Int {
  decreases road.changes.size - piece
  claim if from < place and road.ends_after(piece, from) { result > 0 }

  speed = speed_for(road.planned_on(piece), pace, road.usual_speed)
  end = min(road.changes.get(piece)?.at else place, place)
  if end == place { return ((place - from) * 3_600_000_000).ceil_div(speed) }
  (end - from) * 3_600_000_000 / speed + micros_to(place, piece + 1, end, pace, road)
}

proof fn arrives_on_time(place: Int, piece: Int, from: Int, pace: Pace, micros: Int, road: Road) {
  require from < place and micros >= 0 and road.ends_after(piece, from)
  decreases road.changes.size - piece
  claim (position_from_piece(piece, from, pace, micros, road) >= place)
    == (micros >= micros_to(place, piece, from, pace, road))

  speed = speed_for(road.planned_on(piece), pace, road.usual_speed)
  if road.changes.get(piece) is some(next) and next.at < place {
    left = micros - (next.at - from) * 3_600_000_000 / speed
    if from + speed * micros / 3_600_000_000 >= next.at {
      arrives_on_time(place, piece + 1, next.at, pace, left, road)
    }
  }
}

pub proof fn never_falls_back(from: Metres, pace: Pace, earlier: Int, later: Int, road: Road) {
  require 0 <= earlier <= later
  claim position_after(from, pace, earlier, road) <= position_after(from, pace, later, road)

  place = position_after(from, pace, earlier, road)
  if from < place {
    arrives_on_time(place, road.piece_at(from), from, pace, earlier * 1000, road)
    arrives_on_time(place, road.piece_at(from), from, pace, later * 1000, road)
  }
}

// No metre takes less time than it would at `fastest`.
pub proof fn stays_in_reach(from: Metres, place: Int, ms: Int, fastest: Int, road: Road) {
  require ms >= 0 and fastest > 0 and (place - from) * (3_600_000_000 / fastest) > ms * 1000
  claim every pace: Pace {
    if is_top_speed(fastest, pace, road) { position_after(from, pace, ms, road) < place }
  } by {
    if is_top_speed(fastest, pace, road) {
      takes_time(place, road.piece_at(from), from, pace, fastest, road)
      arrives_on_time(place, road.piece_at(from), from, pace, ms * 1000, road)
    }
  }
}

pub spec fn is_top_speed(fastest: Int, pace: Pace, road: Road) -> Bool {
  fastest >= road.usual_speed and fastest >= (pace.measured() else 0)
}

proof fn takes_time(place: Int, piece: Int, from: Int, pace: Pace, fastest: Int, road: Road) {
  require from < place and road.ends_after(piece, from) and is_top_speed(fastest, pace, road)
  decreases road.changes.size - piece
  claim micros_to(place, piece, from, pace, road) >= (place - from) * (3_600_000_000 / fastest)

  end = min(road.changes.get(piece)?.at else place, place)
  piece_takes_time(end - from, speed_for(road.planned_on(piece), pace, road.usual_speed), fastest)
  if end < place { takes_time(place, piece + 1, end, pace, fastest, road) }
}

proof fn piece_takes_time(metres: Int, speed: Int, fastest: Int) {
  require metres >= 0 and 0 < speed <= fastest
  claim metres * 3_600_000_000 / speed >= metres * (3_600_000_000 / fastest)
}
