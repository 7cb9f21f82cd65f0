// A truck's pace, and how that carries over from one piece of road to another.
part driving_lemmas

import ./report { Report }
import ./road { Road }
import ./units { Metres, MovingSpeed, Speed }

const micros_an_hour = 3_600_000_000

// The planned time between two reports, divided by the time that it took. It's kept as the speed
// that it means on good road, in metres an hour, so with no slow road it's just the measured pace.
pub type Share = Int where it >= 0

// A pace is `assumed` until the truck has reports that are far enough apart to measure it, with no
// halt among them.
pub type Pace = assumed | stopped | moving(MovingSpeed, Share)

pub fn Pace.measured(self) -> Speed? {
  match self {
    :assumed => none
    :stopped => 0
    :moving(speed, _) => speed
  }
}

pub fn Pace.share(self) -> Share? {
  match self {
    :assumed => none
    :stopped => 0
    :moving(_, share) => share
  }
}

pub fn share(from: Report, to: Report, road: Road) -> Share {
  require from.value < to.value and (to.time - from.time).ms() > 0
  claim is_share(result, from, to, road)

  // **No slow road.** The share is then the measured pace.
  claim if road.changes.is_empty() {
    result == (to.value - from.value) * 3_600_000 / (to.time - from.time).ms()
  }

  // Each piece is rounded up, so that a share which is a whole number comes out exactly.
  var planned: i128 = 0, position = from.value, piece = road.piece_at(from.value)
  loop {
    invariant position < to.value and road.ends_after(piece, position)
    invariant planned + planned_time(road, piece, position, to.value)
      == planned_time(road, road.piece_at(from.value), from.value, to.value)

    end = road.end_of(piece, to.value)
    speed = road.speed_of(piece)
    planned += (i128(end - position) * road.usual_speed * 3_600_000 + speed - 1) / speed
    if end == to.value {
      // Saying so keeps the proof of the division quick.
      prove planned == planned_time(road, road.piece_at(from.value), from.value, to.value)
      return Share(planned / (to.time - from.time).ms())
    }

    (position, piece) = (end, piece + 1)
  }
}

pub spec fn is_share(found: Int, from: Report, to: Report, road: Road) -> Bool {
  elapsed = (to.time - from.time).ms()
  elapsed > 0
    and found == planned_time(road, road.piece_at(from.value), from.value, to.value) / elapsed
}

// In milliseconds, times the route's speed. `from` is on that piece.
spec fn planned_time(road: Road, piece: Int, from: Int, to: Int) -> Int {
  decreases road.changes.size - piece

  end = min(road.changes.get(piece)?.at else to, to)
  here = ((end - from) * road.usual_speed * 3_600_000).ceil_div(road.planned_on(piece))
  if end == to { here } else { here + planned_time(road, piece + 1, end, to) }
}

// A truck that has no pace to go by, or is stopped, drives at the planned speed.
inline fn speed_on(piece: Size, pace: Pace, road: Road) -> MovingSpeed {
  claim result == speed_for(road.planned_on(piece), pace, road.usual_speed)

  // A truck that has kept to the plan is taken to go on doing so, whatever pace that came to.
  claim if pace.share() == some(road.usual_speed) { result == road.planned_on(piece) }

  planned = road.speed_of(piece)
  :moving(own, share) = pace else return planned

  (slower, faster) = (min(own, planned), max(own, planned))
  if planned == road.usual_speed { return MovingSpeed(share.clamp(slower, faster)) }

  // The share was rounded down, so rounding up here gives a whole speed exactly.
  MovingSpeed(
    ((i128(share) * planned + road.usual_speed - 1) / road.usual_speed).clamp(slower, faster)
  )
}

// **Driving.** The middle one of the measured pace, the planned speed and the share of that.
spec fn speed_for(planned: Int, pace: Pace, usual_speed: MovingSpeed) -> Int {
  claim if pace is :moving(own, _) {
    min(own, planned) <= result <= max(own, planned)
  } else {
    result == planned
  }

  :moving(own, share) = pace else return planned
  scaled = (share * planned).ceil_div(usual_speed)
  own + planned + scaled - min(own, min(planned, scaled)) - max(own, max(planned, scaled))
}

// Where a truck gets to in that time. It ends at `limit`, unless it began beyond that.
pub inline fn drive(from: Metres, pace: Pace, time: Duration, limit: Metres, road: Road) -> Metres {
  require time >= 0s
  claim if time == 0s { result == from }
  claim result == max(from, min(position_after(from, pace, time.ms(), road), limit))

  // **No slow road.** The truck then does its measured pace all the way.
  claim if road.changes.is_empty() and pace is :moving(own, its_share) and its_share == own {
    result == max(from, min(from + own * time.ms() / 3_600_000, limit))
  }

  if from >= limit { return from }
  if not road.changes.is_empty() { return drive_by_pieces(from, pace, time, limit, road) }

  // This is asked for every pair of trucks, and a road with nothing slow needs no search.
  speed = speed_on(0, pace, road)
  if i128(speed) * time.ms() >= (limit - from) * 3_600_000 { return limit }
  from + speed * time.ms() / 3_600_000
}

fn drive_by_pieces(from: Metres, pace: Pace, time: Duration, limit: Metres, road: Road) -> Metres {
  require time >= 0s and from < limit
  claim result == min(position_after(from, pace, time.ms(), road), limit)

  var position = from, micros = time.ms() * 1000, piece = road.piece_at(from)
  loop {
    invariant position < limit and micros >= 0 and road.ends_after(piece, position)
    invariant position_from_piece(piece, position, pace, micros, road)
      == position_after(from, pace, time.ms(), road)

    end = road.end_of(piece, limit)
    speed = speed_on(piece, pace, road)
    if i128(speed) * micros < (end - position) * micros_an_hour {
      return position + speed * micros / micros_an_hour
    }

    if end == limit { return limit }

    // This is rounded down, so that a place which is a whole metre comes out exactly.
    micros -= (end - position) * micros_an_hour / speed
    (position, piece) = (end, piece + 1)
  }
}

// Rounds up to a whole millisecond.
pub fn time_to(place: Metres, from: Metres, pace: Pace, road: Road) -> Duration {
  require from < place
  claim is_time_to(result, place, from, pace, road)

  var position = from, micros = 0, piece = road.piece_at(from)
  loop {
    invariant position < place and road.ends_after(piece, position)
    invariant 0 <= micros <= position * 3_600_000
    invariant micros + micros_to(place, piece, position, pace, road)
      == micros_to(place, road.piece_at(from), from, pace, road)

    end = road.end_of(piece, place)
    speed = speed_on(piece, pace, road)
    if end == place {
      micros += ((end - position) * micros_an_hour).ceil_div(speed)
      prove micros <= place * 3_600_000
      ms = micros.ceil_div(1000)
      proof arrives_on_time(place, road.piece_at(from), from, pace, ms * 1000, road)
      proof arrives_on_time(place, road.piece_at(from), from, pace, (ms - 1) * 1000, road)
      return Duration.from_ms(ms)
    }

    micros += (end - position) * micros_an_hour / speed
    (position, piece) = (end, piece + 1)
  }
}

// It's the millisecond in which the truck gets to the place.
pub spec fn is_time_to(time: Duration, place: Int, from: Metres, pace: Pace, road: Road) -> Bool {
  time > 0s
    and position_after(from, pace, time.ms() - 1, road)
      < place
      <= position_after(from, pace, time.ms(), road)
}

// Where a truck gets to in that many milliseconds, in whole metres, if nothing stops it.
pub spec fn position_after(from: Metres, pace: Pace, ms: Int, road: Road) -> Int {
  position_from_piece(road.piece_at(from), from, pace, ms * 1000, road)
}

// `from` is on that piece. Each piece that's crossed takes a whole number of microseconds.
spec fn position_from_piece(piece: Int, from: Int, pace: Pace, micros: Int, road: Road) -> Int {
  decreases road.changes.size - piece
  claim if micros >= 0 and road.ends_after(piece, from) { result >= from }

  speed = speed_for(road.planned_on(piece), pace, road.usual_speed)
  unchanged = from + speed * micros / 3_600_000_000
  next = road.changes.get(piece) else return unchanged
  if unchanged < next.at { return unchanged }
  position_from_piece(
    piece + 1,
    next.at,
    pace,
    micros - (next.at - from) * 3_600_000_000 / speed,
    road,
  )
}

// A quick test of a truck's reach, on any road. `fastest` is at least its pace and the route's
// speed.
pub fn is_out_of_reach(distance: Metres, fastest: MovingSpeed, time: Duration) -> Bool {
  distance * (micros_an_hour / fastest) > time.ms() * 1000
}
