// The planned speed at each place, once the lines about slow road have been laid over each other.
import ./route { Route }
import ./stretch { Stretch }
import ./timeline { Dated }
import ./units { Metres, MovingSpeed }

// The planned speed is `speed` from `at` to the next change.
pub data Change { at: Metres, speed: MovingSpeed }

// The changes cut the road into pieces. Piece 0 ends at change 0, and the last piece has no end.
pub type Road { pub readonly usual_speed: MovingSpeed, pub readonly changes: List<Change> = [] }
  claim every later in 0..@changes.size {
    every earlier in 0..later { @changes[earlier].at < @changes[later].at }
  }

  claim every change in @changes { change.speed <= @usual_speed }

pub fn Road.new(usual_speed: MovingSpeed) -> Road { Road { usual_speed } }

// `logged` is in order of time.
pub fn known_at(route: Route, logged: [Dated<Stretch>], moment: Moment) -> Road {
  claim result.usual_speed == route.usual_speed

  // **The planned speed.** It's that of the last line that covers the place, of those known by now.
  claim every place: Metres {
    result.planned_at(place)
      == (logged.last_where(line => line.time <= moment and covers(line.value, place))?.value.speed
        else route.slow.last_where(given => covers(given, place))?.speed
        else route.usual_speed)
  }

  claim if route.slow.is_empty() and logged.all(line => line.time > moment) {
    result.changes.is_empty()
  }

  var road = Road.new(route.usual_speed)
  for given in route.slow { road.lay(given) }
  for line in logged {
    if line.time <= moment { road.lay(line.value) }
  }

  road
}

spec fn covers(given: Stretch, place: Int) -> Bool { given.from <= place < given.to }

pub spec fn Road.planned_at(self, place: Int) -> Int {
  @changes.last_where(change => change.at <= place)?.speed else @usual_speed
}

// A change is only kept where the speed really changes, so road that's cleared is one piece again.
fn Road.lay(edit self, given: Stretch) {
  require given.speed <= @usual_speed
  claim @usual_speed == old @usual_speed
  claim every place: Metres {
    @planned_at(place)
      == if covers(given, place) { given.speed } else { (old self).planned_at(place) }
  }

  first = @changes.partition_point(change => change.at < given.from)
  last = @piece_at(given.to)
  (before, after) = (@speed_of(first), @speed_of(last))
  @changes.remove_range(first, last)
  if after != given.speed {
    @changes.insert(first, Change { at: given.to, speed: after })
  }

  if before != given.speed {
    @changes.insert(first, Change { at: given.from, speed: given.speed })
  }
}

pub fn Road.piece_at(self, place: Metres) -> Size {
  claim @ends_after(result, place) and @planned_on(result) == @planned_at(place)

  @changes.partition_point(change => change.at <= place)
}

pub fn Road.speed_of(self, piece: Size) -> MovingSpeed {
  if piece == 0 { @usual_speed } else { @changes[piece - 1].speed }
}

pub spec fn Road.planned_on(self, piece: Int) -> Int {
  claim units.slowest_moving <= result <= @usual_speed

  @changes.get(piece - 1)?.speed else @usual_speed
}

// The piece is one of the road's, and doesn't end at that place or before it.
pub spec fn Road.ends_after(self, piece: Int, place: Int) -> Bool {
  0 <= piece <= @changes.size and (piece == @changes.size or place < @changes[piece].at)
}

// Where the piece ends, for a truck that goes no further than `limit`.
pub fn Road.end_of(self, piece: Size, limit: Metres) -> Metres {
  if @changes.get(piece) is some(next) { min(next.at, limit) } else { limit }
}

pub fn Road.speed_at(self, place: Metres) -> MovingSpeed {
  claim result == @planned_at(place)

  @speed_of(@piece_at(place))
}

// The slow road that stands, from the start.
pub fn Road.slow(self) -> List<Stretch> {
  var found = List<Stretch>()
  for piece in 1..@changes.size {
    (start, end) = (@changes[piece - 1], @changes[piece])
    if start.speed < @usual_speed {
      found.push(Stretch { from: start.at, to: end.at, speed: start.speed })
    }
  }

  found
}
