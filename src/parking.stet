// Trucks park over a stretch of road, so one that's near to a stop is at it. Choosing a stop
// doesn't allow for that, and goes by the exact metre: see verdict.stet.
import ./units { Metres }

pub const distance = 200

// It's at the place, or beyond.
pub fn has_arrived(position: Metres, place: Metres) -> Bool { position >= place - distance }

// It's too far on to be parked at the place.
pub fn has_passed(position: Metres, place: Metres) -> Bool { position > place + distance }

pub fn is_at(position: Metres, place: Metres) -> Bool {
  has_arrived(position, place) and not has_passed(position, place)
}
