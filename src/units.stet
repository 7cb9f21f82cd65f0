// Distances and speeds. Both are whole numbers, so comparing them is exact.

// A distance along the route. No road is longer than the way round the world.
pub type Metres = Int where 0 <= it <= 40_000_000

// A speed, in metres an hour.
pub type Speed = Int where 0 <= it <= 1_000_000_000

// Anything slower is the drift of a parked truck's position.
pub const slowest_moving = 1000
pub type MovingSpeed = Speed where it >= slowest_moving

// The highest speed that the files can give.
pub const fastest_written = 40_000_000

// Both are written with up to three decimals, so their units are metres, or metres an hour.
type Kilometres = Decimal(3)
type KilometresAnHour = Decimal(3)

// Reads a number of kilometres, such as 12 or 12.345.
pub fn parse_km(text: Str) -> Metres? {
  km = try Kilometres.read(text)
  Metres.of(km.units)
}

// Writes kilometres with nothing rounded away, for `parse_km` to read.
pub fn exact_km(distance: Metres) -> Text {
  Kilometres.units(distance).text().without_trailing_zeros()
}

// Reads a number of kilometres an hour, such as 30 or 7.5.
pub fn parse_km_per_hour(text: Str) -> Speed? {
  speed = try Speed.of((try KilometresAnHour.read(text)).units)
  if speed <= fastest_written { speed } else { none }
}

// Writes kilometres an hour with nothing rounded away, for `parse_km_per_hour` to read.
pub fn exact_km_per_hour(speed: Speed) -> Text {
  KilometresAnHour.units(speed).text().without_trailing_zeros()
}

test parse_km {
  "12"        => some(12_000)
  "0.25"      => some(250)
  "-0.0"      => some(0)
  "40000"     => some(40_000_000)
  "40000.001" => none
  "-1"        => none
  "1.2345"    => none
  "12km"      => none
  ""          => none
}

test "a distance reads back as it was written" (distance: Metres) {
  expect parse_km(exact_km(distance)) == some(distance)
}

test parse_km_per_hour {
  "7.5"       => some(7500)
  "0"         => some(0)
  "40000"     => some(40_000_000)
  "40000.001" => none
  "-1"        => none
  "1.2345"    => none
}
