import ./samples { minute }

// It's 08:30 in UTC, on a route of 100 km.
fn typed(text: Str) -> Report { parse(text, 100_000, minute(30), Zone.new_utc()) }

test "a report is for now, unless it has a time" {
  expect typed(" 12.5 ") == Report { time: minute(30), value: 12_500 }
  expect typed("100 km 8:21") == Report { time: minute(21), value: 100_000 }
}

test "a mistake in a typed report is named" {
  expect typed(each("", "km", "twelve", "-1", "1,5")) fails :bad_distance
  expect typed("100.1") fails :off_route
  expect typed(each("12 5", "12 25:00", "12 08:00 am")) fails :bad_time
  expect typed("12 08:31") fails :not_recent
}

test "a time is local, and may be before midnight" {
  // In this zone, it's 00:30.
  west = zone.parse_posix("PST8") else panic("that's a zone")
  expect parse("1 00:10", 100_000, minute(30), west).time == minute(10)
  expect parse("1 23:58", 100_000, minute(30), west).time == minute(-2)
}

test "in the hour that's shown twice, the latest time that has passed is meant" {
  london = zone.parse_posix("GMT0BST,M3.5.0/1,M10.5.0") else panic("that's a zone")
  now = time.parse("2027-10-31T01:30:00Z") else panic("that's a time")
  expect parse("1 01:20", 100_000, now, london).time == now - 10m
  expect parse("1 01:40", 100_000, now, london).time == now - 50m
}
