import ./samples { minute }

test "a report can have any offset from UTC, and a fraction of a second is dropped" {
  expected = Entry { time: minute(5), event: :truck("Alpha", :report(12_500)) }
  expect expected.line() == "2027-03-01T08:05:00Z Alpha 12.5 km"
  expect parse("2027-03-01T11:05:00.9+03:00  Alpha\t12.5 km\r") == expected
}

test "a line that's wrong says why" {
  expect parse("") fails :bad_time
  expect parse("08:05 Alpha 1 km") fails :bad_time
  expect parse("2027-03-01T08:05:00Z Alpha -1 km") fails :bad_distance
  expect parse("2027-03-01T08:05:00Z Alpha 1 mile") fails :bad_form
}

fn expect_whole_or_refused(entry: Entry) {
  line = entry.line()
  expect parse(line) == entry
  for size in 0..line.size { expect parse(line.first_bytes(size)) fails _ }
}

test "a truck's line reads back, and no shorter part of it is an entry" (second: u32, news: News) {
  name = each("Alpha", "7", "km", "hold", "removed", "Éclair")
  expect_whole_or_refused(Entry { time: Moment.from_seconds(second), event: :truck(name, news) })
}

test "a hold's line reads back, and no shorter part of it is an entry" (place: Metres) {
  expect_whole_or_refused(Entry {
    time: minute(0),
    event: each(Event.hold(place), Event.hold_lifted),
  })
}

test "a line about slow road reads back, and no shorter part of it is an entry" (given: Stretch) {
  expect_whole_or_refused(Entry { time: minute(0), event: :slow(given) })
}

test "a truck can still be called slow" {
  expect parse("2027-03-01T08:05:00Z slow 12 km").event == :truck("slow", :report(12_000))
}
