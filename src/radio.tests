import ./samples { convoy_after, minute }

// Each truck's group, from the front, for radios that reach 4 km.
fn groups(lines: [Text], now: Int) -> List<Int?> {
  links(Column.at(convoy_after(lines), minute(now)), 4000).map(link => link?.group)
}

test "a message is relayed further than one radio reaches" {
  expect groups(["0 Alpha 8 km", "0 Bravo 4 km", "0 Charlie 0 km"], 0) == [1, 1, 1]
}

test "a metre more than the range is a split" {
  expect groups(["0 Alpha 8.001 km", "0 Bravo 4 km", "0 Charlie 0 km"], 0) == [1, 2, 2]
  expect groups(["0 Alpha 20 km", "0 Bravo 10 km", "0 Charlie 0 km"], 0) == [1, 2, 3]
}

test "trucks side by side are one group" {
  expect groups(["0 Alpha 5 km", "0 Bravo 5 km", "0 Charlie 5 km"], 0) == [1, 1, 1]
}

test "a silent truck doesn't bridge a gap" {
  lines: List<Text> = ["0 Bravo 4 km", "5 Bravo 4 km", "20 Alpha 7 km", "20 Charlie 1 km"]
  expect groups(lines, 20) == [1, none, 2]

  found = links(Column.at(convoy_after(lines), minute(20)), 4000)
  expect found[2]?.gap == some(6000) and group_count(found) == 2
}

test "there are no groups when nobody is heard" {
  expect group_count(links(Column.at(convoy_after(["0 Alpha 1 km"]), minute(60)), 4000)) == 0
}
