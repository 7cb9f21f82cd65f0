// The sample route has Farm at 30 km.
import ./samples { convoy_after, minute }

fn column_after(lines: [Text], now: Int) -> Column { Column.at(convoy_after(lines), minute(now)) }

fn wait_at_farm(lines: [Text], now: Int) -> Wait {
  wait_at(30_000, column_after(lines, now), Road.new(30_000))
}

test "the front waits for the truck that's due last, which needn't be the rearmost" {
  before: List<Text> = ["0 Alpha 16 km", "0 Bravo 14 km", "0 Charlie 7 km"]
  expect wait_at_farm(before + ["6 Alpha 20 km", "6 Bravo 15 km", "6 Charlie 10 km"], 6)
    == Wait { leader_due_in: 15m, length: 75m, last_truck: 1, doubtful: [] }
}

test "there's no wait if the others will catch the leader up" {
  before: List<Text> = ["0 Alpha 19 km", "0 Bravo 15 km", "0 Charlie removed"]
  expect wait_at_farm(before + ["6 Alpha 20 km", "6 Bravo 19 km"], 6).length == 0s
}

test "a truck that's stopped, silent or never heard puts the wait in doubt" {
  expect wait_at_farm(["0 Bravo 10 km", "6 Bravo 10 km", "6 Alpha 20 km"], 6)
    == Wait { leader_due_in: 20m, length: 20m, last_truck: 1, doubtful: ["Bravo", "Charlie"] }
  expect wait_at_farm(["0 Bravo 0 km", "20 Charlie 19 km", "20 Alpha 20 km"], 20).doubtful
    == ["Bravo"]
}

test "a silent truck is in doubt until its own report is from the stop, whatever its estimate" {
  others: List<Text> = ["0 hold at 30 km", "20 Alpha 30 km", "20 Charlie 30 km"]
  expect column_after(others + ["0 Bravo 29.799 km"], 20).placed[2].fix.position == 30_000
  expect wait_at_farm(others + ["0 Bravo 29.799 km"], 20).doubtful == ["Bravo"]
  expect wait_at_farm(others + ["0 Bravo 29.8 km"], 20).doubtful.is_empty()
}

test "the leader isn't named as a doubt, though it's stopped or silent" {
  lines: List<Text> = ["0 Alpha 20 km", "5 Alpha 20 km", "15 Bravo 9 km", "15 Charlie 8 km"]
  expect wait_at_farm(lines, each(15, 16)).doubtful.is_empty()
}

test "a truck with no pace of its own is due at the planned speed, whatever that is" {
  bravo = each("0 Bravo 10 km", "5 Bravo 10 km")
  column = column_after([bravo, "6 Bravo 10 km", "0 Alpha 20 km", "6 Alpha 24 km"], 6)
  expect wait_at(30_000, column, Road.new(20_000)) is Wait { last_truck: 1, .. }
  expect wait_at(30_000, column, Road.new(20_000)).length == 1h - 9m
}
