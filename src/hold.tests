import ./entry { Entry }
import ./samples { convoy_after, minute }
import ./situation { Situation }

// The front is told to wait at Farm, which is at 30 km and has room for 3.
const called: List<Text> = ["0 Alpha 29 km", "0 hold at 30 km"]

fn after(more: [Text], now: Int) -> Situation {
  Situation.at(convoy_after(called + more), minute(now))
}

test "an estimate stops at the hold, until that's lifted" {
  expect after(["5 hold lifted"], 4).column.placed[0].fix.position == 30_000
  expect after(["5 hold lifted"], 4).advice is :holding(Stop { at: 30_000, .. }, _)
  expect after(["5 hold lifted"], 5).advice is :regroup(Stop { at: 60_000, .. }, _)
}

test "a truck that's parked at the hold doesn't set the pace, until that's lifted" {
  lines: List<Text> = ["4 Alpha 29.8 km", "0 Bravo 20 km", "4 Bravo 22 km", "5 hold lifted"]
  expect after(lines, 4).pace_setter == some(1) and after(lines, 5).pace_setter == some(0)
}

test "a hold is void once a truck reports from beyond where it could be parked" {
  expect after(["4 Alpha 30.2 km"], 4).hold?.standing == some(:in_force)
  now = after(["4 Bravo 30.201 km"], 4)
  expect now.hold?.standing == some(:passed_by("Bravo"))
  expect now.advice is :regroup(Stop { at: 60_000, .. }, _)
}

test "a void hold is in force again if the report from beyond it is withdrawn or corrected" {
  mended = each("4 Bravo withdrawn", "4 Bravo 30.1 km", "5 Bravo 30 km")
  expect after(["4 Bravo 31 km", mended], 5).hold?.standing == some(:in_force)
}

test "a removed truck that goes on ahead doesn't make a hold void" {
  expect after(["4 Bravo 35 km", "4 Bravo removed"], 4).hold?.standing == some(:in_force)
}

test "a hold is void once the head count outgrows the stop" {
  now = after(["1 Delta added"], 1)
  expect now.hold?.standing == some(:too_small)
    and now.advice is :regroup(Stop { at: 60_000, .. }, _)
}

test "a hold has to be at a stop" {
  var convoy = convoy_after([])
  expect convoy.apply(Entry { time: minute(0), event: :hold(31_000) }) fails :no_stop
}
