// An estimate that was held back doesn't leap down the road when that ends.
import time
import ./display { Display }
import ./samples { camp_route }
import ./situation { Situation }
import ./wording

// Each line begins with a time of day, such as 08:00:00.
fn display_at(clock: Str, lines: [Text]) -> Display {
  log = lines.map(line => "2027-03-01T{line[..8]}Z{line[8..]}\n").join("")
  moment = time.parse("2027-03-01T{clock}Z") else panic("it's a time of day")
  Display.of(camp_route("Alpha Bravo Charlie"), log, moment)
}

fn shown_at(clock: Str, lines: [Text]) -> Situation { display_at(clock, lines).now }

// The trucks from the front, with ? for silence.
fn order(now: Situation) -> Text {
  now.column.placed
    .map(truck => "{truck.name}{if truck.is_silent { "?" } else { "" }} {wording.position(truck)}")
    .join(", ")
}

fn alpha_at(clock: Str, lines: [Text]) -> Text { display_at(clock, lines).position("Alpha") }

// Alpha is due at Quarry at 08:06.
const waiting: List<Text> = [
  "08:00:00 Alpha 27 km",
  "08:01:00 hold at 30 km",
  "08:05:00 Alpha 29.5 km",
]

test "lifting a hold after a short wait doesn't split the convoy" {
  lines = waiting + ["08:13:00 Bravo 30 km", "08:13:00 Charlie 30 km", "08:14:00 hold lifted"]
  now = shown_at("08:14:00", lines)
  expect order(now) == "Alpha ~30.0 km, Bravo ~30.0 km, Charlie ~30.0 km"
  expect now.cohesion() == :together
  expect alpha_at("08:15:00", lines) == "~30.5 km"
}

const long_wait: List<Text> =
  waiting + ["08:45:00 Bravo 30 km", "08:45:00 Charlie 30 km", "08:46:00 hold lifted"]

test "a silent truck stays behind those that reported from the stop while it waited there" {
  now = shown_at("08:47:00", long_wait)
  expect order(now) == "Bravo ~30.0 km, Charlie ~30.0 km, Alpha? ~30.0 km"
  expect now.advice is :regroup(stop, _) and stop.name == "Shrine"
}

test "the screen is the same if the lifting is logged first, and the rest newest first" {
  expect shown_at("08:47:00", long_wait.reversed()) == shown_at("08:47:00", long_wait)
}

test "a truck drives on from each hold since its last report" {
  lines = waiting + ["08:20:00 hold at 43 km", "09:00:00 hold lifted"]
  expect ["08:30:00", "08:50:00", "09:10:00"].map(clock => alpha_at(clock, lines))
    == ["~35.0 km", "~43.0 km", "~48.0 km"]
}

test "a hold leaves no trace if it's lifted before the truck is due, or while it's void" {
  expect alpha_at("08:10:00", waiting + ["08:05:30 hold lifted"]) == "~32.0 km"
  expect alpha_at("08:14:00", waiting + ["08:10:00 Bravo 31 km", "08:12:00 hold lifted"])
    == "~34.0 km"
}

test "only a hold's last second decides whether it was void" {
  lifted = waiting + ["08:12:00 hold lifted"]
  expect alpha_at("08:14:00", lifted + ["08:11:59 Bravo 31 km"]) == "~34.0 km"
  expect alpha_at("08:14:00", lifted + ["08:12:00 Bravo 31 km"]) == "~31.0 km"
  expect alpha_at("08:14:00", lifted + ["08:10:00 Bravo 31 km", "08:11:59 Bravo removed"])
    == "~31.0 km"
}

test "a truck that was held just past the stop drives on from its own report" {
  lines: List<Text> = ["08:00:00 Alpha 30.2 km", "08:01:00 hold at 30 km", "08:06:00 hold lifted"]
  expect alpha_at("08:06:00", lines) == "~30.2 km" and alpha_at("08:08:00", lines) == "~31.2 km"
}

test "a hold never held a truck that was beyond it, and outside the head count" {
  lines: List<Text> = [
    "08:00:00 Alpha removed",
    "08:00:00 Alpha 30.3 km",
    "08:01:00 hold at 30 km",
    "08:06:00 hold lifted",
    "08:07:00 Alpha added",
  ]

  expect alpha_at("08:08:00", lines) == "~34.3 km"
}

test "a long-silent tail stays behind when the trucks ahead fall silent too" {
  lines: List<Text> = [
    "08:00:00 Alpha 4 km",
    "08:00:00 Bravo 3 km",
    "08:00:00 Charlie 0 km",
    "08:05:00 Charlie 2.5 km",
    "09:00:00 Alpha 16 km",
    "09:00:00 Bravo 15 km",
  ]

  now = shown_at("09:15:00", lines)
  expect order(now) == "Alpha? ~19.0 km, Bravo? ~18.0 km, Charlie? ~18.0 km"
  expect now.cohesion() == :no_contact
  expect now.advice is :regroup(stop, _) and stop.name == "Well"
}

test "a silent truck goes no further than the one ahead is shown, if that's held back too" {
  // Charlie was never level with Alpha. But it was level with Bravo, which was ahead of Alpha.
  lines: List<Text> = [
    "08:00:00 Alpha 1 km",
    "08:00:00 Bravo 2 km",
    "08:05:00 Bravo 3 km",
    "08:01:00 Charlie 1 km",
    "08:05:00 Charlie 3 km",
    "08:09:00 Charlie 3.2 km",
  ]

  expect order(shown_at("09:09:00", lines)) == "Charlie? ~6.2 km, Bravo? ~6.2 km, Alpha? ~6.2 km"
}

test "of silent trucks in one place, the one heard later is listed first" {
  lines: List<Text> = ["08:00:00 Alpha 60 km", "08:02:00 Bravo 50 km", "08:01:00 Charlie 55 km"]
  expect order(shown_at("10:00:00", lines)) == "Bravo? ~64.0 km, Charlie? ~64.0 km, Alpha? ~64.0 km"
}

test "neither of two trucks that were last heard in the same second holds the other back" {
  lines: List<Text> = ["08:00:00 Bravo 2 km", "08:05:00 Bravo 2 km", "08:05:00 Alpha 1 km"]
  expect order(shown_at("09:05:00", lines)) == "Alpha? ~31.0 km, Bravo? ~2.0 km"
}
