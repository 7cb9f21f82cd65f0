// What's shown while a truck stands, and once it sets off again.
import time
import ./display { Display }
import ./route
import ./samples { camp_route, log_text, minute }
import ./units { Metres }

const example_route: [u8] = embed "../examples/pass.route"
const example_log: [u8] = embed "../examples/pass.log"

const pair_stops: List<Text> = ["stop 30 km room 5 Quarry", "stop 50 km room 5 Mill"]

fn example_at(clock: Str) -> Display {
  moment = time.parse("2027-01-05T{clock}Z") else panic("it's a time of day")
  Display.of(route.parse(example_route.utf8_lossy()), example_log, moment)
}

fn pair_after(lines: [Text], now: Int) -> Display {
  Display.of(camp_route(stops: pair_stops), log_text(lines), minute(now))
}

test "in the example, a truck that has just pulled out doesn't keep the front waiting for hours" {
  shown = example_at("07:45:00")
  expect shown.position("Foxtrot") == "~31.7 km" and shown.pace("Foxtrot") == "(30 km/h)"
  expect shown.says("regroup at Keshi Camp")
  expect shown.says("Alpha gets there in ~58 min, and waits ~8 min for Golf")
}

test "in the example, a truck that's parked at the hold doesn't drive off when that's lifted" {
  shown = example_at("07:38:00")
  expect shown.position("Foxtrot") == "~29.9 km" and shown.pace("Foxtrot") == "stopped"
  expect shown.now.column.placed.all(truck => truck.fix.position <= 30_000)
}

// Bravo stands at minute 5, and has just pulled out at minute 10.
const pulled_out: List<Text> = [
  "5 Alpha 10 km", "10 Alpha 12.5 km",
  "0 Bravo 9.8 km", "5 Bravo 9.8 km", "10 Bravo 10 km",
]

test "a pace isn't measured from a standing report" {
  shown = pair_after(pulled_out, 10)
  expect shown.pace("Bravo") == "(30 km/h)" and shown.says("Alpha sets the pace, at 30 km/h.")
  expect shown.says("at Quarry")
  expect shown.says("Alpha gets there in ~35 min, and waits ~5 min for Bravo")
}

test "the pace is measured again once the halt is behind it" {
  shown = pair_after(pulled_out + ["15 Alpha 15 km", "15 Bravo 12 km"], 15)
  expect shown.says("Bravo sets the pace, at 24 km/h.")
  expect shown.says("Alpha gets there in ~30 min, and waits ~15 min for Bravo")
}

test "a truck that really crawls after a halt is waited for" {
  shown = pair_after(pulled_out + ["15 Alpha 15 km", "15 Bravo 10.25 km"], 15)
  expect shown.says("Bravo sets the pace, at 3 km/h.") and shown.says("waits ~6 h 05 min for Bravo")
}

test "a crawl that's too slow for its reports to show counts as a halt" {
  // That's 1.5 km/h, to the nearest 100 m.
  lines: List<Text> = ["0 Bravo 10.1 km", "1 Bravo 10.1 km", "2 Bravo 10.1 km", "3 Bravo 10.1 km"]
  expect pair_after(lines, 3).pace("Bravo") == "stopped"
}

type Crawl = Int where 2000 <= it <= 4000

test "from 2 km/h, reports to the nearest 100 m never show a halt" (
  start: u8,
  metres_an_hour: Crawl,
  gaps: Drive,
) {
  var lines = List<Text>(), now = 0
  for gap in gaps {
    now += gap
    lines.push(bravo_at(now, (Int(start) + now * metres_an_hour / 60 + 50) / 100 * 100))
    expect pair_after(lines, now).pace("Bravo") != "stopped"
  }
}

test "a pace needs three minutes of reports after the last standing one" {
  lines = pulled_out + ["12 Bravo 10.8 km", "13 Bravo 11.2 km"]
  expect pair_after(lines, 12).pace("Bravo") == "(30 km/h)"
  expect pair_after(lines, 13).pace("Bravo") == "24 km/h"
}

test "trucks that reported at a hold are still stopped once it's lifted" {
  lines: List<Text> = [
    "0 hold at 30 km", "6 hold lifted",
    "0 Alpha 30 km", "5 Alpha 30 km", "0 Bravo 29.6 km", "4 Bravo 29.9 km",
  ]

  shown = pair_after(lines, 10)
  expect shown.now.column.placed[0].name == "Alpha"
  expect shown.position("Alpha") == "~30.0 km" and shown.pace("Alpha") == "stopped"
  expect shown.position("Bravo") == "~29.9 km" and shown.pace("Bravo") == "stopped"
  expect shown.says("at Mill")
  expect shown.says("If it sets off now, Alpha gets there in ~40 min, and waits ~1 min for Bravo")
}

fn bravos_pace(lines: [Text]) -> Text { pair_after(lines, 20).pace("Bravo") }

test "a report stands at a hold within 200 m of its stop, on either side" {
  for km in ["29.8", "30.2"] {
    expect bravos_pace(["0 hold at 30 km", "5 Bravo {km} km"]) == "stopped"
  }

  for km in ["29.799", "30.201", "50"] {
    expect bravos_pace(["0 hold at 30 km", "5 Bravo {km} km"]) == "(30 km/h)"
  }
}

test "a hold stands from when it's called, until but not including when it's lifted or replaced" {
  ending = each("7 hold lifted", "7 hold at 50 km")
  paces = [4, 5, 6, 7].map(at => bravos_pace(["{at} Bravo 30 km", ending, "5 hold at 30 km"]))
  expect paces == ["(30 km/h)", "stopped", "stopped", "(30 km/h)"]
}

test "a hold stands even while it's void" {
  expect bravos_pace(["0 hold at 30 km", "1 Alpha 35 km", "5 Bravo 30 km"]) == "stopped"
}

test "a standing report between the two that a pace is measured from leaves it unknown" {
  lines: List<Text> = ["0 Bravo 29 km", "2 Bravo 30 km", "4 Bravo 30.4 km"]
  expect bravos_pace(lines) == "21 km/h"
  expect bravos_pace(lines + ["1 hold at 30 km", "3 hold lifted"]) == "(30 km/h)"
}

test "late, replaced and withdrawn reports make or unmake a halt by their times" {
  lines: List<Text> = ["0 Bravo 10 km", "10 Bravo 11 km"]
  expect bravos_pace(lines) == "6 km/h"
  expect bravos_pace(lines + ["5 Bravo 10 km"]) == "(30 km/h)"
  expect bravos_pace(lines + ["5 Bravo 10 km", "5 Bravo 10.25 km"]) == "9 km/h"
  expect bravos_pace(lines + ["5 Bravo 10 km", "5 Bravo withdrawn"]) == "6 km/h"
}

// A whole number of metres a minute, from a crawl of 1.02 km/h to 36 km/h, so reports are exact.
type MetresAMinute = Int where 17 <= it <= 600
type Minutes = Int where 1 <= it <= 6
type Drive = List<Minutes> where it.size <= 6

// Bravo drives to Quarry, stands there, and drives on at another speed. Each list has the minutes
// between its reports. The halt is known by two reports from there, or by one during a hold.
data Journey {
  speed_before: MetresAMinute,
  before: Drive,
  is_held: Bool,
  halt: Drive,
  pulls_out_after: Minutes,
  speed_after: MetresAMinute,
  after: Drive,
}

test "however long a truck stood, it's next shown at the pace that it drives" (journey: Journey) {
  var lines = List<Text>(), now = -journey.before.sum()
  for gap in journey.before {
    lines.push(bravo_at(now, 30_000 + now * journey.speed_before))
    now += gap
  }

  lines.push(bravo_at(0, 30_000))
  for gap in journey.halt + if journey.is_held { [] } else { [3] } {
    now += gap
    lines.push(bravo_at(now, 30_000))
  }

  left = now + journey.pulls_out_after
  if journey.is_held { lines.append(["0 hold at 30 km", "{left} hold lifted"]) }
  parked = pair_after(lines, left + 60).truck("Bravo").fix
  expect parked.pace == :stopped and parked.position == 30_000

  // Pulling out slowly can itself read as standing, so a pace is only owed after a while.
  now = left
  for gap in journey.after + [6, 6, 6] {
    now += gap
    lines.push(bravo_at(now, 30_000 + (now - left) * journey.speed_after))
    if pair_after(lines, now).truck("Bravo").fix.pace is :moving(speed, _) {
      expect speed == journey.speed_after * 60
    }
  }

  expect pair_after(lines, now).truck("Bravo").fix.pace is :moving(_, _)
}

fn bravo_at(at: Int, metres: Int) -> Text { "{at} Bravo {units.exact_km(Metres(metres))} km" }
