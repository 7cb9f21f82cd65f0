// What's shown where the road is slow. A climb from km 12 to km 18 is planned at 12 km/h.
import ./display { Display }
import ./samples { climb_route, log_text, minute }

fn shown_at(now: Int, lines: [Text]) -> Display {
  Display.of(climb_route(), log_text(lines), minute(now))
}

// The truck's reports at 07:55 and at 08:00.
fn drove(name: Str, from: Str, to: Str) -> List<Text> {
  ["-5 {name} {from} km", "0 {name} {to} km"]
}

test "a truck that climbs as planned isn't blamed for the pace" {
  shown = shown_at(0, drove("Alpha", "13", "14") + drove("Bravo", "9", "10.5"))
  expect shown.says("Bravo sets the pace, at 18 km/h.") and shown.pace("Alpha") == "12 km/h"
  expect shown.says("Alpha gets there in ~24 min, and waits ~18 min for Bravo, until ~08:42.")
}

test "of two with the same share, the one in front sets the pace, however the division comes out" {
  expect shown_at(0, drove("Alpha", "19", "21.5") + drove("Bravo", "13", "14"))
    .says("Alpha sets the pace, at 30 km/h.")

  // Both make a sixth of the planned speed.
  mud: List<Text> = ["-9 slow from 0 km to 5 km at 9 km/h", "-4 Bravo 1 km", "0 Bravo 1.1 km"]
  expect shown_at(0, mud + ["-6 Alpha 6 km", "0 Alpha 6.5 km"]).says("Alpha sets the pace")
}

test "a stopped truck sets the pace, even on road where the plan is to crawl" {
  bog: List<Text> = ["-9 slow from 0 km to 5 km at 1 km/h"]
  expect shown_at(0, bog + drove("Alpha", "9", "9.1") + drove("Bravo", "1", "1.08"))
    .says("Bravo sets the pace, at a standstill.")
}

test "trucks are estimated to slow down for the climb, and keep their measured paces" {
  shown = shown_at(9, drove("Alpha", "7.5", "10") + drove("Bravo", "6.5", "9"))
  expect shown.position("Alpha") == "~13.0 km" and shown.position("Bravo") == "~12.6 km"
  expect shown.pace("Alpha") == "30 km/h" and shown.pace("Bravo") == "30 km/h"
}

test "a truck keeps its share beyond the top of a climb" {
  lines = drove("Alpha", "16", "17") + drove("Bravo", "13", "13.5")
  shown = shown_at(8, lines)
  expect shown.position("Alpha") == "~19.5 km" and shown.position("Bravo") == "~14.3 km"
  expect shown_at(49, lines).position("Bravo") == "~19.0 km"
}

test "after a hold, a truck drives on at the speed of the road beyond it" {
  orders: List<Text> = [
    "-4 hold at 30 km",
    "-3 slow from 30 km to 33 km at 6 km/h",
    "15 hold lifted",
  ]
  lines = drove("Alpha", "27", "29.5") + orders
  expect [15, 25, 55].map(now => shown_at(now, lines).position("Alpha"))
    == ["~30.0 km", "~31.0 km", "~38.0 km"]
}

test "a report from as far as a silent truck had climbed catches it up, to the metre" {
  // Alpha has climbed to km 13 by minute 9.
  lines = drove("Alpha", "7.5", "10") + ["0 Bravo 9 km", "40 Bravo 14 km"]
  expect shown_at(40, lines + ["9 Bravo 13 km"]).position("Alpha") == "~14.0 km"
  expect shown_at(40, lines + ["9 Bravo 12.999 km"]).position("Alpha") == "~21.0 km"
}

test "whether a truck had been level goes by the road as it's known now" {
  // On good road, Bravo had got to km 4 by Alpha's last report.
  lines: List<Text> = ["0 Bravo 1 km", "6 Alpha 4 km", "20 Bravo 5 km"]
  mud: List<Text> = ["21 slow from 2 km to 3 km at 10 km/h"]
  expect shown_at(20, lines + mud).position("Alpha") == "~5.0 km"
  expect shown_at(21, lines + mud).position("Alpha") == "~11.5 km"
}

test "a silent truck that waits at a hold stays ahead of one that reports from just short of it" {
  lines = drove("Alpha", "27", "29.5") + ["-4 hold at 30 km", "20 Bravo 29.9 km", "21 hold lifted"]
  expect shown_at(23, lines).position("Alpha") == "~31.0 km"
}

test "the wait allows for a climb that's still to come" {
  expect shown_at(0, drove("Alpha", "7.5", "10") + drove("Bravo", "6.5", "9")).says(
    "Well, km 20.0, with room for 10. Alpha gets there in ~38 min, and waits ~2 min for Bravo, until ~08:40."
  )
}

test "the wait allows for the good road beyond a climb" {
  expect shown_at(0, drove("Alpha", "16", "17") + drove("Bravo", "13", "13.5"))
    .says("Alpha gets there in ~9 min, and waits ~44 min for Bravo, until ~08:53.")
}

test "a quick climber isn't taken to speed, nor a crawler to crawl more slowly still" {
  expect shown_at(0, drove("Alpha", "14", "16") + drove("Bravo", "9.5", "10"))
    .says("Alpha gets there in ~9 min, and waits ~1 h 31 min for Bravo, until ~09:40.")
}

test "a share is measured across the foot of a climb, and a truck with no pace keeps to the plan" {
  shown = shown_at(0, drove("Alpha", "10", "12.2") + ["0 Bravo 12 km"])
  expect shown.pace("Alpha") == "26 km/h" and shown.pace("Bravo") == "(12 km/h)"
  expect shown.says("Alpha gets there in ~33 min, and waits ~1 min for Bravo")
}

test "a stopped truck is taken to set off at the planned speed of each piece" {
  expect shown_at(0, drove("Alpha", "10", "10")).says("Alpha gets there in ~38 min.")
}

test "sevenths of a millisecond that add up to whole minutes don't make it a minute more" {
  // At 21 km/h, it's 5 km to the foot and 2 km from the top, with 30 minutes between.
  lines = drove("Alpha", "5.25", "7")
  expect shown_at(0, lines).says("Alpha gets there in ~50 min.")
  expect shown_at(50, lines).truck("Alpha").fix.position == 20_000
}

test "a pace in brackets is for where the truck is shown, and not where it reported" {
  expect [0, 2, 31, 32].map(now => shown_at(now, ["0 Alpha 11 km"]).pace("Alpha"))
    == ["(30 km/h)", "(12 km/h)", "(12 km/h)", "(30 km/h)"]

  // Alpha would be over the top by now, but it's silent, and stays behind Bravo.
  expect shown_at(40, ["0 Alpha 11 km", "0 Bravo 12 km", "40 Bravo 14 km"]).pace("Alpha")
    == "(12 km/h)"
}

const bog_before_well: List<Text> = ["-9 slow from 19 km to 20 km at 1 km/h"]

test "a truck within 200 m of a stop is at it, however slow the road" {
  expect shown_at(0, bog_before_well + ["0 Alpha 19.8 km"]).says("Alpha gets there in ~0 min")
  expect shown_at(0, bog_before_well + ["0 Alpha 19.799 km"]).says("Alpha gets there in ~13 min")
}

test "a truck that keeps to a plan of 1 km/h reads as stopped if its reports don't show it" {
  expect shown_at(0, bog_before_well + drove("Alpha", "19.056", "19.14")).pace("Alpha") == "1 km/h"
  expect shown_at(0, bog_before_well + drove("Alpha", "19.1", "19.1")).pace("Alpha") == "stopped"
}
