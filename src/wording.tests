import time
import ./samples { convoy_after, minute }

const moving: List<Text> = ["0 Alpha 16 km", "0 Bravo 14 km", "0 Charlie 7 km"]

fn situation_after(lines: [Text], now: Int) -> Situation {
  Situation.at(convoy_after(lines), minute(now))
}

fn advice_after(lines: [Text], now: Int) -> List<Text> {
  advice(situation_after(lines, now), Zone.new_utc())
}

test span {
  0s       => "0 min"
  1s       => "1 min"
  59m      => "59 min"
  59m + 1s => "1 h 00 min"
  125m     => "2 h 05 min"
}

test "positions are rounded to the nearest 100 m, and gaps upward" {
  expect km(4049) == "4.0" and km(4050) == "4.1" and gap_km(4000) == "4.0" and gap_km(4001) == "4.1"
}

test "a split convoy is told where to regroup, and how long the front will wait" {
  expect advice_after(moving + ["6 Alpha 20 km", "6 Bravo 17 km", "6 Charlie 9 km"], 6) == [
    "Regroup at Farm, km 30.0, with room for 3.",
    "Alpha gets there in ~15 min, and waits ~48 min for Charlie, until ~09:09.",
  ]
}

test "the end of a wait is rounded up" {
  expect advice_after(["0 Alpha 5 km", "0 Bravo 5 km", "0 Charlie 4.999 km"], 0)[1]
    == "Alpha gets there in ~50 min, and waits ~1 min for Charlie, until ~08:51."
}

test "a wait that ends on another day says which, by the local calendar" {
  crawl: List<Text> = ["0 Alpha 31 km", "0 Bravo 29 km", "6 Alpha 34 km", "6 Bravo 29.1 km"]
  expect advice_after(crawl, 6)[1]
    == "Alpha gets there in ~52 min, and waits ~30 h 02 min for Bravo, until ~15:00 on Tue 2 Mar."

  // In this zone, it's 23:30 on Sunday.
  west = zone.parse_posix("PST8") else panic("that's a zone")
  now = situation_after(["-30 Alpha 20 km", "-30 Bravo 15 km"], -30)
  expect advice(now, west)[1].ends_with("until ~00:00 on Mon 1 Mar.")
}

type MinuteOfDay = Int where 0 <= it < 24 * 60
type MetresAMinute = Int where 17 <= it <= 100

// Reads the end of a wait as a coordinator would: it's today, unless it names a day in March.
test "a wait's end is read as the minute that the last truck is due, however far off that is" (
  start: MinuteOfDay,
  crawl: MetresAMinute,
) {
  now = situation_after(
    [
      "{start} Alpha 50 km",
      "{start - 10} Bravo 0 km",
      "{start} Bravo {units.exact_km(crawl * 10)} km",
    ],
    start,
  )

  (_, some(end)) =
    advice(now, Zone.new_utc())[1].cut_text("until ~") else panic("the front has to wait")
  day = match end.words().list() {
    [_, "on", _, number, "Mar."] => number.to_int() else panic("it's a day of the month")
    else => Int(time.date(minute(start)).day)
  }

  shown = time.parse("2027-03-{day.zero_pad(2)}T{end[..5]}:00Z")
  expect shown == some(minute(start + (60_000 - crawl * 10).ceil_div(crawl)))
}

test "trucks that aren't named are counted" {
  expect names(["A", "B", "C"]) == "A, B, C" and names(["A", "B", "C", "D"]) == "A, B and 2 more"
}

test "a convoy that's together is told where it could regroup" {
  expect advice_after(["0 Alpha 5 km", "0 Bravo 5 km", "0 Charlie 5 km"], 0) == [
    "If needed, regroup at Farm, km 30.0, with room for 3.",
    "Alpha gets there in ~50 min, and needn't wait.",
  ]
}

test "the advice doesn't say that there's no wait while a truck is missing" {
  expect advice_after(["0 Alpha 5 km"], 0)[1..] == [
    "Alpha gets there in ~50 min.",
    "The wait may be much longer. Stopped or not heard: Bravo, Charlie.",
  ]
}

test "the advice says so when there's nowhere to go, or nothing to go on" {
  expect advice_after(["0 Alpha 70 km"], 0) == ["There are no more stops ahead of Alpha."]
  crowd: List<Text> = List.filled_by(7, number => "0 T{number} added")
  expect advice_after(crowd + ["0 Alpha 1 km"], 0) == ["No stop ahead has room for 10 trucks."]
  expect advice_after([], 0) == ["Waiting for the first report."]
}

test "a leader that has stopped isn't taken for one that's on its way" {
  lines: List<Text> = ["0 Alpha 5 km", "5 Alpha 5 km"]
  expect advice_after(lines, 5)[1] == "If it sets off now, Alpha gets there in ~50 min."
  expect length_and_pace(situation_after(lines, 30))
    .ends_with("Alpha sets the pace, at a standstill when last heard.")
}

test "the length is marked once it rests on an estimate" {
  expect length_and_pace(situation_after(moving, 0)) == "The column is 9.0 km long."
  expect length_and_pace(situation_after(moving + ["6 Charlie 9 km"], 6))
    == "The column is ~10.0 km long. Charlie sets the pace, at 20 km/h."
}

test "the convoy is only together when every truck is heard" {
  close: List<Text> = ["0 Alpha 3 km", "0 Bravo 2 km"]
  expect situation_after(close + ["0 Charlie 1 km"], 0).cohesion() == :together
  expect situation_after(close, 0).cohesion() == :unsure
  expect situation_after(close + ["-9 Charlie 0 km"], 2).cohesion() == :unsure
  expect situation_after(close, 11).cohesion() == :no_contact
  expect situation_after(moving, 0).cohesion() == :split(2)
  expect head_count(situation_after(close, 11)) == "3 trucks, 2 silent, 1 never heard"
}
