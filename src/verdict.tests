import ./samples { convoy_after, minute }
import ./situation { Situation }

// The sample route has Ford at 20 km with room for 2, Farm at 30 for 3, and Bridge at 60 for 9.
fn verdicts_after(lines: [Text], now: Int) -> List<Verdict> {
  convoy = convoy_after(lines)
  judge(convoy.route.stops, Column.at(convoy, minute(now)))
}

test "a stop is reached by a report, only by an estimate, or not yet" {
  expect verdicts_after(["0 Alpha 29 km"], 2).map(verdict => verdict.reached)
    == [:by_report, :by_estimate, :not_yet]
}

test "a report from behind an estimated leader makes it a fact that a stop is reached" {
  expect verdicts_after(["0 Alpha 29 km", "4 Bravo 30 km"], 4)[1].reached == :by_report
}

test "before the first report, a stop will do if it has room for the head count" {
  expect verdicts_after([], 0).map(verdict => verdict.will_do()) == [false, true, true]
}

fn place_after(lines: [Text], now: Int) -> Text {
  Situation.at(convoy_after(lines), minute(now)).advice.stop()?.name else "nowhere"
}

test "a stop without room for every truck is passed over, even if some have never reported" {
  expect place_after(["0 Alpha 5 km"], 0) == "Farm"
  expect place_after(["0 Alpha 5 km", "0 Delta added"], 0) == "Bridge"
}

test "a silent truck needs room until it's removed" {
  lines: List<Text> = ["0 Bravo 1 km", "5 Bravo 1 km", "90 Alpha 5 km", "91 Bravo removed"]
  expect place_after(lines, 90) == "Farm" and place_after(lines, 91) == "Ford"
}

test "a stop that the leader has reached, or is estimated to have, isn't ahead" {
  expect place_after(["0 Alpha 29.999 km"], 0) == "Farm"
  expect place_after(["0 Alpha 30 km"], 0) == "Bridge"
  expect place_after(["0 Alpha 29 km"], 3) == "Bridge"
}

test "there's no advice after the last stop, or before the first report" {
  expect place_after(["0 Alpha 60 km"], 0) == "nowhere" and place_after([], 0) == "nowhere"
}
