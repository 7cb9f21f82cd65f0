import ./samples { convoy_after, minute }

// The sample route has Ford at 20 km with room for 2, Farm at 30 for 3, and Bridge at 60 for 9.
fn verdicts_after(lines: [Text], now: Int) -> List<Verdict> {
  convoy = convoy_after(lines)
  judge(convoy.route.stops, Column.at(convoy, minute(now)))
}

test "a stop is reached by a report, only by an estimate, or not yet" {
  expect verdicts_after(["0 Alpha 29 km"], 2).map(verdict => verdict.reached)
    == [:by_report, :by_estimate, :not_yet]
}

test "a report from behind an estimated leader makes it a fact that a stop is reached" {
  expect verdicts_after(["0 Alpha 29 km", "4 Bravo 30 km"], 4)[1].reached == :by_report
}

test "before the first report, a stop will do if it has room for the head count" {
  expect verdicts_after([], 0).map(verdict => verdict.will_do()) == [false, true, true]
}
