import ./road { Road }
import ./samples { minute, sample_route }

// Each report is a minute and a distance.
fn fix_after(reports: [(Int, Metres)], now: Int) -> Fix? {
  var timeline = Timeline<Metres>.new()
  for (at, position) in reports { timeline.put(minute(at), position) }
  (holds, planned) = (Holds.new(), sample_route())
  limits = Limits { goal: 100_000, releases: Timeline.new(), road: Road.new(30_000) }
  Track { reports: timeline, holds, route: planned, limits }.fix_at(minute(now))
}

test "a position is only a report at the moment that it was reported for" {
  expect fix_after([(5, 2000)], 5) is some(Fix { position: 2000, is_estimate: false, .. })
  expect fix_after([(5, 2000)], 6) is some(Fix { is_estimate: true, .. })
}

test "a truck has no position before its first report" {
  expect fix_after([], 5) is none and fix_after([(6, 2000)], 5) is none
}

test "a truck drives on at the pace of its last few minutes" {
  expect fix_after([(0, 0), (10, 9000), (16, 11_000)], 19)
    is some(Fix { position: 12_000, pace: :moving(20_000, 20_000), .. })
}

test "the planned speed is assumed until reports are three minutes apart" {
  expect fix_after([(0, 0), (2, 100)], 4) is some(Fix { position: 1100, pace: :assumed, .. })
  expect fix_after([(0, 0), (2, 100), (3, 300)], 4)
    is some(Fix { position: 400, pace: :moving(6000, 6000), .. })
}

test "a late report doesn't move a truck back" {
  expect fix_after([(10, 5000), (0, 0)], 12) == fix_after([(0, 0), (10, 5000)], 12)
}

test "a truck that drifts or turns back stays where it last reported" {
  expect fix_after([(0, 5000), (5, 5020)], 60) is some(Fix { position: 5020, pace: :stopped, .. })
  expect fix_after([(0, 5000), (5, 3000)], 60) is some(Fix { position: 3000, pace: :stopped, .. })
}

test "an estimate ends at its limit, even after a wild report and a thousand years" {
  expect fix_after([(0, 0), (3, 99_000)], 525_600_000)?.position == some(100_000)
}
