// Follows a truck that really keeps to the plan. It knows nothing of paces or shares.
import ./entry { Entry }
import ./route
import ./samples { convoy_after, minute }
import ./scenes { Kilometre, SlowLine, SlowLines }
import ./situation { Situation }

// At each of the scenes' speeds, a metre takes a whole number of ticks.
const ticks_a_second = 700

fn ticks_a_metre(slow: [SlowLine], place: Int) -> Int {
  3600 * ticks_a_second / scenes.planned_at(slow, 30, place)
}

// The time that it takes from the start of the route to that place.
fn ticks_to(slow: [SlowLine], place: Int) -> Int {
  var ticks = place % 1000 * ticks_a_metre(slow, place)
  for km in 0..place / 1000 { ticks += 1000 * ticks_a_metre(slow, km * 1000) }
  ticks
}

// Rounds down.
fn metres_at(slow: [SlowLine], ticks: Int) -> Metres {
  var place = 0, left = ticks
  while left >= 1000 * ticks_a_metre(slow, place) {
    left -= 1000 * ticks_a_metre(slow, place)
    place += 1000
  }

  Metres(place + left / ticks_a_metre(slow, place))
}

type Baseline = Int where 180 <= it <= 900
type Wait = Int where 0 <= it <= 3600

test "a truck that keeps to the plan is shown where it is, and is due when it arrives" (
  slow: SlowLines,
  from: Kilometre,
  baseline: Baseline,
  wait: Wait,
) {
  var convoy = convoy_after(slow.map(given => given.line()))
  start = ticks_to(slow, from * 1000)

  // The second report is rounded up to a whole metre, which flatters the truck by `error`.
  reported = metres_at(slow, start + baseline * ticks_a_second - 1) + 1
  error = ticks_to(slow, reported) - (start + baseline * ticks_a_second)
  for (second, place) in [(0, from * 1000), (baseline, reported)] {
    convoy.apply(Entry {
      time: minute(30) + 1s * second,
      event: :truck("Alpha", :report(Metres(place))),
    })
  }

  // That error recurs in each baseline's worth of driving, and so does a speed's rounding, by up to
  // 1 in 1000. With an exact report there's neither.
  now = Situation.at(convoy, minute(30) + 1s * (baseline + wait))
  (shown, driven) = (now.column.placed[0].fix.position, (baseline + wait) * ticks_a_second)
  expect metres_at(slow, start + driven) <= shown
  expect shown <= metres_at(slow, start + driven + slack(driven, error, baseline))

  :regroup(stop, advice) = now.advice else return
  if stop.at - shown <= 200 { return }
  whole_way = ticks_to(slow, stop.at) - start
  early_by = (whole_way - driven) * 1000 - advice.leader_due_in.ms() * ticks_a_second

  // It's due from the whole metre where it's shown, so it can be late by that metre, and 1 ms.
  expect early_by <= slack(whole_way, error, baseline) * 1000
  expect -early_by <= ticks_a_metre(slow, shown) * 1000 + ticks_a_second
}

fn slack(ticks: Int, error: Int, baseline: Int) -> Int {
  if error == 0 {
    0
  } else {
    (ticks * error).ceil_div(baseline * ticks_a_second) + ticks / 1000
  }
}

test "the longest and slowest road, with the wildest report, overflows nothing" {
  planned = route.parse(
    "length 40000 km\nradio 1 km\nspeed 40000 km/h\ntrucks A\nslow from 0 km to 39999 km at 1 km/h"
  )

  steep = road.known_at(planned, [], minute(0))
  wild = share(
    Report { time: minute(0), value: 0 },
    Report { time: minute(3), value: 40_000_000 },
    steep,
  )
  pace = Pace.moving(800_000_000, wild)
  expect drive(0, pace, 1h * 24 * 365_000, 40_000_000, steep) == 40_000_000
  expect time_to(40_000_000, 0, :assumed, steep) == 39_999h + 90ms

  // Its share gives it 3 minutes for the slow road, and its pace 4.5 ms for the last kilometre.
  expect time_to(40_000_000, 0, pace, steep) == 3m + 5ms
}
