import ./samples { convoy_after, minute, sample_route }
import ./scenes { SlowLines }

fn road_after(lines: [Text], now: Int) -> Road { convoy_after(lines).road_at(minute(now)) }

fn listed(road: Road) -> List<Text> { road.slow().map(given => given.line()) }

const climb = "0 slow from 12 km to 18 km at 12 km/h"

test "a stretch includes its start, and not its end" {
  road = road_after([climb], 0)
  places: List<Metres> = [11_999, 12_000, 17_999, 18_000]
  expect places.map(place => Int(road.speed_at(place))) == [30_000, 12_000, 12_000, 30_000]
}

test "a line about slow road only counts from its own time" {
  expect road_after([climb], -1).changes.is_empty()
}

test "the route's speed clears a stretch, or part of one" {
  expect listed(road_after([climb, "1 slow from 13 km to 15 km at 30 km/h"], 1))
    == ["slow from 12 km to 13 km at 12 km/h", "slow from 15 km to 18 km at 12 km/h"]
  expect road_after([climb, "0 slow from 0 km to 100 km at 30 km/h"], 0) == Road.new(30_000)
}

test "neighbouring stretches with the same speed are one" {
  expect listed(road_after([climb, "0 slow from 18 km to 100 km at 12 km/h"], 0))
    == ["slow from 12 km to 100 km at 12 km/h"]
}

test "the log's lines are laid over the route's, and those over each other in order" {
  planned = Route {
    ..sample_route(),
    slow: [Stretch { from: 0, to: 9000, speed: 5000 }, Stretch { from: 0, to: 6000, speed: 7000 }],
  }

  logged = Dated { time: minute(0), value: Stretch { from: 0, to: 3000, speed: 6000 } }
  expect listed(known_at(planned, [logged], minute(0))) == [
    "slow from 0 km to 3 km at 6 km/h",
    "slow from 3 km to 6 km at 7 km/h",
    "slow from 6 km to 9 km at 5 km/h",
  ]
}

test "each place has its last line's speed, and is listed just if that's slow" (slow: SlowLines) {
  road = road_after(slow.map(given => given.line()), 20)
  standing = road.slow()
  for place in 0..=60_000 by 500 {
    speed = scenes.planned_at(slow, 20, place)
    expect road.speed_at(Metres(place)) == speed
    expect standing.filter(given => given.from <= place < given.to).map(given => Int(given.speed))
      == if speed < 30_000 { [speed] } else { [] }
  }

  for index in 1..standing.size {
    (first, second) = (standing[index - 1], standing[index])
    expect first.to < second.from or (first.to == second.from and first.speed != second.speed)
  }
}
