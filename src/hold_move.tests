import ./hold { Hold }
import ./samples { convoy_after, minute }
import ./scenes { Minute, Scene, SlowLines }

// The sample route has Ford at 20 km with room for 2, Farm at 30 km for 3 and Bridge at 60 km
// for 9.
fn offered(lines: [Text], now: Int = 5) -> Text {
  convoy = convoy_after(lines)
  column = Column.at(convoy, minute(now))
  match offer(convoy, column) {
    :no_hold => "no hold"
    :stuck(held) => "{held.name}: {next_after(held, convoy.route, column)}"
    :possible(move) => "{move.from.name} to {move.to.name}"
  }
}

test "a hold moves to the next stop, even before anyone has reported" {
  expect offered(["0 Alpha 10 km", "0 hold at 30 km"]) == "Farm to Bridge"
  expect offered(["0 Charlie removed", "0 hold at 20 km"]) == "Ford to Farm"
}

test "there's nothing to move before a hold is called, or once it's lifted" {
  lines: List<Text> = ["0 Alpha 10 km", "2 hold at 30 km", "4 hold lifted"]
  expect [1, 2, 4].map(now => offered(lines, now)) == ["no hold", "Farm to Bridge", "no hold"]
}

test "a hold at the last stop stays there" {
  expect offered(["0 Alpha 10 km", "0 hold at 60 km"]) == "Bridge: blocked(no_stops)"
}

test "a stop without room for every truck is passed over, even for those never heard" {
  lines: List<Text> = ["0 Alpha 10 km", "0 hold at 20 km"]
  expect offered(lines) == "Ford to Farm"
  expect offered(lines + ["1 Delta added"]) == "Ford to Bridge"
}

test "a stop that the leader has reached is passed over, by its report or its estimate" {
  expect offered(["0 hold at 20 km", "5 Alpha 29.999 km"]) == "Ford to Farm"
  expect offered(["0 hold at 20 km", each("5 Alpha 30 km", "3 Alpha 29 km")]) == "Ford to Bridge"
}

test "a leader that waits at the hold hasn't reached the next stop, however long it's been" {
  expect offered(["0 Alpha 29 km", "0 hold at 30 km"], 600) == "Farm to Bridge"
}

test "a hold stays if no stop further on will do" {
  expect offered(["0 hold at 30 km", "5 Alpha 60 km"]) == "Farm: blocked(all_reached)"
  crowd = List.filled_by(7, number => "0 T{number} added")
  expect offered(crowd + ["0 hold at 30 km"]) == "Farm: blocked(no_room)"
}

// A scene's entries are on whole minutes, so only then can a hold have just come into force.
test "a move puts a hold in force, and would only take a truck forward in the hold's first second" (
  scene: Scene,
  slow: SlowLines,
  called: Minute,
) {
  lines = scene.lines() + slow.map(given => given.line()) + ["{called} hold at {each(20, 30)} km"]
  convoy = convoy_after(lines)
  for now in called..=40 {
    for time in [minute(now), minute(now) + 1s] {
      before = Column.at(convoy, time)
      :possible(move) = offer(convoy, before) else continue
      var moved = copy convoy
      moved.apply(move.entry(time))
      expect Hold.at(moved, time) == some(Hold { stop: move.to, standing: :in_force })

      after = Column.at(moved, time)
      leaps = after.placed.any(truck => before.placed.any(was => {
        was.name == truck.name and was.fix.position < truck.fix.position
      }))

      expect move.takes_a_truck_forward(convoy, before) == leaps
      if leaps {
        expect hold.stop_in_force(convoy, time) == some(move.from)
        expect hold.stop_in_force(convoy, time - 1s) != some(move.from)
      } else {
        expect after.placed.all(truck => truck.fix.position < move.to.at)
      }
    }
  }
}
