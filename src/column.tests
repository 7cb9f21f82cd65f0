import ./entry { Entry, Event }
import ./report { Report }
import ./samples { convoy_after, minute }
import ./scenes { Scene, SlowLines }

fn column_after(lines: [Text], now: Int) -> Column { Column.at(convoy_after(lines), minute(now)) }

// Each truck and its kilometre, with ~ for an estimate and ? for silence.
fn order(lines: [Text], now: Int) -> Text {
  column_after(lines, now).placed
    .map(truck => {
      mark = if truck.is_silent { "?" } else if truck.fix.is_estimate { "~" } else { "" }
      "{truck.name} {mark}{units.exact_km(truck.fix.position)}"
    })
    .join(", ")
}

fn pace_setter_after(lines: [Text], now: Int) -> Text {
  column = column_after(lines, now)
  if column.pace_setter(100_000) is some(index) { column.placed[index].name } else { "nobody" }
}

test "trucks are compared at one moment, and not by their last reports" {
  lines: List<Text> = ["0 Alpha 10 km", "6 Bravo 12 km", "6 Charlie 9 km"]
  expect order(lines, 6) == "Alpha ~13, Bravo 12, Charlie 9"
  expect column_after(lines, 6).length() == some(4000)
}

test "a truck that has never reported is counted, but has no place" {
  column = column_after(["0 Bravo 1 km"], 0)
  expect column.head_count() == 3 and column.unheard == ["Alpha", "Charlie"]
  expect column.length() == some(0) and column_after([], 0).length() is none
}

test "a truck is silent once its report is older than the route allows" {
  expect order(["0 Alpha 0 km"], 10) == "Alpha ~5"
  expect order(["0 Alpha 0 km"], 11) == "Alpha ?5.5"
}

test "a removed truck leaves the column" {
  lines: List<Text> = ["0 Alpha 9 km", "0 Bravo 1 km", "0 Alpha removed"]
  expect order(lines, 0) == "Bravo 1" and column_after(lines, 0).head_count() == 2
}

test "a silent truck isn't estimated to overtake one that's heard" {
  expect order(["0 Alpha 1 km", "0 Bravo 2 km", "60 Bravo 8 km"], 60) == "Bravo 8, Alpha ?8"
}

test "a truck that's level holds a silent one back, whether by its report or by its estimate" {
  bravo = each("6 Bravo 5 km", "0 Bravo 2 km")
  expect order([bravo, "6 Alpha 5 km", "60 Bravo 8 km"], 60) == "Bravo 8, Alpha ?8"
  expect order([bravo, "6 Alpha 5.001 km", "60 Bravo 8 km"], 60) == "Alpha ?32.001, Bravo 8"
}

test "a silent tail doesn't take the lead because its report was the first to come in" {
  others: List<Text> = ["1 Alpha 3 km", "1 Bravo 2 km", "60 Alpha 17 km", "60 Bravo 16 km"]
  expect order(others + ["0 Charlie 1 km"], 60) == "Alpha 17, Bravo 16, Charlie ?16"
}

test "a silent tail doesn't take the lead because the truck ahead was thought to be parked" {
  alpha: List<Text> = ["0 Alpha 5 km", "5 Alpha 5 km", "10 Alpha 7 km", "60 Alpha 17 km"]
  expect order(alpha + ["9 Bravo 5.4 km"], 60) == "Alpha 17, Bravo ?17"
}

test "a silent truck stays behind one that has passed it, though that one then slows down" {
  bravo: List<Text> = ["0 Bravo 1 km", "5 Bravo 4 km", "60 Bravo 12 km", "0 Alpha 2 km"]
  expect order(bravo + ["10 Bravo 7 km"], 60) == "Bravo 12, Alpha ?12"
  expect order(bravo + ["10 Bravo 6.999 km"], 60) == "Alpha ?32, Bravo 12"
}

test "each silent truck is compared with where the heard one's pace had taken it by then" {
  // Bravo drives at 12 km/h, so it's at km 2.4 in minute 7, and at km 2.6 in minute 8.
  bravo: List<Text> = ["0 Bravo 1 km", "5 Bravo 2 km", "60 Bravo 8 km"]
  expect order(bravo + ["7 Alpha 2.5 km", "8 Charlie 2.5 km"], 60)
    == "Alpha ?29, Bravo 8, Charlie ?8"
  expect order(bravo + ["8 Alpha 2.5 km", "7 Charlie 2.5 km"], 60)
    == "Charlie ?29, Bravo 8, Alpha ?8"
}

test "a silent truck stays at its report if the truck ahead of it has turned back" {
  expect order(["0 Alpha 5 km", "0 Bravo 6 km", "60 Bravo 4 km"], 60) == "Alpha ?5, Bravo 4"
}

test "a silent leader drives on, and only a counted truck holds a silent one back" {
  expect order(["0 Alpha 3 km", "0 Bravo 2 km", "60 Bravo 8 km"], 60) == "Alpha ?33, Bravo 8"
  expect order(["0 Alpha 1 km", "0 Bravo 2 km", "5 Bravo 2 km"], 60) == "Bravo ?2, Alpha ?2"
  expect order(["0 Alpha 1 km", "0 Bravo 2 km", "60 Bravo 8 km", "60 Bravo removed"], 60)
    == "Alpha ?31"
}

// This compares two screens, as a coordinator would, and knows nothing of how a truck is held back.
test "a silent truck never gets in front of a heard one that was shown ahead of it" (scene: Scene) {
  convoy = convoy_after(scene.lines())
  for now in 11..=40 {
    placed = Column.at(convoy, minute(now)).placed
    for row, silent in placed {
      if not silent.is_silent { continue }
      last = silent.fix.last_report
      ahead = Column.at(convoy, last.time).placed.filter(truck => truck.fix.position >= last.value)
      for behind in placed[row + 1..] {
        if behind.is_silent or not ahead.any(truck => truck.name == behind.name) { continue }

        // The silent truck hasn't moved, so it's the other that has come back.
        expect silent.fix.position == last.value and behind.fix.position < last.value
      }
    }
  }
}

// This follows the screens minute by minute. With no hold and no third truck, nothing else can have
// kept the silent truck's estimate back.
test "of two trucks, a silent one never takes the lead once the other has reported from ahead" (
  scene: Scene,
) {
  steps = scene.steps().filter(step => step.sign != :charlie and step.deed.metres() is not none)
  convoy = convoy_after(steps.map(step => step.line()))
  var passed: (Text, Report)? = none
  for now in 0..=40 {
    [front, back] = Column.at(convoy, minute(now)).placed else continue
    if front.is_silent
        and not back.is_silent
        and passed == some((front.name, front.fix.last_report)) {
      expect back.fix.position < front.fix.last_report.value
        and front.fix.position == front.fix.last_report.value
    }

    if not front.fix.is_estimate { passed = (back.name, back.fix.last_report) }
  }
}

fn expect_none_further(after: Column, before: Column, by_more_than: Int = 0) {
  for truck in after.placed {
    was = before.placed.first_where(other => other.name == truck.name) else panic("it had a place")
    expect truck.fix.position <= was.fix.position + by_more_than
  }
}

// This compares the screen for one second, before the order is given and after.
test "lifting or replacing a hold never moves a truck forward in that second" (scene: Scene) {
  expect_no_leap_as_holds_end(convoy_after(scene.lines()))
}

test "on slow road, lifting or replacing a hold never moves a truck forward in that second" (
  scene: Scene,
  slow: SlowLines,
) {
  expect_no_leap_as_holds_end(on_slow_road(scene, slow))
}

fn on_slow_road(scene: Scene, slow: SlowLines) -> Convoy {
  convoy_after(scene.lines() + slow.map(given => given.line()))
}

fn expect_no_leap_as_holds_end(convoy: Convoy) {
  orders: List<Event> = [:hold_lifted, :hold(20_000), :hold(30_000), :hold(60_000)]
  for now in 0..=40 {
    time = minute(now) + 30s
    for event in orders {
      var after = copy convoy
      after.apply(Entry { time, event })
      expect_none_further(Column.at(after, time), Column.at(convoy, time))
    }
  }
}

// A scene's entries are on whole minutes, so all that happens a second later is that trucks drive
// on, and fall silent.
test "a truck falling silent never moves another one forward" (scene: Scene) {
  convoy = convoy_after(scene.lines())
  for now in 10..=40 {
    before = Column.at(convoy, minute(now))
    fastest = before.placed.map(truck => Int(truck.fix.pace.measured() else 30_000)).max() else 0
    after = Column.at(convoy, minute(now) + 1s)
    expect_none_further(after, before, by_more_than: fastest.ceil_div(3600))
  }
}

// A truck that climbed slowly may be doing the route's speed by now.
test "on slow road, a truck falling silent never moves another one forward" (
  scene: Scene,
  slow: SlowLines,
) {
  convoy = on_slow_road(scene, slow)
  for now in 10..=40 {
    before = Column.at(convoy, minute(now))
    paces = before.placed.filter_map(truck => truck.fix.pace.measured())
    fastest = max(paces.max() else 0, 30_000)
    after = Column.at(convoy, minute(now) + 1s)
    expect_none_further(after, before, by_more_than: fastest.ceil_div(3600))
  }
}

test "the slowest truck sets the pace, and of two it's the one in front" {
  start: List<Text> = ["0 Alpha 3 km", "0 Bravo 2 km", "0 Charlie 1 km"]
  expect pace_setter_after(start, 6) == "nobody"
  expect pace_setter_after(start + ["6 Alpha 6 km", "6 Bravo 4 km", "6 Charlie 2 km"], 6)
    == "Charlie"
  expect pace_setter_after(start + ["6 Alpha 6 km", "6 Bravo 4 km", "6 Charlie 3 km"], 6) == "Bravo"
}

test "a truck that has arrived doesn't set the pace" {
  lines: List<Text> = ["0 Alpha 99.9 km", "6 Alpha 99.9 km", "0 Bravo 90 km", "6 Bravo 93 km"]
  expect pace_setter_after(lines, 6) == "Bravo"
}
