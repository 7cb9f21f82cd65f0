// Moving a hold, and what the screen says of the stops that won't do.
import io
import system { FakeDisk }
import ./alerts
import ./desk { Desk, escape, tick }
import ./route
import ./samples {
  camp_route, camp_stops, climb_route, held_at_well, log_text, minute, sample_route, usual_reports,
}
import ./scenes { Scene }

with Fs, Disk, FileInfo, FileControl = FakeDisk.new()

test "a hold is moved on to the next stop, but only after y" {
  var desk = Desk.open(climb_route(), usual_reports + held_at_well, 0)
  desk.press("m")
  expect desk.shows("Move the hold from Well to Quarry?")
  desk.press_in_vain(each("n", escape, "\r" + escape) + "y")
  expect desk.app.dialog is none and desk.shows("Holding at Well")

  desk.press("my")
  expect io.read_text("log")
    == log_text(usual_reports + held_at_well) + "2027-03-01T08:00:00Z hold at 30 km\n"
  expect desk.app.dialog is none and desk.shows("Holding at Quarry")
  expect desk.shows("Alpha gets there in ~29 min, and waits ~1 h 04 min for Bravo, until ~09:33.")
}

test "a hold is moved again, in whatever order the route lists its stops" {
  stops = each([0, 1, 2, 3], [3, 2, 0, 1]).map(index => camp_stops[index])
  var desk = Desk.open(climb_route(stops), usual_reports + held_at_well, 0)
  desk.press("my")
  desk.wait(1m)
  desk.press("m")
  expect desk.shows("Move the hold from Quarry to Shrine?")
  desk.press("y")
  expect desk.shows("Alpha gets there in ~54 min, and waits ~1 h 30 min for Bravo, until ~10:25.")

  var restarted = desk.another()
  expect restarted.frame().text() == desk.frame().text()
}

const nearly_there: List<Text> = [
  "-5 Alpha 17 km", "0 Alpha 19.5 km", "-5 Bravo 16 km", "0 Bravo 17 km",
]

test "a leader that's already waiting drives on from the hold when that's moved" {
  var desk = Desk.open(climb_route(), nearly_there + held_at_well, 4)
  expect desk.shows("1 Alpha 1 ~20.0 km")
  desk.wait(1m)
  desk.press("my")
  expect desk.shows("1 Alpha 1 ~20.0 km")
  expect desk.shows("Alpha gets there in ~20 min, and waits ~4 min for Bravo, until ~08:29.")
  desk.wait(4m)
  expect desk.shows("1 Alpha 1 ~22.0 km")
}

test "a hold can be moved twice in one second, or in the second that it's called" {
  var desk = Desk.open(climb_route(), nearly_there + held_at_well, 5)
  desk.press("mymy")
  expect desk.shows("Holding at Shrine") and desk.shows("1 Alpha 1 ~20.0 km")
  desk = Desk.open(climb_route(), usual_reports, 0)
  desk.press("hymy")
  expect desk.shows("Holding at Quarry")
}

test "a hold at the last stop isn't moved" {
  var desk = Desk.open(climb_route(), usual_reports + ["-1 hold at 64 km"], 0)
  desk.press_in_vain("my")
  expect desk.shows("There's no stop further on than Camp.")
  desk.press_in_vain(each("n", escape))
  expect desk.app.dialog is none and desk.shows("Holding at Camp")
}

test "a hold isn't moved if another copy has lifted, moved or called it again since the question" {
  var desk = Desk.open(climb_route(), usual_reports + held_at_well, 0)
  desk.press("m")
  var other = desk.another()
  other.press(each("hy", "my", "hyhy"))
  desk.press_in_vain("y")
  expect desk.shows("The hold at Well has already been lifted or replaced.")
}

test "with no hold, m does nothing and isn't listed" {
  var desk = Desk.open(climb_route(), usual_reports, 0)
  before = desk.frame().text()
  desk.press_in_vain("my")
  expect desk.frame().text() == before
  expect desk.shows("r report w withdraw h hold s slow a add x remove ? legend q quit")
}

test "the question about a move says which stops it passes over, and why" {
  var desk = Desk.open(sample_route(), ["0 Delta added", "0 hold at 20 km"], 1)
  desk.press("m")
  expect desk.shows("Move the hold from Ford to Bridge?")
    and desk.explains("There's too little room at Farm. Confirm")

  desk = Desk.open(climb_route(), held_at_well + ["0 Alpha 44 km"], 0)
  desk.press("m")
  expect desk.shows("Move the hold from Well to Camp?")
    and desk.explains("The leader has reached Quarry, Shrine. Confirm")
  desk.press("y")
  expect desk.shows("Holding at Camp") and alerts.all(desk.app).is_empty()
}

test "a hold isn't moved if no stop further on will do" {
  var desk = Desk.open(
    climb_route([camp_stops[0], "stop 30 km room 1 Ledge"]),
    usual_reports + held_at_well,
    0,
  )
  desk.press_in_vain("my")
  expect desk.explains("No stop further on than Well is ahead of the leader and has room for every")
}

test "a hold isn't moved if the stop that was named has been reached or outgrown since" {
  var desk = Desk.open(sample_route(), ["0 Alpha 10 km", "0 hold at 20 km"], 1)
  desk.press("m")
  expect desk.shows("Move the hold from Ford to Farm?")
  io.append_lines("log", log_text([each("1 Bravo 30 km", "1 Delta added")]))
  desk.press_in_vain("y")
  expect desk.shows("Farm is no longer the next stop that will do.")
}

test "a hold that has only just pulled an estimate back isn't moved until the next second" {
  // Until minute 9 nothing holds Alpha, which would be at km 24 by then.
  orders: List<Text> = each(
    ["9 hold at 20 km"],
    ["-1 hold at 43 km", "9 hold at 20 km"],
    ["-1 hold at 20 km", "1 Bravo 21 km", "9 Bravo 19 km"],
  )

  var desk = Desk.open(climb_route(), nearly_there + orders, 9)
  expect desk.shows("1 Alpha 1 ~20.0 km")
  desk.press_in_vain("my")
  expect desk.explains("Try again in a second.")
  expect desk.app.situation.column.placed[0].fix.position == 20_000  // The question covers its row.
  desk.wait(1s)
  desk.press("y")
  expect desk.shows("Holding at Quarry") and desk.shows("1 Alpha 1 ~20.0 km")
}

test "the question about a move names both stops in full, however long their names" {
  (from, to) = ("Old Customs House at the Lower Crossing", "Keshi Camp North Distribution Point")
  stops: List<Text> = ["stop 20 km room 2 {from}", "stop 30 km room 2 {to}"]
  var desk = Desk.open(climb_route(stops), usual_reports + held_at_well, 0)
  desk.press("m")
  expect desk.explains("wait at {to}, km 30.0, and not at {from}.")
}

const bravo_behind: List<Text> = ["-5 Bravo 13 km", "0 Bravo 15 km"]

test "the question about a move only says that a stop has been reached if a report shows it" {
  lines = bravo_behind + ["-23 hold at 20 km"]
  var desk = Desk.open(camp_route(), lines + ["-22 Alpha 19.5 km", "-17 Alpha 22 km"], 0)
  desk.press("m")
  expect desk.shows("Move the hold from Well to Shrine?")
  expect desk.explains("The leader is estimated to have reached Quarry. Confirm")

  desk = Desk.open(camp_route(), lines + ["-10 Alpha 28 km", "-5 Alpha 31 km"], 0)
  desk.press("m")
  expect desk.shows("Move the hold from Well to Shrine?")
  expect desk.explains("The leader has reached Quarry. Confirm")

  desk = Desk.open(camp_route(), lines + ["-22 Alpha 40 km", "-17 Alpha 42 km"], 0)
  desk.press("m")
  expect desk.shows("Move the hold from Well to Camp?")
  expect desk.explains(
    "The leader has reached Quarry. The leader is estimated to have reached Shrine. Confirm"
  )
}

const nearly_at_camp: List<Text> = ["-23 hold at 43 km", "-22 Alpha 57 km", "-17 Alpha 60 km"]

test "if only an estimate leaves no stop, the advice and m say so" {
  var desk = Desk.open(camp_route(), bravo_behind + nearly_at_camp, 0)
  expect desk.shows("1 Alpha silent ~64.0 km")
  expect desk.shows("No stop will do. The leader is estimated to have reached Camp.")
  desk.press("m")
  expect desk.explains(
    "No stop further on than Shrine will do. The leader is estimated to have reached Camp."
  )

  desk.press(escape + "64\r")
  expect desk.shows("There are no more stops ahead of Alpha.")
  desk.press("m")
  expect desk.explains(
    "No stop further on than Shrine is ahead of the leader and has room for every truck. Esc"
  )
}

test "the reason why m can't move the hold follows a report that comes while it's shown" {
  (report, reason) = each(
    ("0 Alpha 64 km", "is ahead of the leader and has room"),
    ("0 Alpha 61 km", "Camp will do after all."),
  )

  var desk = Desk.open(camp_route(), bravo_behind + nearly_at_camp, 0)
  desk.press("m")
  io.append_lines("log", log_text([report]))
  desk.wait(tick)
  expect desk.explains(reason) and not desk.shows("estimated")
}

test "when y is refused, it says if only an estimate has ruled the stop out" {
  (hold_line, key) = each(("-9 hold lifted", "h"), ("-9 hold at 20 km", "m"))
  var desk = Desk.open(camp_route(), [hold_line, "0 Alpha 29 km"], 0)
  desk.press(key)
  desk.wait(3m)
  desk.press_in_vain("y")
  expect desk.explains(". The leader is estimated to have reached Quarry. y confirms")

  io.append_lines("log", log_text(["3 Alpha 30 km"]))
  desk.press_in_vain("y")
  expect desk.explains("Quarry is no longer the") and not desk.explains("estimated")
}

type Room = Int where 2 <= it <= 4

// The names in the sentence that has that phrase.
fn named_after(phrase: Str, text: Str) -> Text { text.cut_text(phrase).1?.cut('.').0 else "" }

test "the screen says which stops are reached by a report, and which only by an estimate" (
  scene: Scene,
  rooms: [Room; 4],
) {
  stops = [(20, "Ford"), (30, "Farm"), (43, "Tower"), (60, "Bridge")]
  var settings = "length 100 km\nradio 4 km\ntrucks Alpha Bravo Charlie"
  for index, (km, name) in stops { settings.add("\nstop {km} km room {rooms[index]} {name}") }

  planned = route.parse(settings)

  // A scene seldom has a report from the last stop, so there's one after it's over.
  io.save("log", log_text(["0 hold at 20 km"] + scene.lines() + ["100 Alpha 60 km"]))
  for at in [6, 30, 55, 90, 100] {
    var desk = Desk.start(planned, minute(at))
    now = desk.app.situation
    reported = now.column.placed.map(truck => truck.fix.last_report.value).max() else continue
    shown = now.column.placed[0].fix.position
    might_do =
      planned.stops.filter(stop => stop.at > reported and stop.room >= now.column.head_count())
    expect desk.shows("estimated") == (now.advice is :no_place(_) and not might_do.is_empty())
    if desk.shows("no more stops") { expect reported >= 60_000 }

    desk.press("m")
    said = desk.explanation()
    if desk.app.dialog is some(:cannot_move(held)) {
      expect said.contains("estimated") == might_do.any(stop => stop.at > held.at)
    }

    for stop in planned.stops {
      is_passed_over =
        desk.app.dialog is some(:question(:move_hold(move))) and move.from.at < stop.at < move.to.at
      expect named_after("has reached", said).contains(stop.name)
        == (is_passed_over and stop.at <= reported)
      is_estimated = named_after("is estimated to have reached", said).contains(stop.name)
      if is_estimated or is_passed_over { expect is_estimated == (reported < stop.at <= shown) }
    }
  }
}
