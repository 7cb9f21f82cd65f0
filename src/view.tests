// A Session runs the view with no terminal.
import file_details
import io
import system { FakeDisk }
import zone { Zone }
import ./desk { Desk, down, escape, last_logged, left, right }
import ./logbook { Logbook }
import ./route
import ./samples { camp_route, camp_stops, climb_route, log_text, minute, sample_route }
import ./scenes { Scene }

with Fs, Disk, FileInfo, FileControl = FakeDisk.new()

// At minute 6, Charlie is out of range and slowest.
const split: List<Text> = [
  "0 Alpha 16 km", "0 Bravo 14 km", "0 Charlie 7 km",
  "4 Bravo 16 km", "6 Alpha 20 km", "6 Charlie 9 km",
]

test "the screen has the order, the groups, the pace and the advice" {
  var desk = Desk.open(sample_route(), split, 6)
  expect desk.shows("Port to Town ~ ○ estimate LIVE Mon 08:06:00")
  expect desk.shows("SPLIT INTO 2 GROUPS 3 trucks. Radios reach 4 km.")
  expect desk.shows("The column is ~11.0 km long. Charlie sets the pace, at 20 km/h.")
  expect desk.shows("Regroup at Farm, km 30.0, with room for 3.")
  expect desk.shows("Alpha gets there in ~15 min, and waits ~48 min for Charlie, until ~09:09.")
  expect desk.shows("1 Alpha 1 20.0 km 40 km/h 20.0 km 0 s")
  expect desk.shows("2 Bravo 1 ~17.0 km ~3.0 km 30 km/h 16.0 km 2 min")
  expect desk.shows("3 Charlie 2 9.0 km ✕ ~8.0 km » 20 km/h 9.0 km 0 s")
}

test "the headline only says together if every truck is heard" {
  close: List<Text> = ["0 Alpha 3 km", "0 Bravo 2 km"]
  var desk = Desk.open(sample_route(), close + ["0 Charlie 1 km"], 0)
  expect desk.shows("TOGETHER 3 trucks.")
  desk = Desk.open(sample_route(), close + ["-11 Charlie 1 km"], 0)
  expect desk.shows("NOT ALL HEARD 3 trucks, 1 silent.")
}

test "each truck that's out of everyone's range is a group of its own" {
  var desk = Desk.open(sample_route(), ["0 Alpha 15 km", "0 Bravo 10 km", "0 Charlie 5 km"], 0)
  expect desk.shows("SPLIT INTO 3 GROUPS") and desk.shows("3 Charlie 3 5.0 km ✕ 5.0 km")
}

test "a gap of exactly the range is shown as a link, and a metre more isn't" {
  var desk = Desk.open(sample_route(), ["0 Alpha 8.001 km", "0 Bravo 4 km", "0 Charlie 0 km"], 0)
  expect desk.shows("2 Bravo 2 4.0 km ✕ 4.1 km") and desk.shows("3 Charlie 2 0.0 km 4.0 km")
  expect desk.shows("━●·") and desk.shows("·●▶")
}

test "a gap's mark goes by the heard trucks at its ends, and not by a silent one between them" {
  lines: List<Text> = ["0 Bravo 4 km", "5 Bravo 4 km", "20 Alpha 5 km", "20 Charlie 2 km"]
  var desk = Desk.open(sample_route(), lines, 20)
  expect desk.shows("2 Bravo silent ~4.0 km") and desk.shows("3 Charlie 1 2.0 km 3.0 km")
}

test "silent trucks keep their rows" {
  var desk = Desk.open(sample_route(), ["0 Bravo 2 km"], 0)
  desk.wait(2h)
  expect desk.shows("NO CONTACT 3 trucks, 1 silent, 2 never heard.")
  expect desk.shows("1 Bravo silent ~62.0 km (30 km/h) 2.0 km 2 h 00 min")
  expect desk.shows("? Alpha silent ? never") and desk.shows("? Charlie silent ? never")
}

test "a report from another program appears, and the selection stays on its truck" {
  var desk = Desk.open(sample_route(), split, 6)
  desk.press(down)
  io.append_lines("log", log_text(["6 Bravo 21 km"]))
  desk.wait(tick)
  expect desk.shows("1 Bravo 1 21.0 km")
  expect ui.highlighted_text(desk.frame()).contains("21.0 km")
}

test "a typed report is saved and shown" {
  var desk = Desk.open(sample_route(), split, 6)
  desk.press(down + each("r17.5\r", "\r17.5\r", "17.5\r"))
  expect last_logged() == "2027-03-01T08:06:00Z Bravo 17.5 km"
  expect desk.shows("2 Bravo 1 17.5 km 2.5 km") and desk.app.dialog is none
}

test "a report that begins with its decimal point keeps it" {
  var desk = Desk.open(sample_route(), [], 0)
  desk.press(".5\r")
  expect last_logged() == "2027-03-01T08:00:00Z Alpha 0.5 km"
}

type NumberKeys = List<u8> where it.size <= 4

fn logged_after(keys: Str) -> Text {
  var desk = Desk.open(sample_route(), [], 0)
  desk.press(keys)
  last_logged()
}

test "a number means the same, or is refused, whether or not r comes first" (choices: NumberKeys) {
  keys = "0159.,-+"
  number = choices.map(choice => "{Char(keys[choice % keys.size])}").join("")
  expect logged_after("{number}\r") == logged_after("r{number}\r")
}

test "a report goes to the truck that was asked about, though the order has changed" {
  var desk = Desk.open(sample_route(), split, 6)
  desk.press("r2")
  io.append_lines("log", log_text(["6 Bravo 25 km"]))
  desk.wait(1s)
  expect desk.app.row_names()[0] == "Bravo"
  desk.press("1\r")
  expect last_logged() == "2027-03-01T08:06:01Z Alpha 21 km"
}

test "a report that's refused can be corrected, or dropped" {
  var desk = Desk.open(sample_route(), [], 0)
  desk.press("125\r")
  expect desk.shows("That's beyond the end of the route.") and last_logged() == ""
  desk.press("\x7f.5\rr99" + escape)
  expect last_logged() == "2027-03-01T08:00:00Z Alpha 12.5 km" and desk.app.dialog is none
}

test "a report that can't be saved isn't shown, and can be tried again" {
  var desk = Desk.open(sample_route(), [], 0)
  Fs.free_bytes = 0
  desk.press("5\r")
  expect desk.shows("Not saved") and desk.app.situation.column.placed.is_empty()
  Fs.free_bytes = 1_000_000
  desk.press("\r")
  expect desk.shows("1 Alpha 1 5.0 km")
}

test "a report isn't accepted if the log is the null device" {
  var desk = Desk.open(sample_route(), [], 0)
  desk.app = App.new(Logbook.open("/dev/null", sample_route()), Zone.new_utc(), minute(0))
  desk.press("5\r")
  expect desk.shows("Not saved") and desk.app.dialog is not none
}

test "a report that follows a torn line is kept, and the torn one isn't" {
  var desk = Desk.open(sample_route(), [], 0)
  io.save("log", "2027-03-01T08:00:00Z Bravo 12")
  desk.press("5\r")
  expect desk.shows("1 Alpha 1 5.0 km") and desk.shows("? Bravo silent")
}

test "a mistyped report is withdrawn, even if a newer one arrives meanwhile" {
  var desk = Desk.open(sample_route(), ["0 Alpha 4 km", "5 Alpha 65 km"], 6)
  desk.press("w")
  expect desk.shows("65 km at 08:05:00")
  io.append_lines("log", log_text(["6 Alpha 7 km"]))
  desk.wait(tick)
  desk.press("y")
  expect last_logged() == "2027-03-01T08:05:00Z Alpha withdrawn"
  expect desk.shows("1 Alpha 1 7.0 km » 30 km/h")
}

test "a report isn't withdrawn if it was corrected while the question was open" {
  var desk = Desk.open(sample_route(), ["0 Alpha 4 km", "5 Alpha 65 km"], 6)
  desk.press("w")
  io.append_lines("log", log_text(["5 Alpha 6.5 km"]))
  desk.press("y")
  expect last_logged() == "2027-03-01T08:05:00.000Z Alpha 6.5 km"
  expect desk.shows("That report has already been replaced or withdrawn.")
}

test "a truck whose only report is withdrawn stays in the head count" {
  var desk = Desk.open(sample_route(), ["0 Alpha 4 km"], 0)
  desk.press("wyw")
  expect desk.shows("3 trucks, 3 never heard.") and desk.app.dialog is none
}

test "a truck is only removed after y, and then needs no room" {
  var desk = Desk.open(sample_route(), ["0 Alpha 5 km"], 0)
  desk.press(down + "x" + each("n", escape, "\r" + escape) + "y")
  expect desk.shows("3 trucks") and desk.shows("regroup at Farm")
  desk.press("x")
  expect desk.shows("Remove Bravo from the head count?")
  desk.press("y")
  expect last_logged() == "2027-03-01T08:00:00Z Bravo removed"
  expect desk.shows("2 trucks (Bravo removed), 1 never heard.") and desk.shows("regroup at Ford")
}

test "a truck is added, or brought back with its reports" {
  var desk = Desk.open(sample_route(), ["0 Alpha 5 km", "0 Alpha removed"], 0)
  desk.press("aDelta\raalpha\r")
  expect desk.app.row_names() == ["Alpha", "Bravo", "Charlie", "Delta"]
  expect desk.shows("1 Alpha 1 5.0 km") and desk.shows("regroup at Bridge")
}

test "a call sign has to be one word, and new" {
  var desk = Desk.open(sample_route(), [], 0)
  desk.press("a" + each("", "Big Red") + "\r")
  expect desk.shows("A call sign is one word.")
  desk.press(escape + "aBRAVO\r")
  expect desk.shows("BRAVO is already in the head count.") and last_logged() == ""
}

test "with every truck removed, one can still be added" {
  var desk = Desk.open(sample_route(), [], 0)
  desk.press("xyxyxyxyr")
  expect desk.shows("0 trucks") and desk.app.dialog is none
  desk.press("aEcho\r")
  expect desk.app.row_names() == ["Echo"]
}

test "a hold is called, counts down as the trucks come in, and is lifted" {
  var desk = Desk.open(sample_route(), split, 6)
  desk.press("hy")
  expect last_logged() == "2027-03-01T08:06:00Z hold at 30 km"
  expect desk.shows("Holding at Farm")
    and desk.shows("Alpha gets there in ~15 min, and waits ~48 min")

  io.append_lines("log", log_text(["36 Alpha 30.1 km", "36 Bravo 29.9 km", "36 Charlie 19 km"]))
  desk.wait(30m)
  expect desk.shows("2 of 3 reported there. It's ~33 min more for Charlie, until ~09:09.")

  // Charlie is estimated to be there, but only its report says so.
  desk.wait(40m)
  expect desk.shows("2 of 3 reported there. Waiting to hear from the rest.")
  expect desk.shows("2 Charlie silent ~30.0 km") and desk.shows("3 Bravo silent ~29.9 km stopped")
  desk.press(down + "30\r")
  expect desk.shows("Every truck has reported there.")

  desk.press("hy")
  expect last_logged() == "2027-03-01T09:16:00Z hold lifted" and desk.app.situation.hold is none
}

test "a leader that's parked just short of a stop can still be held there" {
  var desk = Desk.open(sample_route(), ["0 Alpha 29.999 km", "5 Alpha 29.999 km"], 6)
  desk.press("hy")
  expect desk.shows("Holding at Farm")
  desk = Desk.open(sample_route(), ["0 Alpha 30 km", "5 Alpha 30 km"], 6)
  expect desk.shows("regroup at Bridge")
}

test "a hold isn't called at a stop that the leader reached while the question was open" {
  var desk = Desk.open(sample_route(), ["0 Alpha 29 km"], 0)
  desk.press("h")
  desk.wait(3m)
  desk.press("y")
  expect desk.shows("Farm is no longer the place to regroup.")
    and not last_logged().contains("hold")
}

test "a hold that was called while the question about another was open isn't lifted" {
  var desk = Desk.open(sample_route(), ["0 Alpha 10 km", "0 hold at 30 km"], 1)
  desk.press("h")
  io.append_lines("log", log_text(["1 hold lifted", "1 hold at 60 km"]))
  desk.press("y")
  expect last_logged() == "2027-03-01T08:01:00.000Z hold at 60 km"
  expect desk.shows("The hold at Farm has already been lifted or replaced.")
}

const climbing: List<Text> = [
  "-5 Alpha 16 km", "0 Alpha 17 km", "-5 Bravo 13 km", "0 Bravo 13.5 km",
]

const held_at_well: List<Text> = ["-1 hold at 20 km"]

test "a hold is moved on to the next stop, but only after y" {
  var desk = Desk.open(climb_route(), climbing + held_at_well, 0)
  desk.press("m")
  expect desk.shows("Move the hold from Well to Quarry?")
  desk.press_in_vain(each("n", escape, "\r" + escape) + "y")
  expect desk.app.dialog is none and desk.shows("Holding at Well")

  desk.press("my")
  expect io.read_text("log")
    == log_text(climbing + held_at_well) + "2027-03-01T08:00:00Z hold at 30 km\n"
  expect desk.app.dialog is none and desk.shows("Holding at Quarry")
  expect desk.shows("Alpha gets there in ~29 min, and waits ~1 h 04 min for Bravo, until ~09:33.")
}

test "a hold is moved again, in whatever order the route lists its stops" {
  stops = each([0, 1, 2, 3], [3, 2, 0, 1]).map(index => camp_stops[index])
  var desk = Desk.open(climb_route(stops), climbing + held_at_well, 0)
  desk.press("my")
  desk.wait(1m)
  desk.press("m")
  expect desk.shows("Move the hold from Quarry to Shrine?")
  desk.press("y")
  expect desk.shows("Alpha gets there in ~54 min, and waits ~1 h 30 min for Bravo, until ~10:25.")

  var restarted = desk.another()
  expect restarted.frame().text() == desk.frame().text()
}

const nearly_there: List<Text> = [
  "-5 Alpha 17 km", "0 Alpha 19.5 km", "-5 Bravo 16 km", "0 Bravo 17 km",
]

test "a leader that's already waiting drives on from the hold when that's moved" {
  var desk = Desk.open(climb_route(), nearly_there + held_at_well, 4)
  expect desk.shows("1 Alpha 1 ~20.0 km")
  desk.wait(1m)
  desk.press("my")
  expect desk.shows("1 Alpha 1 ~20.0 km")
  expect desk.shows("Alpha gets there in ~20 min, and waits ~4 min for Bravo, until ~08:29.")
  desk.wait(4m)
  expect desk.shows("1 Alpha 1 ~22.0 km")
}

test "a hold can be moved twice in one second, or in the second that it's called" {
  var desk = Desk.open(climb_route(), nearly_there + held_at_well, 5)
  desk.press("mymy")
  expect desk.shows("Holding at Shrine") and desk.shows("1 Alpha 1 ~20.0 km")
  desk = Desk.open(climb_route(), climbing, 0)
  desk.press("hymy")
  expect desk.shows("Holding at Quarry")
}

test "a hold at the last stop isn't moved" {
  var desk = Desk.open(climb_route(), climbing + ["-1 hold at 64 km"], 0)
  desk.press_in_vain("my")
  expect desk.shows("There's no stop further on than Camp.")
  desk.press_in_vain(each("n", escape))
  expect desk.app.dialog is none and desk.shows("Holding at Camp")
}

test "a hold isn't moved if another copy has lifted, moved or called it again since the question" {
  var desk = Desk.open(climb_route(), climbing + held_at_well, 0)
  desk.press("m")
  var other = desk.another()
  other.press(each("hy", "my", "hyhy"))
  desk.press_in_vain("y")
  expect desk.shows("The hold at Well has already been lifted or replaced.")
}

test "with no hold, m does nothing and isn't listed" {
  var desk = Desk.open(climb_route(), climbing, 0)
  before = desk.frame().text()
  desk.press_in_vain("my")
  expect desk.frame().text() == before
  expect desk.shows("r report w withdraw h hold s slow a add x remove ? legend q quit")
}

test "a replay has no m" {
  var desk = Desk.open(climb_route(), climbing + held_at_well, 0)
  desk.replay()
  desk.press(right)
  desk.press_in_vain("my")
  expect desk.shows("Holding at Well") and desk.app.dialog is none and not desk.shows("move")
}

test "the question about a move says which stops it passes over, and why" {
  var desk = Desk.open(sample_route(), ["0 Delta added", "0 hold at 20 km"], 1)
  desk.press("m")
  expect desk.shows("Move the hold from Ford to Bridge?")
    and desk.explains("There's too little room at Farm. Confirm")

  desk = Desk.open(climb_route(), held_at_well + ["0 Alpha 44 km"], 0)
  desk.press("m")
  expect desk.shows("Move the hold from Well to Camp?")
    and desk.explains("The leader has reached Quarry, Shrine. Confirm")
  desk.press("y")
  expect desk.shows("Holding at Camp") and alerts.all(desk.app).is_empty()
}

test "a hold isn't moved if no stop further on will do" {
  var desk =
    Desk.open(climb_route([camp_stops[0], "stop 30 km room 1 Ledge"]), climbing + held_at_well, 0)
  desk.press_in_vain("my")
  expect desk.explains("No stop further on than Well is ahead of the leader and has room for every")
}

test "a hold isn't moved if the stop that was named has been reached or outgrown since" {
  var desk = Desk.open(sample_route(), ["0 Alpha 10 km", "0 hold at 20 km"], 1)
  desk.press("m")
  expect desk.shows("Move the hold from Ford to Farm?")
  io.append_lines("log", log_text([each("1 Bravo 30 km", "1 Delta added")]))
  desk.press_in_vain("y")
  expect desk.shows("Farm is no longer the next stop that will do.")
}

test "a hold that has only just pulled an estimate back isn't moved until the next second" {
  // Until minute 9 nothing holds Alpha, which would be at km 24 by then.
  orders: List<Text> = each(
    ["9 hold at 20 km"],
    ["-1 hold at 43 km", "9 hold at 20 km"],
    ["-1 hold at 20 km", "1 Bravo 21 km", "9 Bravo 19 km"],
  )

  var desk = Desk.open(climb_route(), nearly_there + orders, 9)
  expect desk.shows("1 Alpha 1 ~20.0 km")
  desk.press_in_vain("my")
  expect desk.explains("Try again in a second.")
  expect desk.app.situation.column.placed[0].fix.position == 20_000  // The question covers its row.
  desk.wait(1s)
  desk.press("y")
  expect desk.shows("Holding at Quarry") and desk.shows("1 Alpha 1 ~20.0 km")
}

test "the question about a move names both stops in full, however long their names" {
  (from, to) = ("Old Customs House at the Lower Crossing", "Keshi Camp North Distribution Point")
  stops: List<Text> = ["stop 20 km room 2 {from}", "stop 30 km room 2 {to}"]
  var desk = Desk.open(climb_route(stops), climbing + held_at_well, 0)
  desk.press("m")
  expect desk.explains("wait at {to}, km 30.0, and not at {from}.")
}

const bravo_behind: List<Text> = ["-5 Bravo 13 km", "0 Bravo 15 km"]

test "the question about a move only says that a stop has been reached if a report shows it" {
  lines = bravo_behind + ["-23 hold at 20 km"]
  var desk = Desk.open(camp_route(), lines + ["-22 Alpha 19.5 km", "-17 Alpha 22 km"], 0)
  desk.press("m")
  expect desk.shows("Move the hold from Well to Shrine?")
  expect desk.explains("The leader is estimated to have reached Quarry. Confirm")

  desk = Desk.open(camp_route(), lines + ["-10 Alpha 28 km", "-5 Alpha 31 km"], 0)
  desk.press("m")
  expect desk.shows("Move the hold from Well to Shrine?")
  expect desk.explains("The leader has reached Quarry. Confirm")

  desk = Desk.open(camp_route(), lines + ["-22 Alpha 40 km", "-17 Alpha 42 km"], 0)
  desk.press("m")
  expect desk.shows("Move the hold from Well to Camp?")
  expect desk.explains(
    "The leader has reached Quarry. The leader is estimated to have reached Shrine. Confirm"
  )
}

const nearly_at_camp: List<Text> = ["-23 hold at 43 km", "-22 Alpha 57 km", "-17 Alpha 60 km"]

test "if only an estimate leaves no stop, the advice and m say so" {
  var desk = Desk.open(camp_route(), bravo_behind + nearly_at_camp, 0)
  expect desk.shows("1 Alpha silent ~64.0 km")
  expect desk.shows("No stop will do. The leader is estimated to have reached Camp.")
  desk.press("m")
  expect desk.explains(
    "No stop further on than Shrine will do. The leader is estimated to have reached Camp."
  )

  desk.press(escape + "64\r")
  expect desk.shows("There are no more stops ahead of Alpha.")
  desk.press("m")
  expect desk.explains(
    "No stop further on than Shrine is ahead of the leader and has room for every truck. Esc"
  )
}

test "the reason why m can't move the hold follows a report that comes while it's shown" {
  (report, reason) = each(
    ("0 Alpha 64 km", "is ahead of the leader and has room"),
    ("0 Alpha 61 km", "Camp will do after all."),
  )

  var desk = Desk.open(camp_route(), bravo_behind + nearly_at_camp, 0)
  desk.press("m")
  io.append_lines("log", log_text([report]))
  desk.wait(tick)
  expect desk.explains(reason) and not desk.shows("estimated")
}

test "when y is refused, it says if only an estimate has ruled the stop out" {
  (hold_line, key) = each(("-9 hold lifted", "h"), ("-9 hold at 20 km", "m"))
  var desk = Desk.open(camp_route(), [hold_line, "0 Alpha 29 km"], 0)
  desk.press(key)
  desk.wait(3m)
  desk.press_in_vain("y")
  expect desk.explains(". The leader is estimated to have reached Quarry. y confirms")

  io.append_lines("log", log_text(["3 Alpha 30 km"]))
  desk.press_in_vain("y")
  expect desk.explains("Quarry is no longer the") and not desk.explains("estimated")
}

type Room = Int where 2 <= it <= 4

// The names in the sentence that has that phrase.
fn named_after(phrase: Str, text: Str) -> Text { text.cut_text(phrase).1?.cut('.').0 else "" }

test "the screen says which stops are reached by a report, and which only by an estimate" (
  scene: Scene,
  rooms: [Room; 4],
) {
  stops = [(20, "Ford"), (30, "Farm"), (43, "Tower"), (60, "Bridge")]
  var settings = "length 100 km\nradio 4 km\ntrucks Alpha Bravo Charlie"
  for index, (km, name) in stops { settings.add("\nstop {km} km room {rooms[index]} {name}") }

  planned = route.parse(settings)
  io.save("log", log_text(["0 hold at 20 km"] + scene.lines()))
  for at in [6, 30, 55, 90] {
    var desk = Desk.start(planned, minute(at))
    now = desk.app.situation
    reported = now.column.placed.map(truck => truck.fix.last_report.value).max() else continue
    shown = now.column.placed[0].fix.position
    might_do =
      planned.stops.filter(stop => stop.at > reported and stop.room >= now.column.head_count())
    expect desk.shows("estimated") == (now.advice is :no_place and not might_do.is_empty())
    if desk.shows("no more stops") { expect reported >= 60_000 }

    desk.press("m")
    said = desk.explanation()
    if desk.app.dialog is some(:cannot_move(held, _)) {
      expect said.contains("estimated") == might_do.any(stop => stop.at > held.at)
    }

    for stop in planned.stops {
      is_passed_over =
        desk.app.dialog is some(:move_hold(move)) and move.from.at < stop.at < move.to.at
      expect named_after("has reached", said).contains(stop.name)
        == (is_passed_over and stop.at <= reported)
      is_estimated = named_after("is estimated to have reached", said).contains(stop.name)
      if is_estimated or is_passed_over { expect is_estimated == (reported < stop.at <= shown) }
    }
  }
}

fn alerts_after(lines: [Text], at: Int) -> List<Text> {
  alerts.all(Desk.open(sample_route(), lines, at).app)
}

test "an ordinary split has no alerts" { expect alerts_after(split, 6).is_empty() }

test "each reason for doubt has its alert" {
  expect alerts_after(["0 hold at 30 km", "1 Alpha 31 km"], 1)
    == ["The hold at Farm is void: Alpha has passed it."]
  expect alerts_after(["0 hold at 20 km"], 1)
    == ["The hold at Ford is void: it only has room for 2."]
  expect alerts_after(["0 Alpha 3 km", "20 Bravo 2 km"], 20)
    == ["Alpha is shown leading, but hasn't been heard since km 3.0."]
  expect alerts_after(["0 Alpha 3 km", "6 Alpha 63 km"], 6)
    == ["Alpha's reports mean 600 km/h. Is one of them wrong?"]
  expect alerts_after(["180 Alpha 3 km"], 0)
    == ["Entries dated up to 3 h 00 min from now don't count yet. Is a clock wrong?"]
  expect alerts_after(["0 Alpha", "0 Alpha 3 km", "0 Bravo 3"], 0)
    == ["Skipped log line 3, and 1 before it: expected TIME TRUCK N km."]
}

test "slow road in the log that's wrong or cut short is skipped, with an alert" {
  expect alerts_after(["0 slow from 12 km to 101 km at 12 km/h"], 0)
    == ["Skipped log line 1: a stretch has to end on the route."]
  expect alerts_after(["0 slow from 12 km to 18 km at 31 km/h"], 0)
    == ["Skipped log line 1: a stretch's speed can't be over the route's."]
  expect alerts_after(["0 slow from 18 km to 12 km at 12 km/h"], 0)
    == ["Skipped log line 1: a stretch has to start before it ends."]
  expect alerts_after([each("0 slow from 12 km", "0 slow from 12 km to 18 km at 12 km")], 0)
    == ["Skipped log line 1: expected TIME slow from N km to N km at N km/h."]
}

test "a last line that's cut short has an alert" {
  var desk = Desk.open(sample_route(), [], 0)
  io.save("log", "2027-03-01T08:00:00Z Bravo 12")
  desk.wait(tick)
  expect alerts.all(desk.app) == ["The log's last line is unfinished or wrong."]
}

test "a wild report is warned of after a halt or at a hold too, where it gives no pace" {
  expect alerts_after(["0 Alpha 3 km", "4 Alpha 3 km", "10 Alpha 63 km"], 10)
    == ["Alpha's reports mean 600 km/h. Is one of them wrong?"]
  expect alerts_after(["0 hold at 30 km", "0 Alpha 2 km", "3 Alpha 30 km"], 3)
    == ["Alpha's reports mean 560 km/h. Is one of them wrong?"]
}

test "a wild report is warned of if it's backwards, or soon after another" {
  expect alerts_after(["0 Alpha 40 km", "4 Alpha 4.2 km"], 4)
    == ["Alpha's reports mean 537 km/h. Is one of them wrong?"]
  expect alerts_after(["0 Alpha 4 km", "2 Alpha 50 km"], 2)
    == ["Alpha's reports mean 1380 km/h. Is one of them wrong?"]
  expect alerts_after(["0 Alpha 4 km", "60 Alpha 5 km", "61 Alpha 55 km"], 61)
    == ["Alpha's reports mean 3000 km/h. Is one of them wrong?"]
}

test "a truck that's parked at a hold is shown stopped until it reports from beyond it" {
  var desk = Desk.open(sample_route(), ["0 hold at 30 km", "0 Alpha 29.6 km", "4 Alpha 29.9 km"], 6)
  desk.press("h")
  desk.press("y")
  desk.wait(4m)
  expect desk.shows("1 Alpha 1 ~29.9 km » stopped 29.9 km 6 min")
  desk.press("30.5\r")
  expect desk.shows("1 Alpha 1 30.5 km (30 km/h) 30.5 km 0 s")
}

test "a call sign outside the head count is pointed out while it's heard" {
  lines: List<Text> = ["0 Alfa 3 km", "0 Bravo 1 km", "1 Bravo removed", "2 Bravo 2 km"]
  expect alerts_after(lines[..3], 1) == ["Heard, but not in the head count: Alfa."]
  expect alerts_after(lines, 2) == ["Heard, but not in the head count: Bravo, Alfa."]
  expect alerts_after(lines, 13).is_empty()
}

test "a misspelled removal isn't shown as one, and is pointed out until it's stale" {
  var desk = Desk.open(sample_route(), ["0 Brav removed"], 10)
  expect desk.shows("3 trucks, 3 never heard.")
  expect desk.shows("! Never in the head count, so not removed: Brav.")
  desk.wait(1s)
  expect desk.shows("3 trucks, 3 never heard.") and not desk.shows("Brav.")

  desk = Desk.open(sample_route(), ["0 Bravo removed"], 10)
  expect desk.shows("2 trucks (Bravo removed)") and alerts.all(desk.app).is_empty()
}

test "a misspelled removal's alert ends once that call sign is added" {
  lines: List<Text> = ["0 Delta removed", "2 delta added", "4 Delta removed"]
  expect alerts_after(lines[..1], 1) == ["Never in the head count, so not removed: Delta."]
  expect alerts_after(lines[..2], 2).is_empty() and alerts_after(lines, 4).is_empty()
  var desk = Desk.open(sample_route(), lines, 4)
  expect desk.shows("3 trucks (Delta removed)")
}

test "the convoy stays on the screen, and nothing is saved, while the log can't be read" {
  var desk = Desk.open(sample_route(), split, 6)
  io.rename("log", "moved")
  desk.wait(tick)
  expect desk.shows("! New reports can't be read") and desk.shows("1 Alpha 1 20.0 km")
  desk.press("21\r")
  expect desk.shows("Not saved") and not io.exists("log")
  desk.press(escape)
  io.rename("moved", "log")
  desk.wait(tick)
  expect not desk.shows("!")
}

test "a log that turns into a pipe is one that can't be read" {
  var desk = Desk.open(sample_route(), split, 6)
  io.rename("log", "moved")
  file_details.make_pipe("log", 0o600)
  desk.wait(2s)
  expect desk.shows("! New reports can't be read") and desk.shows("LIVE Mon 08:06:02")
  expect desk.shows("SPLIT INTO 2 GROUPS 3 trucks.")
  desk.press("21\r")
  expect desk.shows("Not saved")
  io.rename("moved", "log")
  desk.press("\r")
  expect desk.shows("1 Alpha 1 21.0 km") and not desk.shows("!")
}

test "a rotated log has an alert until its entries are back, or the display is restarted" {
  lines = climbing + ["-10 Charlie added"] + held_at_well
  var desk = Desk.open(camp_route(), lines, 0)
  io.rename("log", "log.1")
  io.save("log", "2027-03-01T08:00:02Z Alpha 17 km\n2027-03-01T08:00:02Z Bravo 15 km\n")
  desk.wait(2s)
  expect desk.shows("TOGETHER 2 trucks.") and desk.app.situation.hold is none
  alert = "6 entries have gone from the log. The hold at Well is lost. 1 truck has left the head count: Charlie."
  expect alerts.all(desk.app) == [alert]
  expect desk.shows("! 6 entries have gone") and desk.shows("Charlie.")

  desk.wait(1h)
  expect alerts.all(desk.app)[0] == alert and alerts.all(desk.app).size > 1
  var restarted = desk.another()
  expect not restarted.shows("gone")

  io.append_lines("log", log_text(lines.reversed()))
  desk.wait(tick)
  expect desk.shows("3 trucks") and desk.shows("Holding at Well") and not desk.shows("gone")
}

test "a hold that the gateway writes over has an alert, and a deleted comment or bad line has none" {
  io.save("log", "# Monday\nnonsense\n{log_text(climbing)}")
  var desk = Desk.start(camp_route(), minute(0))
  io.save("log", log_text(climbing))
  desk.wait(tick)
  expect alerts.all(desk.app).is_empty()

  desk.press("hy")
  expect desk.shows("Holding at Well")
  io.open_to_write("log").write_at(log_text(climbing).size, "2027-03-01T08:00:01Z Bravo 13.6 km\n")
  desk.wait(tick)
  expect desk.app.situation.hold is none and desk.shows("13.6 km")
  expect desk.shows("! 1 entry has gone from the log. The hold at Well is lost.")
}

test "every lost truck is named, unless they'd crowd out the table and the other alerts" {
  count = each(50, 1000)
  added = List.filled_by(count, number => "0 T{number} added")
  var desk = Desk.open(camp_route(), climbing + added, 0)
  io.save("log", log_text(climbing) + "nonsense\n")
  desk.wait(tick)
  expect desk.shows("{count.with_commas()} trucks have left the head") and desk.shows("T2, T3,")
  expect desk.shows("T{count - 1}.") == (count == 50)
  expect desk.shows("2 Bravo 2") and desk.shows("! Skipped log line 5") and desk.shows("q quit")
}

test "an unreadable log's alert comes before the one for lost entries" {
  var desk = Desk.open(camp_route(), climbing, 0)
  io.save("log", "")
  desk.wait(tick)
  io.remove("log")
  desk.wait(tick)
  expect alerts.all(desk.app).map(alert => Text(alert[..11])) == ["New reports", "4 entries h"]
}

test "a replay shows only what was known at its moment" {
  var desk = Desk.open(sample_route(), split, 9999)
  desk.replay()
  expect desk.shows("REPLAY Mon 08:00:00")
    and desk.shows("1 Alpha 1 16.0 km")
    and not desk.shows("!")
  desk.wait(tick)
  desk.wait(tick)
  expect desk.shows("REPLAY Mon 08:01:00") and desk.shows("1 Alpha 1 ~16.5 km (30 km/h) 16.0 km")
}

test "a replay can be paused, and stepped as far as either end" {
  var desk = Desk.open(sample_route(), split, 9999)
  desk.replay()
  desk.press(" " + right)
  desk.wait(tick)
  expect desk.shows("REPLAY PAUSED Mon 08:05:00")
  desk.press(right)
  expect desk.shows("REPLAY ENDED Mon 08:06:00")
  desk.press(left + left)
  expect desk.shows("REPLAY PAUSED Mon 08:00:00")
}

test "a replay never adds to the log" {
  var desk = Desk.open(sample_route(), split, 9999)
  desk.replay()
  desk.press("5\rxywyhyaDelta\rs12 18 12\r")
  expect io.read_text("log") == log_text(split) and not desk.shows("slow")
}

test "slow road that's heard of on the way counts from then, and for the driving before it" {
  var desk = Desk.open(
    sample_route(),
    ["-5 Alpha 7.5 km", "0 Alpha 10 km", "-5 Bravo 6.5 km", "0 Bravo 9 km", "0 Charlie removed"],
    8,
  )
  expect desk.shows("1 Alpha 1 ~14.0 km")
  desk.wait(1m)
  desk.press("s")
  expect desk.shows("No road is slow now.")
  desk.press("12 18 12\r")
  expect last_logged() == "2027-03-01T08:09:00Z slow from 12 km to 18 km at 12 km/h"
  expect desk.shows("1 Alpha 1 ~13.0 km") and desk.shows("≈")

  desk.wait(1m)
  desk.press("s12 15 30\r")
  expect desk.shows("1 Alpha 1 ~15.0 km") and desk.shows("Alpha gets there in ~19 min")
  desk.press("s")
  expect desk.shows("km 15 to 18, at 12 km/h")
  expect not desk.shows("km 12 to") and not desk.shows("more")

  restarted = desk.another().app
  expect restarted.situation == desk.app.situation

  desk.replay()
  for _ in 0..26 { desk.wait(tick) }
  expect desk.shows("REPLAY Mon 08:08:00")
    and desk.shows("1 Alpha 1 ~14.0 km")
    and not desk.shows("≈")
}

const wrong_stretches: [(Str, Str); 9] = [
  ("18 12 12", "a stretch has to start before it ends."),
  ("12 12 12", "a stretch has to start before it ends."),
  ("12 101 12", "a stretch has to end on the route."),
  ("12 18 31", "a stretch's speed can't be over"),
  ("12 18 0.5", "a stretch's speed has to be at least"),
  ("12 18 slow", "a stretch takes numbers"),
  ("12 18", "Type three numbers"),
  ("12 18 12 09:41", "Type three numbers"),
  ("", "Type three numbers"),
]

test "a wrong stretch is refused with a reason, and adds nothing to the log" {
  (typed, reason) = each(wrong_stretches)
  var desk = Desk.open(sample_route(), [], 0)
  desk.press("s{typed}\r")
  expect desk.shows(reason) and desk.app.dialog == some(:slow) and io.read_text("log") == ""
}

fn potholes(count: Int) -> List<Text> {
  List.filled_by(count, km => "0 slow from {km} km to {km}.125 km at 7.5 km/h").reversed()
}

test "the question lists slow road in order, and counts what doesn't fit" {
  (count, rows) = (each(1, 13, 14, 90), each(16, 24, 40))
  var desk = Desk.open(sample_route(), potholes(count), 0, (80, rows))
  desk.press("s" + each("", "1 2 x\r"))
  screen = desk.frame().text()
  listed = screen.lines().filter(line => line.contains("at 7.5 km/h"))
  for km, line in listed { expect line.contains("km {km} to {km}.125, at 7.5 km/h") }

  expect listed.size == if count <= rows - 11 { count } else { rows - 12 }
  expect desk.shows("and {count - listed.size} more") == (listed.size < count)
  expect desk.shows("Say where the road is slow") and desk.shows("Enter saves it")
}

test "the legend opens and closes, and all the keys are listed" {
  var desk = Desk.open(sample_route(), split + ["6 hold at 30 km"], 6)
  expect desk.shows("r report w withdraw h lift m move s slow a add x remove ? legend q quit")
  desk.press("?")
  expect desk.shows("○ ~ an estimate, from the last report and the pace")
  expect desk.shows("≈ slow road, where the planned speed is lower")
    and desk.shows("Esc closes this.")
  desk.press(each(escape, "?"))
  expect not desk.shows("What the marks mean")
}

test "a screen of any size can be drawn" (columns: u8, rows: u8) {
  var desk = Desk.open(sample_route(), split, 6, (Int(columns), Int(rows)))
  desk.wait(tick)
}

type Choices = List<u8> where it.size <= 40

test "whatever is pressed, a restart shows the same, and only y removes a truck" (
  choices: Choices,
) {
  var desk = Desk.open(sample_route(), split, 6)
  for choice in choices {
    before = desk.app.row_names()
    was_asking = desk.app.dialog is some(:remove(_))
    events = desk.session.active_events()
    event = events[choice % events.size]
    desk.session.send_event(event)
    desk.wait(1m)
    if not (was_asking and event is :key(:char('y'), _)) {
      expect before.all(name => desk.app.row_names().has(name))
    }
  }

  restarted = desk.another().app
  expect restarted.situation == desk.app.situation and restarted.logbook.contents.skipped.is_empty()
}
