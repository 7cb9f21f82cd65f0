// Typing a report and withdrawing one, on the screen.
import io
import system { FakeDisk }
import zone { Zone }
import extra/term_ui as ui
import ./app { App }
import ./desk { Desk, down, escape, last_logged, tick }
import ./logbook { Logbook }
import ./samples { camp_route, log_text, minute, sample_route, split }

with Fs, Disk, FileInfo, FileControl = FakeDisk.new()

test "a report from another program appears, and the selection stays on its truck" {
  var desk = Desk.open(sample_route(), split, 6)
  desk.press(down)
  io.append_lines("log", log_text(["6 Bravo 21 km"]))
  desk.wait(tick)
  expect desk.shows("1 Bravo 1 21.0 km")
  expect ui.highlighted_text(desk.frame()).contains("21.0 km")
}

test "a typed report is saved and shown" {
  var desk = Desk.open(sample_route(), split, 6)
  desk.press(down + each("r17.5\r", "\r17.5\r", "17.5\r"))
  expect last_logged() == "2027-03-01T08:06:00Z Bravo 17.5 km"
  expect desk.shows("2 Bravo 1 17.5 km 2.5 km") and desk.app.dialog is none
}

test "a report that begins with its decimal point keeps it" {
  var desk = Desk.open(sample_route(), [], 0)
  desk.press(".5\r")
  expect last_logged() == "2027-03-01T08:00:00Z Alpha 0.5 km"
}

type NumberKeys = List<u8> where it.size <= 4

fn logged_after(keys: Str) -> Text {
  var desk = Desk.open(sample_route(), [], 0)
  desk.press(keys)
  last_logged()
}

test "a number means the same, or is refused, whether or not r comes first" (choices: NumberKeys) {
  keys = "0159.,-+"
  number = choices.map(choice => "{Char(keys[choice % keys.size])}").join("")
  expect logged_after("{number}\r") == logged_after("r{number}\r")
}

test "a report goes to the truck that was asked about, though the order has changed" {
  var desk = Desk.open(sample_route(), split, 6)
  desk.press("r2")
  io.append_lines("log", log_text(["6 Bravo 25 km"]))
  desk.wait(1s)
  expect desk.app.row_names()[0] == "Bravo"
  desk.press("1\r")
  expect last_logged() == "2027-03-01T08:06:01Z Alpha 21 km"
}

test "a report that's refused can be corrected, or dropped" {
  var desk = Desk.open(sample_route(), [], 0)
  desk.press("125\r")
  expect desk.shows("That's beyond the end of the route.") and last_logged() == ""
  desk.press("\x7f.5\rr99" + escape)
  expect last_logged() == "2027-03-01T08:00:00Z Alpha 12.5 km" and desk.app.dialog is none
}

test "a report that can't be saved isn't shown, and can be tried again" {
  var desk = Desk.open(sample_route(), [], 0)
  Fs.free_bytes = 0
  desk.press("5\r")
  expect desk.shows("Not saved") and desk.app.situation.column.placed.is_empty()
  Fs.free_bytes = 1_000_000
  desk.press("\r")
  expect desk.shows("1 Alpha 1 5.0 km")
}

test "a report isn't accepted if the log is the null device" {
  var desk = Desk.open(sample_route(), [], 0)
  desk.app = App.new(Logbook.open("/dev/null", sample_route()), Zone.new_utc(), minute(0))
  desk.press("5\r")
  expect desk.shows("Not saved") and desk.app.dialog is not none
}

test "a report that follows a torn line is kept, and the torn one isn't" {
  var desk = Desk.open(sample_route(), [], 0)
  io.save("log", "2027-03-01T08:00:00Z Bravo 12")
  desk.press("5\r")
  expect desk.shows("1 Alpha 1 5.0 km") and desk.shows("? Bravo silent")
}

test "a mistyped report is withdrawn, even if a newer one arrives meanwhile" {
  var desk = Desk.open(sample_route(), ["0 Alpha 4 km", "5 Alpha 65 km"], 6)
  desk.press("w")
  expect desk.shows("65 km at 08:05:00")
  io.append_lines("log", log_text(["6 Alpha 7 km"]))
  desk.wait(tick)
  desk.press("y")
  expect last_logged() == "2027-03-01T08:05:00Z Alpha withdrawn"
  expect desk.shows("1 Alpha 1 7.0 km » 30 km/h")
}

test "a report isn't withdrawn if it was corrected while the question was open" {
  var desk = Desk.open(sample_route(), ["0 Alpha 4 km", "5 Alpha 65 km"], 6)
  desk.press("w")
  io.append_lines("log", log_text(["5 Alpha 6.5 km"]))
  desk.press("y")
  expect last_logged() == "2027-03-01T08:05:00.000Z Alpha 6.5 km"
  expect desk.shows("That report has already been replaced or withdrawn.")
}

test "a truck whose only report is withdrawn stays in the head count" {
  var desk = Desk.open(sample_route(), ["0 Alpha 4 km"], 0)
  desk.press("wyw")
  expect desk.shows("3 trucks, 3 never heard.") and desk.app.dialog is none
}

test "a typed time can be up to twelve hours back, on the day before" {
  var desk = Desk.open(camp_route(), [], 0)
  desk.press_in_vain("1 19:59\r")
  expect desk.shows("That time isn't in the past 12 hours.")
  desk.press(escape + "1 20:01\r")
  expect last_logged() == "2027-02-28T20:01:00Z Alpha 1 km"
}
