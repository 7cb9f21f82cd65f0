// Calling a hold and lifting it, on the screen.
import io
import system { FakeDisk }
import ./desk { Desk, down, last_logged }
import ./route
import ./samples { camp_route, log_text, minute, sample_route, split }

with Fs, Disk, FileInfo, FileControl = FakeDisk.new()

test "a hold is called, counts down as the trucks come in, and is lifted" {
  var desk = Desk.open(sample_route(), split, 6)
  desk.press("hy")
  expect last_logged() == "2027-03-01T08:06:00Z hold at 30 km"
  expect desk.shows("Holding at Farm")
    and desk.shows("Alpha gets there in ~15 min, and waits ~48 min")

  io.append_lines("log", log_text(["36 Alpha 30.1 km", "36 Bravo 29.9 km", "36 Charlie 19 km"]))
  desk.wait(30m)
  expect desk.shows("2 of 3 reported there. It's ~33 min more for Charlie, until ~09:09.")

  // Charlie is estimated to be there, but only its report says so.
  desk.wait(40m)
  expect desk.shows("2 of 3 reported there. Waiting to hear from the rest.")
  expect desk.shows("2 Charlie silent ~30.0 km") and desk.shows("3 Bravo silent ~29.9 km stopped")
  desk.press(down + "30\r")
  expect desk.shows("Every truck has reported there.")

  desk.press("hy")
  expect last_logged() == "2027-03-01T09:16:00Z hold lifted" and desk.app.situation.hold is none
}

test "a leader that's parked just short of a stop can still be held there" {
  var desk = Desk.open(sample_route(), ["0 Alpha 29.999 km", "5 Alpha 29.999 km"], 6)
  desk.press("hy")
  expect desk.shows("Holding at Farm")
  desk = Desk.open(sample_route(), ["0 Alpha 30 km", "5 Alpha 30 km"], 6)
  expect desk.shows("regroup at Bridge")
}

test "a hold isn't called at a stop that the leader reached while the question was open" {
  var desk = Desk.open(sample_route(), ["0 Alpha 29 km"], 0)
  desk.press("h")
  desk.wait(3m)
  desk.press("y")
  expect desk.shows("Farm is no longer the place to regroup.")
    and not last_logged().contains("hold")
}

test "a hold that was called while the question about another was open isn't lifted" {
  var desk = Desk.open(sample_route(), ["0 Alpha 10 km", "0 hold at 30 km"], 1)
  desk.press("h")
  io.append_lines("log", log_text(["1 hold lifted", "1 hold at 60 km"]))
  desk.press("y")
  expect last_logged() == "2027-03-01T08:01:00.000Z hold at 60 km"
  expect desk.shows("The hold at Farm has already been lifted or replaced.")
}

test "a truck that's parked at a hold is shown stopped until it reports from beyond it" {
  var desk = Desk.open(sample_route(), ["0 hold at 30 km", "0 Alpha 29.6 km", "4 Alpha 29.9 km"], 6)
  desk.press("h")
  desk.press("y")
  desk.wait(4m)
  expect desk.shows("1 Alpha 1 ~29.9 km » stopped 29.9 km 6 min")
  desk.press("30.5\r")
  expect desk.shows("1 Alpha 1 30.5 km (30 km/h) 30.5 km 0 s")
}

test "with nowhere to hold the front, h asks nothing and y adds nothing" {
  lines: List<Text> = each([], ["0 Alpha 64 km"])
  var desk = Desk.open(camp_route(), lines, 0)
  desk.press("h")
  expect desk.app.dialog is none
  desk.press_in_vain("y")
}

const small_route: [u8] = embed "../examples/small.route"

test "the first journey in README.md goes as it says" {
  var desk = Desk.start(route.parse(small_route.utf8_lossy()), minute(0))
  desk.press("12\r")
  desk.wait(1s)
  expect desk.shows("1 Alpha 1 ~12.0 km")
  desk.press(down + "7\r")
  expect desk.shows("SPLIT INTO 2 GROUPS") and desk.shows("Regroup at Spring")
  expect desk.shows("waits ~11 min for Bravo")
  desk.press("hy")
  expect desk.shows("Holding at Spring")
  desk.wait(1m)
  desk.press("hy")
  expect desk.shows("Regroup at Spring") and io.read_text("log").lines().size == 4
}
