// Watching a journey again, on the screen.
import io
import system { FakeDisk }
import ./desk { Desk, left, right, tick }
import ./samples { climb_route, held_at_well, log_text, sample_route, split, usual_reports }

with Fs, Disk, FileInfo, FileControl = FakeDisk.new()

test "a replay shows only what was known at its moment" {
  var desk = Desk.open(sample_route(), split, 9999)
  desk.replay()
  expect desk.shows("REPLAY Mon 08:00:00")
    and desk.shows("1 Alpha 1 16.0 km")
    and not desk.shows("!")
  desk.wait(tick)
  desk.wait(tick)
  expect desk.shows("REPLAY Mon 08:01:00") and desk.shows("1 Alpha 1 ~16.5 km (30 km/h) 16.0 km")
}

test "a replay can be paused, and stepped as far as either end" {
  var desk = Desk.open(sample_route(), split, 9999)
  desk.replay()
  desk.press(" " + right)
  desk.wait(tick)
  expect desk.shows("REPLAY PAUSED Mon 08:05:00")
  desk.press(right)
  expect desk.shows("REPLAY ENDED Mon 08:06:00")
  desk.press(left + left)
  expect desk.shows("REPLAY PAUSED Mon 08:00:00")
}

test "a replay never adds to the log" {
  var desk = Desk.open(sample_route(), split, 9999)
  desk.replay()
  desk.press("5\rxywyhyaDelta\rs12 18 12\r")
  expect io.read_text("log") == log_text(split) and not desk.shows("slow")
}

test "a replay has no m" {
  var desk = Desk.open(climb_route(), usual_reports + held_at_well, 0)
  desk.replay()
  desk.press(right)
  desk.press_in_vain("my")
  expect desk.shows("Holding at Well") and desk.app.dialog is none and not desk.shows("move")
}
