// Saying where the road is slow, on the screen.
import io
import system { FakeDisk }
import ./desk { Desk, last_logged, tick }
import ./samples { sample_route }

with Fs, Disk, FileInfo, FileControl = FakeDisk.new()

test "slow road that's heard of on the way counts from then, and for the driving before it" {
  var desk = Desk.open(
    sample_route(),
    ["-5 Alpha 7.5 km", "0 Alpha 10 km", "-5 Bravo 6.5 km", "0 Bravo 9 km", "0 Charlie removed"],
    8,
  )
  expect desk.shows("1 Alpha 1 ~14.0 km")
  desk.wait(1m)
  desk.press("s")
  expect desk.shows("No road is slow now.")
  desk.press("12 18 12\r")
  expect last_logged() == "2027-03-01T08:09:00Z slow from 12 km to 18 km at 12 km/h"
  expect desk.shows("1 Alpha 1 ~13.0 km") and desk.shows("≈")

  desk.wait(1m)
  desk.press("s12 15 30\r")
  expect desk.shows("1 Alpha 1 ~15.0 km") and desk.shows("Alpha gets there in ~19 min")
  desk.press("s")
  expect desk.shows("km 15 to 18, at 12 km/h")
  expect not desk.shows("km 12 to") and not desk.shows("more")

  restarted = desk.another().app
  expect restarted.situation == desk.app.situation

  desk.replay()
  for _ in 0..26 { desk.wait(tick) }
  expect desk.shows("REPLAY Mon 08:08:00")
    and desk.shows("1 Alpha 1 ~14.0 km")
    and not desk.shows("≈")
}

const wrong_stretches: [(Str, Str); 9] = [
  ("18 12 12", "a stretch has to start before it ends."),
  ("12 12 12", "a stretch has to start before it ends."),
  ("12 101 12", "a stretch has to end on the route."),
  ("12 18 31", "a stretch's speed can't be over"),
  ("12 18 0.5", "a stretch's speed has to be at least"),
  ("12 18 slow", "a stretch takes numbers"),
  ("12 18", "Type three numbers"),
  ("12 18 12 09:41", "Type three numbers"),
  ("", "Type three numbers"),
]

test "a wrong stretch is refused with a reason, and adds nothing to the log" {
  (typed, reason) = each(wrong_stretches)
  var desk = Desk.open(sample_route(), [], 0)
  desk.press("s{typed}\r")
  expect desk.shows(reason)
    and desk.app.dialog == some(:question(:slow))
    and io.read_text("log") == ""
}

fn potholes(count: Int) -> List<Text> {
  List.filled_by(count, km => "0 slow from {km} km to {km}.125 km at 7.5 km/h").reversed()
}

test "the question lists slow road in order, and counts what doesn't fit" {
  (count, rows) = (each(1, 13, 14, 90), each(16, 24, 40))
  var desk = Desk.open(sample_route(), potholes(count), 0, (80, rows))
  desk.press("s" + each("", "1 2 x\r"))
  screen = desk.frame().text()
  listed = screen.lines().filter(line => line.contains("at 7.5 km/h"))
  for km, line in listed { expect line.contains("km {km} to {km}.125, at 7.5 km/h") }

  expect listed.size == if count <= rows - 11 { count } else { rows - 12 }
  expect desk.shows("and {count - listed.size} more") == (listed.size < count)
  expect desk.shows("Say where the road is slow") and desk.shows("Enter saves it")
}
