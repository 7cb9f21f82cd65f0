// The alerts about what the log says.
import io
import system { FakeDisk }
import ./alerts
import ./desk { Desk, tick }
import ./samples { camp_route, log_text, minute, sample_route, split, usual_reports }

with Fs, Disk, FileInfo, FileControl = FakeDisk.new()

fn alerts_after(lines: [Text], at: Int) -> List<Text> {
  alerts.all(Desk.open(sample_route(), lines, at).app)
}

test "an ordinary split has no alerts" { expect alerts_after(split, 6).is_empty() }

test "each reason for doubt has its alert" {
  expect alerts_after(["0 hold at 30 km", "1 Alpha 31 km"], 1)
    == ["The hold at Farm is void: Alpha has passed it."]
  expect alerts_after(["0 hold at 20 km"], 1)
    == ["The hold at Ford is void: it only has room for 2."]
  expect alerts_after(["0 Alpha 3 km", "20 Bravo 2 km"], 20)
    == ["Alpha is shown leading, but hasn't been heard since km 3.0."]
  expect alerts_after(["0 Alpha 3 km", "6 Alpha 63 km"], 6)
    == ["Alpha's reports mean 600 km/h. Is one of them wrong?"]
  expect alerts_after(["180 Alpha 3 km"], 0)
    == ["Entries dated up to 3 h 00 min from now don't count yet. Is a clock wrong?"]
  expect alerts_after(["0 Alpha", "0 Alpha 3 km", "0 Bravo 3"], 0)
    == ["Skipped log line 3, and 1 before it: expected TIME TRUCK N km."]
}

test "slow road in the log that's wrong or cut short is skipped, with an alert" {
  expect alerts_after(["0 slow from 12 km to 101 km at 12 km/h"], 0)
    == ["Skipped log line 1: a stretch has to end on the route."]
  expect alerts_after(["0 slow from 12 km to 18 km at 31 km/h"], 0)
    == ["Skipped log line 1: a stretch's speed can't be over the route's."]
  expect alerts_after(["0 slow from 18 km to 12 km at 12 km/h"], 0)
    == ["Skipped log line 1: a stretch has to start before it ends."]
  expect alerts_after([each("0 slow from 12 km", "0 slow from 12 km to 18 km at 12 km")], 0)
    == ["Skipped log line 1: expected TIME slow from N km to N km at N km/h."]
}

test "a last line that's cut short has an alert" {
  var desk = Desk.open(sample_route(), [], 0)
  io.save("log", "2027-03-01T08:00:00Z Bravo 12")
  desk.wait(tick)
  expect alerts.all(desk.app) == ["The log's last line is unfinished or wrong."]
}

test "a wild report is warned of after a halt or at a hold, where it gives no pace" {
  expect alerts_after(["0 Alpha 3 km", "4 Alpha 3 km", "10 Alpha 63 km"], 10)
    == ["Alpha's reports mean 600 km/h. Is one of them wrong?"]
  expect alerts_after(["0 hold at 30 km", "0 Alpha 2 km", "3 Alpha 30 km"], 3)
    == ["Alpha's reports mean 560 km/h. Is one of them wrong?"]
}

test "a wild report is warned of if it's backwards, or soon after another" {
  expect alerts_after(["0 Alpha 40 km", "4 Alpha 4.2 km"], 4)
    == ["Alpha's reports mean 537 km/h. Is one of them wrong?"]
  expect alerts_after(["0 Alpha 4 km", "2 Alpha 50 km"], 2)
    == ["Alpha's reports mean 1380 km/h. Is one of them wrong?"]
  expect alerts_after(["0 Alpha 4 km", "60 Alpha 5 km", "61 Alpha 55 km"], 61)
    == ["Alpha's reports mean 3000 km/h. Is one of them wrong?"]
}

test "a call sign outside the head count is pointed out while it's heard" {
  lines: List<Text> = ["0 Alfa 3 km", "0 Bravo 1 km", "1 Bravo removed", "2 Bravo 2 km"]
  expect alerts_after(lines[..3], 1) == ["Heard, but not in the head count: Alfa."]
  expect alerts_after(lines, 2) == ["Heard, but not in the head count: Bravo, Alfa."]
  expect alerts_after(lines, 13).is_empty()
}

test "a misspelled removal isn't shown as one, and is pointed out until it's stale" {
  var desk = Desk.open(sample_route(), ["0 Brav removed"], 10)
  expect desk.shows("3 trucks, 3 never heard.")
  expect desk.shows("! Never in the head count, so not removed: Brav.")
  desk.wait(1s)
  expect desk.shows("3 trucks, 3 never heard.") and not desk.shows("Brav.")

  desk = Desk.open(sample_route(), ["0 Bravo removed"], 10)
  expect desk.shows("2 trucks (Bravo removed)") and alerts.all(desk.app).is_empty()
}

test "a misspelled removal's alert ends once that call sign is added" {
  lines: List<Text> = ["0 Delta removed", "2 delta added", "4 Delta removed"]
  expect alerts_after(lines[..1], 1) == ["Never in the head count, so not removed: Delta."]
  expect alerts_after(lines[..2], 2).is_empty() and alerts_after(lines, 4).is_empty()
  var desk = Desk.open(sample_route(), lines, 4)
  expect desk.shows("3 trucks (Delta removed)")
}

test "the alerts are shown in order, with the most serious first" {
  lines: List<Text> = [
    "-30 hold at 20 km", "-25 Alpha 6 km", "-20 Alpha 21 km", "0 Bravo 13 km",
    "-1 Brav removed", "-1 Alfa 22 km", "30 Bravo 20 km", "0 Bravo two km",
  ]

  io.save("log", log_text(lines) + "2027-")
  var desk = Desk.start(camp_route(), minute(0), (80, 40))
  screen = desk.frame().text()
  expect screen.lines().filter_map(line => line.trim().strip_prefix("! ")) == [
    "The hold at Well is void: Alpha has passed it.",
    "Alpha is shown leading, but hasn't been heard since km 21.0.",
    "Alpha's reports mean 180 km/h. Is one of them wrong?",
    "Never in the head count, so not removed: Brav.",
    "Heard, but not in the head count: Alfa.",
    "Entries dated up to 30 min from now don't count yet. Is a clock wrong?",
    "Skipped log line 8: its distance isn't a number of kilometres.",
    "The log's last line is unfinished or wrong.",
  ]
}

test "a report that's dated ahead waits for its time, and only has an alert if that's far off" {
  io.save("log", log_text(usual_reports) + "2027-03-01T08:00:30Z Bravo 14 km\n")
  var desk = Desk.start(camp_route(), minute(0))
  expect alerts.all(desk.app).is_empty() and desk.shows("6 km/h 13.5 km 0 s")
  desk.wait(30s)
  expect desk.shows("km/h 14.0 km 0 s")

  desk = Desk.open(camp_route(), usual_reports + ["2 Bravo 14 km"], 0)
  expect alerts.all(desk.app)
    == ["Entries dated up to 2 min from now don't count yet. Is a clock wrong?"]
}
