// What the screen does when the log can't be read, or has lost entries.
import file_details
import io
import system { FakeDisk }
import ./alerts
import ./desk { Desk, escape, tick }
import ./samples { camp_route, held_at_well, log_text, minute, sample_route, split, usual_reports }

with Fs, Disk, FileInfo, FileControl = FakeDisk.new()

test "the convoy stays on the screen, and nothing is saved, while the log can't be read" {
  var desk = Desk.open(sample_route(), split, 6)
  io.rename("log", "moved")
  desk.wait(tick)
  expect desk.shows("! New reports can't be read") and desk.shows("1 Alpha 1 20.0 km")
  desk.press("21\r")
  expect desk.shows("Not saved") and not io.exists("log")
  desk.press(escape)
  io.rename("moved", "log")
  desk.wait(tick)
  expect not desk.shows("!")
}

test "a log that turns into a pipe is one that can't be read" {
  var desk = Desk.open(sample_route(), split, 6)
  io.rename("log", "moved")
  file_details.make_pipe("log", 0o600)
  desk.wait(2s)
  expect desk.shows("! New reports can't be read") and desk.shows("LIVE Mon 08:06:02")
  expect desk.shows("SPLIT INTO 2 GROUPS 3 trucks.")
  desk.press("21\r")
  expect desk.shows("Not saved")
  io.rename("moved", "log")
  desk.press("\r")
  expect desk.shows("1 Alpha 1 21.0 km") and not desk.shows("!")
}

test "a rotated log has an alert until its entries are back, or the display is restarted" {
  lines = usual_reports + ["-10 Charlie added"] + held_at_well
  var desk = Desk.open(camp_route(), lines, 0)
  io.rename("log", "log.1")
  io.save("log", "2027-03-01T08:00:02Z Alpha 17 km\n2027-03-01T08:00:02Z Bravo 15 km\n")
  desk.wait(2s)
  expect desk.shows("TOGETHER 2 trucks.") and desk.app.situation.hold is none
  alert = "6 entries have gone from the log. The hold at Well is lost. 1 truck has left the head count: Charlie."
  expect alerts.all(desk.app) == [alert]
  expect desk.shows("! 6 entries have gone") and desk.shows("Charlie.")

  desk.wait(1h)
  expect alerts.all(desk.app)[0] == alert and alerts.all(desk.app).size > 1
  var restarted = desk.another()
  expect not restarted.shows("gone")

  io.append_lines("log", log_text(lines.reversed()))
  desk.wait(tick)
  expect desk.shows("3 trucks") and desk.shows("Holding at Well") and not desk.shows("gone")
}

test "a hold that the gateway writes over has an alert, and a deleted comment or bad line has none" {
  io.save("log", "# Monday\nnonsense\n{log_text(usual_reports)}")
  var desk = Desk.start(camp_route(), minute(0))
  io.save("log", log_text(usual_reports))
  desk.wait(tick)
  expect alerts.all(desk.app).is_empty()

  desk.press("hy")
  expect desk.shows("Holding at Well")
  io.open_to_write("log")
    .write_at(log_text(usual_reports).size, "2027-03-01T08:00:01Z Bravo 13.6 km\n")
  desk.wait(tick)
  expect desk.app.situation.hold is none and desk.shows("13.6 km")
  expect desk.shows("! 1 entry has gone from the log. The hold at Well is lost.")
}

test "every lost truck is named, unless they'd crowd out the table and the other alerts" {
  count = each(50, 1000)
  added = List.filled_by(count, number => "0 T{number} added")
  var desk = Desk.open(camp_route(), usual_reports + added, 0)
  io.save("log", log_text(usual_reports) + "nonsense\n")
  desk.wait(tick)
  expect desk.shows("{count.with_commas()} trucks have left the head") and desk.shows("T2, T3,")
  expect desk.shows("T{count - 1}.") == (count == 50)
  expect desk.shows("2 Bravo 2") and desk.shows("! Skipped log line 5") and desk.shows("q quit")
}

test "an unreadable log's alert comes before the one for lost entries" {
  var desk = Desk.open(camp_route(), usual_reports, 0)
  io.save("log", "")
  desk.wait(tick)
  io.remove("log")
  desk.wait(tick)
  expect alerts.all(desk.app).map(alert => Text(alert[..11])) == ["New reports", "4 entries h"]
}

test "a lost truck or hold is no longer named once it's put back by hand" {
  lost: List<Text> = ["-10 Charlie added", "-2 slow from 12 km to 18 km at 12 km/h"]
  var desk = Desk.open(camp_route(), usual_reports + lost + held_at_well, 0)
  expect desk.shows("≈")
  io.save("log", log_text(usual_reports))
  desk.wait(tick)
  expect not desk.shows("≈")
  expect alerts.all(desk.app) == [
    "3 entries have gone from the log. The hold at Well is lost. 1 truck has left the head count: Charlie.",
  ]

  desk.press("aCharlie\r")
  expect alerts.all(desk.app) == ["3 entries have gone from the log. The hold at Well is lost."]
  desk.press("hy")
  expect alerts.all(desk.app) == ["3 entries have gone from the log."]
}

test "a paused replay follows a loss from the log, and has its alert" {
  var desk = Desk.open(camp_route(), usual_reports + ["-10 Charlie added"], 0)
  desk.replay()
  desk.press(" ")
  expect desk.shows("REPLAY PAUSED") and desk.shows("3 trucks")
  io.save("log", log_text(usual_reports))
  desk.wait(tick)
  expect desk.shows("2 trucks")
  expect alerts.all(desk.app)
    == ["1 entry has gone from the log. 1 truck has left the head count: Charlie."]
}
