// The screen as a whole. Each of the files view_*.tests has one thing that's done or shown on it.
import file_details
import io
import system { FakeDisk }
import ./desk { Desk, escape, last_logged, left, right }
import ./samples {
  camp_route, climb_route, held_at_well, log_text, minute, sample_route, split, usual_reports,
}

with Fs, Disk, FileInfo, FileControl = FakeDisk.new()

test "the screen has the order, the groups, the pace and the advice" {
  var desk = Desk.open(sample_route(), split, 6)
  expect desk.shows("Port to Town ~ ○ estimate LIVE Mon 08:06:00")
  expect desk.shows("SPLIT INTO 2 GROUPS 3 trucks. Radios reach 4 km.")
  expect desk.shows("The column is ~11.0 km long. Charlie sets the pace, at 20 km/h.")
  expect desk.shows("Regroup at Farm, km 30.0, with room for 3.")
  expect desk.shows("Alpha gets there in ~15 min, and waits ~48 min for Charlie, until ~09:09.")
  expect desk.shows("1 Alpha 1 20.0 km 40 km/h 20.0 km 0 s")
  expect desk.shows("2 Bravo 1 ~17.0 km ~3.0 km 30 km/h 16.0 km 2 min")
  expect desk.shows("3 Charlie 2 9.0 km ✕ ~8.0 km » 20 km/h 9.0 km 0 s")
}

test "the headline only says together if every truck is heard" {
  close: List<Text> = ["0 Alpha 3 km", "0 Bravo 2 km"]
  var desk = Desk.open(sample_route(), close + ["0 Charlie 1 km"], 0)
  expect desk.shows("TOGETHER 3 trucks.")
  desk = Desk.open(sample_route(), close + ["-11 Charlie 1 km"], 0)
  expect desk.shows("NOT ALL HEARD 3 trucks, 1 silent.")
}

test "each truck that's out of everyone's range is a group of its own" {
  var desk = Desk.open(sample_route(), ["0 Alpha 15 km", "0 Bravo 10 km", "0 Charlie 5 km"], 0)
  expect desk.shows("SPLIT INTO 3 GROUPS") and desk.shows("3 Charlie 3 5.0 km ✕ 5.0 km")
}

test "a gap of exactly the range is shown as a link, and a metre more isn't" {
  var desk = Desk.open(sample_route(), ["0 Alpha 8.001 km", "0 Bravo 4 km", "0 Charlie 0 km"], 0)
  expect desk.shows("2 Bravo 2 4.0 km ✕ 4.1 km") and desk.shows("3 Charlie 2 0.0 km 4.0 km")
  expect desk.shows("━●·") and desk.shows("·●▶")
}

test "a gap's mark goes by the heard trucks at its ends, and not by a silent one between them" {
  lines: List<Text> = ["0 Bravo 4 km", "5 Bravo 4 km", "20 Alpha 5 km", "20 Charlie 2 km"]
  var desk = Desk.open(sample_route(), lines, 20)
  expect desk.shows("2 Bravo silent ~4.0 km") and desk.shows("3 Charlie 1 2.0 km 3.0 km")
}

test "silent trucks keep their rows" {
  var desk = Desk.open(sample_route(), ["0 Bravo 2 km"], 0)
  desk.wait(2h)
  expect desk.shows("NO CONTACT 3 trucks, 1 silent, 2 never heard.")
  expect desk.shows("1 Bravo silent ~62.0 km (30 km/h) 2.0 km 2 h 00 min")
  expect desk.shows("? Alpha silent ? never") and desk.shows("? Charlie silent ? never")
}

test "a replay has no m" {
  var desk = Desk.open(climb_route(), usual_reports + held_at_well, 0)
  desk.replay()
  desk.press(right)
  desk.press_in_vain("my")
  expect desk.shows("Holding at Well") and desk.app.dialog is none and not desk.shows("move")
}

fn alerts_after(lines: [Text], at: Int) -> List<Text> {
  alerts.all(Desk.open(sample_route(), lines, at).app)
}

test "an ordinary split has no alerts" { expect alerts_after(split, 6).is_empty() }

test "each reason for doubt has its alert" {
  expect alerts_after(["0 hold at 30 km", "1 Alpha 31 km"], 1)
    == ["The hold at Farm is void: Alpha has passed it."]
  expect alerts_after(["0 hold at 20 km"], 1)
    == ["The hold at Ford is void: it only has room for 2."]
  expect alerts_after(["0 Alpha 3 km", "20 Bravo 2 km"], 20)
    == ["Alpha is shown leading, but hasn't been heard since km 3.0."]
  expect alerts_after(["0 Alpha 3 km", "6 Alpha 63 km"], 6)
    == ["Alpha's reports mean 600 km/h. Is one of them wrong?"]
  expect alerts_after(["180 Alpha 3 km"], 0)
    == ["Entries dated up to 3 h 00 min from now don't count yet. Is a clock wrong?"]
  expect alerts_after(["0 Alpha", "0 Alpha 3 km", "0 Bravo 3"], 0)
    == ["Skipped log line 3, and 1 before it: expected TIME TRUCK N km."]
}

test "slow road in the log that's wrong or cut short is skipped, with an alert" {
  expect alerts_after(["0 slow from 12 km to 101 km at 12 km/h"], 0)
    == ["Skipped log line 1: a stretch has to end on the route."]
  expect alerts_after(["0 slow from 12 km to 18 km at 31 km/h"], 0)
    == ["Skipped log line 1: a stretch's speed can't be over the route's."]
  expect alerts_after(["0 slow from 18 km to 12 km at 12 km/h"], 0)
    == ["Skipped log line 1: a stretch has to start before it ends."]
  expect alerts_after([each("0 slow from 12 km", "0 slow from 12 km to 18 km at 12 km")], 0)
    == ["Skipped log line 1: expected TIME slow from N km to N km at N km/h."]
}

test "a last line that's cut short has an alert" {
  var desk = Desk.open(sample_route(), [], 0)
  io.save("log", "2027-03-01T08:00:00Z Bravo 12")
  desk.wait(tick)
  expect alerts.all(desk.app) == ["The log's last line is unfinished or wrong."]
}

test "a wild report is warned of after a halt or at a hold too, where it gives no pace" {
  expect alerts_after(["0 Alpha 3 km", "4 Alpha 3 km", "10 Alpha 63 km"], 10)
    == ["Alpha's reports mean 600 km/h. Is one of them wrong?"]
  expect alerts_after(["0 hold at 30 km", "0 Alpha 2 km", "3 Alpha 30 km"], 3)
    == ["Alpha's reports mean 560 km/h. Is one of them wrong?"]
}

test "a wild report is warned of if it's backwards, or soon after another" {
  expect alerts_after(["0 Alpha 40 km", "4 Alpha 4.2 km"], 4)
    == ["Alpha's reports mean 537 km/h. Is one of them wrong?"]
  expect alerts_after(["0 Alpha 4 km", "2 Alpha 50 km"], 2)
    == ["Alpha's reports mean 1380 km/h. Is one of them wrong?"]
  expect alerts_after(["0 Alpha 4 km", "60 Alpha 5 km", "61 Alpha 55 km"], 61)
    == ["Alpha's reports mean 3000 km/h. Is one of them wrong?"]
}

test "a call sign outside the head count is pointed out while it's heard" {
  lines: List<Text> = ["0 Alfa 3 km", "0 Bravo 1 km", "1 Bravo removed", "2 Bravo 2 km"]
  expect alerts_after(lines[..3], 1) == ["Heard, but not in the head count: Alfa."]
  expect alerts_after(lines, 2) == ["Heard, but not in the head count: Bravo, Alfa."]
  expect alerts_after(lines, 13).is_empty()
}

test "a misspelled removal isn't shown as one, and is pointed out until it's stale" {
  var desk = Desk.open(sample_route(), ["0 Brav removed"], 10)
  expect desk.shows("3 trucks, 3 never heard.")
  expect desk.shows("! Never in the head count, so not removed: Brav.")
  desk.wait(1s)
  expect desk.shows("3 trucks, 3 never heard.") and not desk.shows("Brav.")

  desk = Desk.open(sample_route(), ["0 Bravo removed"], 10)
  expect desk.shows("2 trucks (Bravo removed)") and alerts.all(desk.app).is_empty()
}

test "a misspelled removal's alert ends once that call sign is added" {
  lines: List<Text> = ["0 Delta removed", "2 delta added", "4 Delta removed"]
  expect alerts_after(lines[..1], 1) == ["Never in the head count, so not removed: Delta."]
  expect alerts_after(lines[..2], 2).is_empty() and alerts_after(lines, 4).is_empty()
  var desk = Desk.open(sample_route(), lines, 4)
  expect desk.shows("3 trucks (Delta removed)")
}

test "the convoy stays on the screen, and nothing is saved, while the log can't be read" {
  var desk = Desk.open(sample_route(), split, 6)
  io.rename("log", "moved")
  desk.wait(tick)
  expect desk.shows("! New reports can't be read") and desk.shows("1 Alpha 1 20.0 km")
  desk.press("21\r")
  expect desk.shows("Not saved") and not io.exists("log")
  desk.press(escape)
  io.rename("moved", "log")
  desk.wait(tick)
  expect not desk.shows("!")
}

test "a log that turns into a pipe is one that can't be read" {
  var desk = Desk.open(sample_route(), split, 6)
  io.rename("log", "moved")
  file_details.make_pipe("log", 0o600)
  desk.wait(2s)
  expect desk.shows("! New reports can't be read") and desk.shows("LIVE Mon 08:06:02")
  expect desk.shows("SPLIT INTO 2 GROUPS 3 trucks.")
  desk.press("21\r")
  expect desk.shows("Not saved")
  io.rename("moved", "log")
  desk.press("\r")
  expect desk.shows("1 Alpha 1 21.0 km") and not desk.shows("!")
}

test "a rotated log has an alert until its entries are back, or the display is restarted" {
  lines = usual_reports + ["-10 Charlie added"] + held_at_well
  var desk = Desk.open(camp_route(), lines, 0)
  io.rename("log", "log.1")
  io.save("log", "2027-03-01T08:00:02Z Alpha 17 km\n2027-03-01T08:00:02Z Bravo 15 km\n")
  desk.wait(2s)
  expect desk.shows("TOGETHER 2 trucks.") and desk.app.situation.hold is none
  alert = "6 entries have gone from the log. The hold at Well is lost. 1 truck has left the head count: Charlie."
  expect alerts.all(desk.app) == [alert]
  expect desk.shows("! 6 entries have gone") and desk.shows("Charlie.")

  desk.wait(1h)
  expect alerts.all(desk.app)[0] == alert and alerts.all(desk.app).size > 1
  var restarted = desk.another()
  expect not restarted.shows("gone")

  io.append_lines("log", log_text(lines.reversed()))
  desk.wait(tick)
  expect desk.shows("3 trucks") and desk.shows("Holding at Well") and not desk.shows("gone")
}

test "a hold that the gateway writes over has an alert, and a deleted comment or bad line has none" {
  io.save("log", "# Monday\nnonsense\n{log_text(usual_reports)}")
  var desk = Desk.start(camp_route(), minute(0))
  io.save("log", log_text(usual_reports))
  desk.wait(tick)
  expect alerts.all(desk.app).is_empty()

  desk.press("hy")
  expect desk.shows("Holding at Well")
  io.open_to_write("log")
    .write_at(log_text(usual_reports).size, "2027-03-01T08:00:01Z Bravo 13.6 km\n")
  desk.wait(tick)
  expect desk.app.situation.hold is none and desk.shows("13.6 km")
  expect desk.shows("! 1 entry has gone from the log. The hold at Well is lost.")
}

test "every lost truck is named, unless they'd crowd out the table and the other alerts" {
  count = each(50, 1000)
  added = List.filled_by(count, number => "0 T{number} added")
  var desk = Desk.open(camp_route(), usual_reports + added, 0)
  io.save("log", log_text(usual_reports) + "nonsense\n")
  desk.wait(tick)
  expect desk.shows("{count.with_commas()} trucks have left the head") and desk.shows("T2, T3,")
  expect desk.shows("T{count - 1}.") == (count == 50)
  expect desk.shows("2 Bravo 2") and desk.shows("! Skipped log line 5") and desk.shows("q quit")
}

test "an unreadable log's alert comes before the one for lost entries" {
  var desk = Desk.open(camp_route(), usual_reports, 0)
  io.save("log", "")
  desk.wait(tick)
  io.remove("log")
  desk.wait(tick)
  expect alerts.all(desk.app).map(alert => Text(alert[..11])) == ["New reports", "4 entries h"]
}

test "a replay shows only what was known at its moment" {
  var desk = Desk.open(sample_route(), split, 9999)
  desk.replay()
  expect desk.shows("REPLAY Mon 08:00:00")
    and desk.shows("1 Alpha 1 16.0 km")
    and not desk.shows("!")
  desk.wait(tick)
  desk.wait(tick)
  expect desk.shows("REPLAY Mon 08:01:00") and desk.shows("1 Alpha 1 ~16.5 km (30 km/h) 16.0 km")
}

test "a replay can be paused, and stepped as far as either end" {
  var desk = Desk.open(sample_route(), split, 9999)
  desk.replay()
  desk.press(" " + right)
  desk.wait(tick)
  expect desk.shows("REPLAY PAUSED Mon 08:05:00")
  desk.press(right)
  expect desk.shows("REPLAY ENDED Mon 08:06:00")
  desk.press(left + left)
  expect desk.shows("REPLAY PAUSED Mon 08:00:00")
}

test "a replay never adds to the log" {
  var desk = Desk.open(sample_route(), split, 9999)
  desk.replay()
  desk.press("5\rxywyhyaDelta\rs12 18 12\r")
  expect io.read_text("log") == log_text(split) and not desk.shows("slow")
}

test "slow road that's heard of on the way counts from then, and for the driving before it" {
  var desk = Desk.open(
    sample_route(),
    ["-5 Alpha 7.5 km", "0 Alpha 10 km", "-5 Bravo 6.5 km", "0 Bravo 9 km", "0 Charlie removed"],
    8,
  )
  expect desk.shows("1 Alpha 1 ~14.0 km")
  desk.wait(1m)
  desk.press("s")
  expect desk.shows("No road is slow now.")
  desk.press("12 18 12\r")
  expect last_logged() == "2027-03-01T08:09:00Z slow from 12 km to 18 km at 12 km/h"
  expect desk.shows("1 Alpha 1 ~13.0 km") and desk.shows("≈")

  desk.wait(1m)
  desk.press("s12 15 30\r")
  expect desk.shows("1 Alpha 1 ~15.0 km") and desk.shows("Alpha gets there in ~19 min")
  desk.press("s")
  expect desk.shows("km 15 to 18, at 12 km/h")
  expect not desk.shows("km 12 to") and not desk.shows("more")

  restarted = desk.another().app
  expect restarted.situation == desk.app.situation

  desk.replay()
  for _ in 0..26 { desk.wait(tick) }
  expect desk.shows("REPLAY Mon 08:08:00")
    and desk.shows("1 Alpha 1 ~14.0 km")
    and not desk.shows("≈")
}

const wrong_stretches: [(Str, Str); 9] = [
  ("18 12 12", "a stretch has to start before it ends."),
  ("12 12 12", "a stretch has to start before it ends."),
  ("12 101 12", "a stretch has to end on the route."),
  ("12 18 31", "a stretch's speed can't be over"),
  ("12 18 0.5", "a stretch's speed has to be at least"),
  ("12 18 slow", "a stretch takes numbers"),
  ("12 18", "Type three numbers"),
  ("12 18 12 09:41", "Type three numbers"),
  ("", "Type three numbers"),
]

test "a wrong stretch is refused with a reason, and adds nothing to the log" {
  (typed, reason) = each(wrong_stretches)
  var desk = Desk.open(sample_route(), [], 0)
  desk.press("s{typed}\r")
  expect desk.shows(reason) and desk.app.dialog == some(:slow) and io.read_text("log") == ""
}

fn potholes(count: Int) -> List<Text> {
  List.filled_by(count, km => "0 slow from {km} km to {km}.125 km at 7.5 km/h").reversed()
}

test "the question lists slow road in order, and counts what doesn't fit" {
  (count, rows) = (each(1, 13, 14, 90), each(16, 24, 40))
  var desk = Desk.open(sample_route(), potholes(count), 0, (80, rows))
  desk.press("s" + each("", "1 2 x\r"))
  screen = desk.frame().text()
  listed = screen.lines().filter(line => line.contains("at 7.5 km/h"))
  for km, line in listed { expect line.contains("km {km} to {km}.125, at 7.5 km/h") }

  expect listed.size == if count <= rows - 11 { count } else { rows - 12 }
  expect desk.shows("and {count - listed.size} more") == (listed.size < count)
  expect desk.shows("Say where the road is slow") and desk.shows("Enter saves it")
}

test "the legend opens and closes, and all the keys are listed" {
  var desk = Desk.open(sample_route(), split + ["6 hold at 30 km"], 6)
  expect desk.shows("r report w withdraw h lift m move s slow a add x remove ? legend q quit")
  desk.press("?")
  expect desk.shows("○ ~ an estimate, from the last report and the pace")
  expect desk.shows("≈ slow road, where the planned speed is lower")
    and desk.shows("Esc closes this.")
  desk.press(each(escape, "?"))
  expect not desk.shows("What the marks mean")
}

test "a screen of any size can be drawn" (columns: u8, rows: u8) {
  var desk = Desk.open(sample_route(), split, 6, (Int(columns), Int(rows)))
  desk.wait(tick)
}

type Choices = List<u8> where it.size <= 40

test "whatever is pressed, a restart shows the same, and only y removes a truck" (
  choices: Choices,
) {
  var desk = Desk.open(sample_route(), split, 6)
  for choice in choices {
    before = desk.app.row_names()
    was_asking = desk.app.dialog is some(:remove(_))
    events = desk.session.active_events()
    event = events[choice % events.size]
    desk.session.send_event(event)
    desk.wait(1m)
    if not (was_asking and event is :key(:char('y'), _)) {
      expect before.all(name => desk.app.row_names().has(name))
    }
  }

  restarted = desk.another().app
  expect restarted.situation == desk.app.situation and restarted.logbook.contents.skipped.is_empty()
}
