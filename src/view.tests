// The screen as a whole. Each of the files view_*.tests has one thing that's done or shown on it.
import system { FakeDisk }
import ./desk { Desk, escape }
import ./samples { camp_route, sample_route, split, usual_reports }

with Fs, Disk, FileInfo, FileControl = FakeDisk.new()

test "the screen has the order, the groups, the pace and the advice" {
  var desk = Desk.open(sample_route(), split, 6)
  expect desk.shows("Port to Town ~ ○ estimate LIVE Mon 08:06:00")
  expect desk.shows("SPLIT INTO 2 GROUPS 3 trucks. Radios reach 4 km.")
  expect desk.shows("The column is ~11.0 km long. Charlie sets the pace, at 20 km/h.")
  expect desk.shows("Regroup at Farm, km 30.0, with room for 3.")
  expect desk.shows("Alpha gets there in ~15 min, and waits ~48 min for Charlie, until ~09:09.")
  expect desk.shows("1 Alpha 1 20.0 km 40 km/h 20.0 km 0 s")
  expect desk.shows("2 Bravo 1 ~17.0 km ~3.0 km 30 km/h 16.0 km 2 min")
  expect desk.shows("3 Charlie 2 9.0 km ✕ ~8.0 km » 20 km/h 9.0 km 0 s")
}

test "the headline only says together if every truck is heard" {
  close: List<Text> = ["0 Alpha 3 km", "0 Bravo 2 km"]
  var desk = Desk.open(sample_route(), close + ["0 Charlie 1 km"], 0)
  expect desk.shows("TOGETHER 3 trucks.")
  desk = Desk.open(sample_route(), close + ["-11 Charlie 1 km"], 0)
  expect desk.shows("NOT ALL HEARD 3 trucks, 1 silent.")
}

test "each truck that's out of everyone's range is a group of its own" {
  var desk = Desk.open(sample_route(), ["0 Alpha 15 km", "0 Bravo 10 km", "0 Charlie 5 km"], 0)
  expect desk.shows("SPLIT INTO 3 GROUPS") and desk.shows("3 Charlie 3 5.0 km ✕ 5.0 km")
}

test "a gap of exactly the range is shown as a link, and a metre more isn't" {
  var desk = Desk.open(sample_route(), ["0 Alpha 8.001 km", "0 Bravo 4 km", "0 Charlie 0 km"], 0)
  expect desk.shows("2 Bravo 2 4.0 km ✕ 4.1 km") and desk.shows("3 Charlie 2 0.0 km 4.0 km")
  expect desk.shows("━●·") and desk.shows("·●▶")
}

test "a gap's mark goes by the heard trucks at its ends, and not by a silent one between them" {
  lines: List<Text> = ["0 Bravo 4 km", "5 Bravo 4 km", "20 Alpha 5 km", "20 Charlie 2 km"]
  var desk = Desk.open(sample_route(), lines, 20)
  expect desk.shows("2 Bravo silent ~4.0 km") and desk.shows("3 Charlie 1 2.0 km 3.0 km")
}

test "silent trucks keep their rows" {
  var desk = Desk.open(sample_route(), ["0 Bravo 2 km"], 0)
  desk.wait(2h)
  expect desk.shows("NO CONTACT 3 trucks, 1 silent, 2 never heard.")
  expect desk.shows("1 Bravo silent ~62.0 km (30 km/h) 2.0 km 2 h 00 min")
  expect desk.shows("? Alpha silent ? never") and desk.shows("? Charlie silent ? never")
}

test "the legend opens and closes, and all the keys are listed" {
  var desk = Desk.open(sample_route(), split + ["6 hold at 30 km"], 6)
  expect desk.shows("r report w withdraw h lift m move s slow a add x remove ? legend q quit")
  desk.press("?")
  expect desk.shows("○ ~ an estimate, from the last report and the pace")
  expect desk.shows("≈ slow road, where the planned speed is lower")
    and desk.shows("Esc closes this.")
  desk.press(each(escape, "?"))
  expect not desk.shows("What the marks mean")
}

test "a screen of any size can be drawn" (columns: u8, rows: u8) {
  var desk = Desk.open(sample_route(), split, 6, (Int(columns), Int(rows)))
  desk.wait(tick)
}

type Choices = List<u8> where it.size <= 40

test "whatever is pressed, a restart shows the same, and only y removes a truck" (
  choices: Choices,
) {
  var desk = Desk.open(sample_route(), split, 6)
  for choice in choices {
    before = desk.app.row_names()
    was_asking = desk.app.dialog is some(:question(:remove(_)))
    events = desk.session.active_events()
    event = events[choice % events.size]
    desk.session.send_event(event)
    desk.wait(1m)
    if not (was_asking and event is :key(:char('y'), _)) {
      expect before.all(name => desk.app.row_names().has(name))
    }
  }

  restarted = desk.another().app
  expect restarted.situation == desk.app.situation and restarted.logbook.contents.skipped.is_empty()
}

test "the pictures need 21 rows, and a shorter screen keeps the advice and the table" {
  rows = each(20, 21)
  var desk = Desk.open(camp_route(), usual_reports, 0, (80, rows))
  expect desk.shows("┤ 64 km") == (rows == 21) and desk.shows("▶") == (rows == 21)
  expect desk.shows("Regroup at Well") and desk.shows("waits ~50 min for Bravo")
  expect desk.shows("1 Alpha 1 17.0 km") and desk.shows("2 Bravo 2 13.5 km")
}

// Alpha is parked at km 10, and Bravo at that distance.
fn parked_with_bravo_at(km: Str) -> Desk {
  lines: List<Text> = ["-5 Alpha 10 km", "-1 Alpha 10 km", "-5 Bravo {km} km", "-1 Bravo {km} km"]
  Desk.open(camp_route(), lines, 0)
}

// The styles of the runs that have that stroke in the close-up.
fn stroke_styles(edit desk: Desk, stroke: Str) -> List<Style> {
  runs = desk.frame().runs().first_where(row => row.any(run => run.text.contains("▶")))
    else panic("the close-up is drawn")
  runs.filter(run => run.text.contains(stroke)).map(run => run.style)
}

test "a link is yellow from over three quarters of the range, and a red gap from over all of it" {
  var desk = parked_with_bravo_at("7.75")
  expect stroke_styles(edit desk, "━") == [Style {}] and desk.shows("TOGETHER")

  desk = parked_with_bravo_at(each("7.749", "7"))
  expect stroke_styles(edit desk, "━") == [Style { color: :yellow }] and desk.shows("TOGETHER")

  desk = parked_with_bravo_at("6.999")
  expect stroke_styles(edit desk, "·") == [Style { color: :red, bold: true }]
  expect stroke_styles(edit desk, "━").is_empty() and desk.shows("SPLIT INTO 2 GROUPS")
}
