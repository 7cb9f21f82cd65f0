// Changes the log in any way under a running display, and reads its alerts.
import io
import system { FakeDisk }
import tasks
import zone { Zone }
import ./alerts
import ./app { App }
import ./entry
import ./logbook { Logbook }
import ./samples { log_text, minute, sample_route }
import ./scenes { Minute, Step }

with Fs, Disk, FileInfo, FileControl = FakeDisk.new()

fn start(text: Str, at: Int) -> App {
  io.save("log", text)
  App.new(Logbook.open("log", sample_route()), Zone.new_utc(), minute(at))
}

// It has to come first.
fn loss_alert(app: App) -> Text {
  alerts.all(app).first_items(1).filter(alert => alert.contains("gone from the log")).join("")
}

fn line_for(step: Step) -> Text { log_text([step.line()]) }

// A byte picks a line or a place, by its remainder.
type Change =
  | append(Step)
  | write_over(u8, Step)
  | delete(u8)
  | cut_at(u8)
  | repeat_in_other_words(u8)
  | reverse_lines
  | add_rubbish
  | rotate
  | restore(u8)
  | remove_a_truck
  | wait

type Changes = List<Change> where it.size <= 12
type Steps = List<Step> where it.size <= 10

fn changed(text: Str, change: Change, earlier: [Text]) -> Text {
  var lines = text.lines().map(line => "{line}\n")
  match change {
    :append(step) => return text + line_for(step)
    :write_over(row, step) if not lines.is_empty() => lines[row % lines.size] = line_for(step)
    :delete(row) if not lines.is_empty() => { _ = lines.remove(row % lines.size) }
    :cut_at(place) => return text.first_bytes(place % (text.size + 1))
    :repeat_in_other_words(row) if not lines.is_empty() =>
      lines.push(lines[row % lines.size].replace(".000Z ", "+00:00  ").replace("Alpha", "ALPHA"))
    :reverse_lines => lines.reverse()
    :add_rubbish => lines.insert(0, "# note\n{log_text(["1 Alpha", "1 Alpha 101 km"])}")
    :rotate => lines.clear()
    :restore(version) => lines.push(earlier[version % earlier.size])
    else => {}
  }

  lines.join("")
}

// Every entry but the one at km 101 fits the route.
fn entries_in(text: Str) -> Set<Text> {
  var found = Set<Text>()
  for line in text.lines() {
    written = entry.parse(line).line() catch _ { continue }
    if not written.ends_with(" 101 km") { found.add(written.lower_ascii()) }
  }

  found
}

test "the alert counts just the entries that were read or saved, and aren't in the log now" (
  steps: Steps,
  changes: Changes,
) {
  var versions: List<Text> = [steps.map(line_for).join("")]
  var app = start(versions[0], 31), seen = entries_in(versions[0])
  for change in changes {
    if change is :remove_a_truck {
      app.ask_to_remove()
      app.confirm(minute(31), () => false)
    } else if change is :wait {
      _ = tasks.sleep(3s)
    } else {
      io.save("log", changed(io.read_text("log"), change, versions))
    }

    app.update(minute(31))
    versions.push(io.read_text("log"))
    present = entries_in(io.read_text("log"))
    seen.add_all(present)
    expect (loss_alert(app).cut(' ').0.to_int() else 0) == seen.difference(present).size
  }
}

type Fates = List<(Step, Bool)> where it.size <= 16

test "the alert names just the trucks and the hold that the lost lines took with them" (
  fates: Fates,
  at: Minute,
) {
  // There are only four times, so entries in the same second are common.
  var whole = "", kept = ""
  for (step, is_kept) in fates {
    line = line_for(Step { ..step, time: step.time / 8 * 8 })
    if whole.contains(line) { continue }
    whole.add(line)
    if is_kept { kept.add(line) }
  }

  var app = start(whole, at)
  (counted, held) = (app.row_names(), app.situation.hold?.stop)
  io.save("log", kept)
  app.update(minute(at))
  for name in ["Alpha", "Bravo", "Charlie", "Delta"] {
    expect loss_alert(app).contains(name) == (counted.has(name) and not app.row_names().has(name))
  }

  for stop in sample_route().stops {
    expect loss_alert(app).contains(stop.name)
      == (held == some(stop) and app.situation.hold?.stop != held)
  }
}

const moving: List<Text> = ["0 Alpha 5 km"]

// The last line has the same length as the hold's.
test "a change is noticed even if it leaves the log's size and times as they were" {
  var app = start(log_text(moving + ["1 hold at 30 km"]), 1)
  Fs.files["log"] = log_text(moving + ["1 Bravo 13.6 km"]).into_bytes()
  _ = tasks.sleep(2s)
  app.update(minute(1))
  expect loss_alert(app) == "1 entry has gone from the log. The hold at Farm is lost."
}

// The display's Logbook has saved the line, and the log is put back before it looks again.
fn alert_after_unread(line: Str, lines: [Text]) -> Text {
  io.save("log", log_text(lines))
  var logbook = Logbook.open("log", sample_route())
  logbook.add(entry.parse(log_text([line])), () => false)
  io.save("log", log_text(lines))
  logbook.refresh()
  loss_alert(App.new(logbook, Zone.new_utc(), minute(1)))
}

test "an entry that's lost before it's read back has an alert, unless it was a repeat" {
  expect alert_after_unread("1 hold at 60 km", ["1 hold at 30 km"])
    == "1 entry has gone from the log. The hold at Bridge is lost."
  expect alert_after_unread("0 Alpha 5 km", moving) == ""
}
