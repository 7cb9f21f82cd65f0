// The questions that are asked before anything is added to the log.
import extra/term_ui as ui
import ./app { App, Question }
import ./hold_move
import ./keyboard
import ./route { Stop }
import ./styles
import ./units
import ./wording

const width: ui.Length = :fixed(58)

// The rows that the question about slow road needs besides its list, with two for a refusal.
const rows_around_list = 9

// `rows` is the height that there's room for.
pub fn show(edit app: App, now: Moment, rows: Size) {
  dialog = app.dialog else return
  match dialog {
    :question(question) => ask(edit app, question, now, rows)
    :cannot_move(held) => say_why_not(edit app, held)
  }
}

fn ask(edit app: App, question: Question, now: Moment, rows: Size) {
  match question {
    :report(name) => ask_for_text(
      edit app,
      now,
      "Report from {name}",
      "Kilometres from the start. For a late report, add the time that it was for, as in 12.5 09:41.",
    )
    :withdraw(name, report) => ask_for_yes(
      edit app,
      now,
      "Withdraw this report from {name}?",
      "{units.exact_km(report.value)} km at {app.local.format("%H:%M:%S", report.time)}",
    )
    :remove(name) => ask_for_yes(
      edit app,
      now,
      "Remove {name} from the head count?",
      "The front will no longer wait for it, and no room will be kept for it.",
    )
    :add => ask_for_text(
      edit app,
      now,
      "Add a truck to the head count",
      "Its call sign. This also brings back a truck that was removed.",
    )
    :hold(stop) => ask_for_yes(
      edit app,
      now,
      "Hold the front at {stop.name}?",
      "Confirm once you've told the leader to wait there.",
    )
    :lift_hold(stop) => ask_for_yes(
      edit app,
      now,
      "Lift the hold at {stop.name}?",
      "Confirm once you've told the leader to drive on.",
    )
    :move_hold(move) => ask_for_yes(
      edit app,
      now,
      "Move the hold from {move.from.name} to {move.to.name}?",
      wording.move(move, move.passed_over(app.route(), app.situation.column)),
    )
    :slow => ask_for_text(
      edit app,
      now,
      "Say where the road is slow",
      "Its start and end in km, and its speed in km/h, as in 12 18 12. A speed of {units.exact_km_per_hour(app.route().usual_speed)} clears it.",
      wording.slow_road(app.situation.road, max(rows - rows_around_list, 1)),
    )
  }
}

// It takes y and not Enter, which a hurried coordinator is pressing all the time.
fn ask_for_yes(edit app: App, now: Moment, title: Str, explanation: Str) {
  ui.dialog("yes", title, width: width, () => {
    ui.text(explanation)
    if ui.is_pressed(:char('y')) {
      app.confirm(now, () => keyboard.skip_to([keyboard.escape, "n"]))
    }

    if ui.is_pressed(:char('n')) { app.close_dialog() }
    footer(edit app, "y confirms, and n or Esc cancels.")
  })
}

fn ask_for_text(edit app: App, now: Moment, title: Str, explanation: Str, list: [Text] = []) {
  ui.dialog("text", title, width: width, () => {
    ui.text(explanation)
    for line in list { ui.label(line) }
    if ui.text_input("answer", edit app.typed) {
      app.confirm(now, () => keyboard.skip_to([keyboard.escape]))
    }

    footer(edit app, "Enter saves it, and Esc cancels.")
  })
}

// The reason is worked out each time, since a report may come in while it's shown.
fn say_why_not(edit app: App, held: Stop) {
  choice = hold_move.next_after(held, app.route(), app.situation.column)
  ui.dialog("why not", "The hold can't be moved", width: width, () => {
    ui.text(wording.why_not_moved(held, choice))
    if ui.is_pressed(:char('n')) { app.close_dialog() }
    footer(edit app, "Esc closes this.")
  })
}

fn footer(edit app: App, keys: Str) {
  if not app.refusal.is_empty() { ui.text(app.refusal, style: styles.alarm) }
  ui.label(keys, style: styles.faint)
  if ui.is_pressed(:escape) { app.close_dialog() }
}
