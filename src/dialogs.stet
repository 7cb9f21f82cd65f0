// The questions that are asked before anything is added to the log.
import extra/term_ui as ui
import ./app { App }
import ./styles

const width: ui.Length = :fixed(58)

pub fn show(edit app: App, now: Moment) {
  dialog = app.dialog else return
  match dialog {
    :report(name) => ask_for_text(
      edit app,
      now,
      "Report from {name}",
      "Kilometres from the start. For a late report, add the time that it was for, as in 12.5 09:41.",
    )
  }
}

fn ask_for_text(edit app: App, now: Moment, title: Str, explanation: Str) {
  ui.dialog("text", title, width: width, () => {
    ui.text(explanation)
    if ui.text_input("answer", edit app.typed) { app.confirm(now) }
    footer(edit app, "Enter saves it, and Esc cancels.")
  })
}

fn footer(edit app: App, keys: Str) {
  if not app.refusal.is_empty() { ui.text(app.refusal, style: styles.alarm) }
  ui.label(keys, style: styles.faint)
  if ui.is_pressed(:escape) { app.close_dialog() }
}
