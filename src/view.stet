// What the screen shows, and what each key does.
import extra/term_ui as ui
import extra/tui { Color, Run, Style }
import ./alerts
import ./app { App }
import ./dialogs
import ./pictures
import ./situation { Cohesion }
import ./styles
import ./truck_table
import ./units
import ./wording

const tick = 500ms
const replay_step = 5m
const rows_for_pictures = 19

// One that names hundreds of lost trucks would otherwise push everything else off the screen.
const rows_for_an_alert = 8

// This runs again after every key or timer, so it only changes the state inside a handler.
pub fn show(edit app: App, now: Moment) {
  if ui.every("tick", tick) {
    if edit app.replay is some(replay) { replay.play_for(tick) }
    app.update(now)
  }

  title_bar(app)
  var free_rows: Size = 0
  ui.with_size((_, rows) => {
    free_rows = rows

    // On a short screen, the table matters more than the pictures.
    is_tall = rows >= rows_for_pictures
    ui.column(height: :fill, gap: if is_tall { 1 } else { 0 }, padding: (1, 0), () => {
      summary(app)
      if is_tall { route_and_column(app) }
      advice(app)
      truck_table.show(edit app)
    })
  })

  for alert in alerts.all(app) {
    ui.column(
      height: :at_most(rows_for_an_alert),
      () => ui.text(" ! {alert}", style: styles.caution),
    )
  }

  if app.replay is none { log_keys(edit app) } else { replay_keys(edit app, now) }
  if ui.is_pressed(:char('?'), help: "legend") { app.shows_legend = true }
  if ui.is_pressed(:char('q'), help: "quit") { ui.quit() }
  ui.key_help()
  dialogs.show(edit app, now, free_rows)
  if app.shows_legend { legend(edit app) }
}

// The keys that lead to an entry in the log.
fn log_keys(edit app: App) {
  if ui.is_pressed(:char('r'), help: "report") or ui.is_pressed(:enter) { app.ask_for_report("") }

  // A point or a sign begins a report too, or the digits after it would pass for the whole number.
  for key in "0123456789.,-+".chars {
    if ui.is_pressed(:char(key)) { app.ask_for_report("{key}") }
  }

  if ui.is_pressed(:char('w'), help: "withdraw") { app.ask_to_withdraw() }
  is_held = app.situation.hold is not none
  if ui.is_pressed(:char('h'), help: if is_held { "lift" } else { "hold" }) { app.ask_about_hold() }
  if is_held and ui.is_pressed(:char('m'), help: "move") { app.ask_to_move_hold() }
  if ui.is_pressed(:char('s'), help: "slow") { app.ask_about_slow_road() }
  if ui.is_pressed(:char('a'), help: "add") { app.ask_to_add() }
  if ui.is_pressed(:char('x'), help: "remove") { app.ask_to_remove() }
}

fn replay_keys(edit app: App, now: Moment) {
  edit replay = app.replay else return
  if ui.is_pressed(:char(' '), help: if replay.is_paused { "play" } else { "pause" }) {
    replay.toggle_pause()
  } else if ui.is_pressed(:left, help: "5 min back") {
    replay.skip(-replay_step)
  } else if ui.is_pressed(:right, help: "5 min on") {
    replay.skip(replay_step)
  } else {
    return
  }

  app.update(now)
}

fn mode(app: App) -> Text {
  replay = app.replay else return "LIVE"
  if replay.moment == replay.end {
    "REPLAY ENDED"
  } else if replay.is_paused {
    "REPLAY PAUSED"
  } else {
    "REPLAY"
  }
}

fn title_bar(app: App) {
  style = Style { reverse: true, bold: true }
  clock = app.local.format("%a %H:%M:%S", app.situation.column.moment)
  ui.row(gap: 2, padding: (1, 0), style: style, () => {
    ui.label(app.route().name, style: style, width: :fill)
    ui.label("~ ○ estimate", style: Style { reverse: true })
    ui.label("{mode(app)} {clock}", style: style)
  })
}

fn summary(app: App) {
  (state, color) = badge(app.situation.cohesion())
  ui.column(() => {
    ui.styled_text([
      Run { text: " {state} ", style: Style { color, reverse: true, bold: true } },
      Run { text: " {wording.head_count(app.situation)}.", style: styles.strong },
      Run { text: " Radios reach {units.exact_km(app.route().radio_range)} km." },
    ])

    ui.text(wording.length_and_pace(app.situation))
  })
}

fn badge(cohesion: Cohesion) -> (Text, Color) {
  match cohesion {
    :together => ("TOGETHER", :green)
    :unsure => ("NOT ALL HEARD", :yellow)
    :no_contact => ("NO CONTACT", :red)
    :split(count) => ("SPLIT INTO {count} GROUPS", :red)
  }
}

fn route_and_column(app: App) {
  ui.column(gap: 1, () => {
    ui.canvas(height: :fixed(2), (edit frame) => {
      pictures.draw_route(edit frame, app.situation, app.route())
    })

    ui.canvas(height: :fixed(2), (edit frame) => {
      pictures.draw_column(edit frame, app.situation, app.route().radio_range)
    })
  })
}

fn advice(app: App) {
  ui.column(
    () => for index, line in wording.advice(app.situation, app.local) {
      ui.text(line, style: if index == 0 { styles.chosen } else { styles.plain })
    }
  )
}

const marks: [(Str, Str); 11] = [
  ("●", "a position that was reported for this very second"),
  ("○ ~", "an estimate, from the last report and the pace"),
  ("?", "a silent truck, which isn't counted on to relay"),
  ("━", "a radio link, yellow when it's nearly at its limit"),
  ("✕", "a gap that the radios can't cover"),
  ("»", "the truck that sets the pace"),
  ("(30 km/h)", "the planned speed there, until a pace is measured"),
  ("≈", "slow road, where the planned speed is lower"),
  ("◆", "the place to regroup"),
  ("◇ ×", "a stop with room for every truck, and one without"),
  ("Ford (3)", "a stop, and how many trucks it has room for"),
]

fn legend(edit app: App) {
  ui.dialog("legend", "What the marks mean", width: :fixed(68), () => {
    for (mark, meaning) in marks {
      ui.row(() => {
        ui.label(mark, style: styles.strong, width: :fixed(11))
        ui.text(meaning, width: :fill)
      })
    }

    ui.label("Esc closes this.", style: styles.faint)
    if ui.is_pressed(:escape) or ui.is_pressed(:char('?')) { app.shows_legend = false }
  })
}
