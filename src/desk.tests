// The program on a screen with no terminal, for the other tests to share. Its log is the file
// "log", so a test needs a fake disk.
import io
import zone { Zone }
import extra/term_ui as ui
import extra/tui
import ./app { App }
import ./logbook { Logbook }
import ./route { Route }
import ./samples { log_text, minute }
import ./view

pub const down = "\x1b[B"
pub const right = "\x1b[C"
pub const left = "\x1b[D"
pub const escape = "\x1b"

// The screen looks at the log this often.
pub const tick = 500ms

// `now` only moves when the test waits.
pub data Desk { app: App, session: ui.Session, now: Moment }

// Writes a new log, and starts the display in that minute.
pub fn Desk.open(route: Route, lines: [Text], at: Int, size: (Int, Int) = (80, 24)) -> Desk {
  io.save("log", log_text(lines))
  Desk.start(route, minute(at), size)
}

// Starts the display on the log as it is.
pub fn Desk.start(route: Route, now: Moment, size: (Int, Int) = (80, 24)) -> Desk {
  app = App.new(Logbook.open("log", route), Zone.new_utc(), now)
  var desk = Desk { app, session: ui.Session.new(size), now }
  _ = desk.frame()
  desk
}

// What a restart, or a second coordinator, would get now.
pub fn Desk.another(self) -> Desk { Desk.start(@app.route(), @now) }

// Starts again, as with --replay.
pub fn Desk.replay(edit self) {
  @app =
    App.replaying(Logbook.open("log", @app.route()), Zone.new_utc()) else panic("the log is empty")
}

// The keys go straight to term_ui, and bypass keyboard.stet. So this can't show how the real
// program tells Esc from the key behind it, or cancels an answer that's waiting for the log's lock.
// Test those in keyboard.tests, which runs main.
pub fn Desk.press(edit self, keys: Str) {
  @session.send_keys(keys, uses_alt: false)
  _ = @frame()
}

// The keys add nothing to the log.
pub fn Desk.press_in_vain(edit self, keys: Str) {
  before = io.read_text("log")
  @press(keys)
  expect io.read_text("log") == before
}

pub fn Desk.wait(edit self, time: Duration) {
  @now += time
  @session.advance(time)
  _ = @frame()
}

pub fn Desk.frame(edit self) -> tui.Frame {
  @session.render((edit provider) => with ui.View = edit provider { view.show(edit @app, @now) })
}

// Runs of spaces become one, so that a test doesn't depend on the widths of columns.
pub fn Desk.shows(edit self, text: Str) -> Bool {
  @frame().text().lines().any(line => line.words().list().join(" ").contains(text))
}

// The words of the dialog that's open, however they're wrapped.
pub fn Desk.explanation(edit self) -> Text {
  screen = @frame().text()
  inside = screen.lines().filter_map(line => line.split_text("│").get(1))
  inside.join(" ").words().list().join(" ")
}

pub fn Desk.explains(edit self, text: Str) -> Bool { @explanation().contains(text) }

pub fn last_logged() -> Text { io.read_text("log").lines().last() else "" }
