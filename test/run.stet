// Types into the built program, PROGRAM, on a terminal of its own, and checks what it draws.
import exec
import file_details
import io
import net
import settings
import tasks
import extra/tui

// Plays the program's output on `screen`, which is a terminal emulator, until that shows `text`.
// The program's clock never stops drawing, so the whole wait has a limit too.
fn wait_for(terminal: net.Conn, edit screen: tui.Pane, text: Str) {
  deadline = Clock.monotonic() + 30s
  while not screen.frame(0).text().contains(text) {
    output = tasks.limit_waits(30s, () => terminal.next()) catch _ { none }
    if output is some(bytes) and Clock.monotonic() < deadline {
      _ = screen.push(bytes)
    } else {
      panic("it didn't show {text}, but {screen.frame(0).text()}")
    }
  }
}

// Starts the program on the files route and log, runs `drive`, and quits.
fn with_program<E>(drive: fn(net.Conn, edit tui.Pane) fails E) {
  program = settings.program("PROGRAM") else panic("PROGRAM isn't set")
  options = exec.Start {
    input: :terminal,
    output: :terminal,
    rows: 24,
    columns: 80,
    input_permit: exec.any_input(),
  }

  :started(child) = exec.start("{program} route log", options) else panic("it didn't start")
  terminal = Exec.stream(child, :input) else panic("it has no terminal")
  var screen = tui.Pane.new(80, 24, 0)
  drive(terminal, edit screen)
  terminal.add("q".bytes)

  // Read to the end, since it can't end while the terminal's buffer is full.
  while tasks.limit_waits(30s, () => terminal.next()) is not none {}
  if not exec.wait_for_end(child) is :exited(0) { panic("it didn't end cleanly") }
}

fn small_convoy() {
  io.save("route", "length 90 km\nradio 4 km\ntrucks Alpha Bravo\nstop 50 km room 2 Oasis\n")
  with_program((terminal, edit screen) => {
    wait_for(terminal, edit screen, "Waiting for the first report")
    io.append_lines("log", "{Clock.now()} Alpha 20 km\n{Clock.now()} Bravo 10 km\n")
    wait_for(terminal, edit screen, "Regroup at Oasis")

    // Bravo reports that it has caught up.
    terminal.add("\x1b[B19.5\r".bytes)
    wait_for(terminal, edit screen, "TOGETHER")
    if not io.read_text("log").ends_with(" Bravo 19.5 km\n") { panic("the report wasn't saved") }

    terminal.add("s30 40 10\r".bytes)
    wait_for(terminal, edit screen, "≈≈≈")
    terminal.add("s".bytes)
    wait_for(terminal, edit screen, "km 30 to 40, at 10 km/h")
    terminal.add("30 40 30\r".bytes)
  })
}

// A thousand trucks have reported each minute for eight hours, and half fell silent an hour ago.
fn huge_convoy() {
  names = List.filled_by(1000, number => "T{number}")
  stops = "stop 2000 km room 1000 Plain\nstop 2500 km room 1000 Ridge"
  io.save("route", "length 3000 km\nradio 4 km\ntrucks {names.join(" ")}\n{stops}")
  var log = "", now = Clock.now()
  for minute in 0..=480 {
    for number, name in names {
      if number % 2 == 1 and minute > 420 { continue }
      log.add("{now - 1m * (480 - minute)} {name} {number + minute} km\n")
    }
  }

  // The road is slow in 3,000 places, and each truck is due by way of all that are before the stop.
  for km in 0..3000 {
    log.add("{now - 1m} slow from {km} km to {km}.5 km at 20 km/h\n")
  }

  io.save("log", log)
  with_program((terminal, edit screen) => {
    wait_for(terminal, edit screen, "1,000 trucks, 500 silent")
    io.append_lines("log", "{Clock.now()} T998 1500 km\n")
    wait_for(terminal, edit screen, "SPLIT INTO 2 GROUPS")

    terminal.add("hy".bytes)
    wait_for(terminal, edit screen, "Holding at Plain")
    terminal.add("m".bytes)
    wait_for(terminal, edit screen, "Move the hold from Plain to Ridge?")
    terminal.add("y".bytes)
    wait_for(terminal, edit screen, "Holding at Ridge")
    if not io.read_text("log").ends_with(" hold at 2500 km\n") { panic("the move wasn't saved") }

    whole = io.read("log")
    io.save("log", "")
    wait_for(
      terminal,
      edit screen,
      "454,003 entries have gone from the log. The hold at Ridge is lost.",
    )
    io.append_lines("log", whole)
    wait_for(terminal, edit screen, "Holding at Ridge")
    wait_for(terminal, edit screen, "h lift")  // The last row has been drawn too.
    if screen.frame(0).text().contains("have gone") { panic("the alert has stayed") }
  })
}

// Nobody ever writes to the pipe, so reading it would never end.
fn pipe_as_log() {
  io.save("route", "length 90 km\nradio 4 km\ntrucks Alpha Bravo\n")
  io.save("log", "{Clock.now()} Alpha 20 km\n{Clock.now()} Bravo 19.03 km\n")
  with_program((terminal, edit screen) => {
    wait_for(terminal, edit screen, "TOGETHER")
    file_details.make_pipe("pipe", 0o600)
    io.rename("pipe", "log")
    wait_for(terminal, edit screen, "New reports can't be read")

    // The clock runs on, and Bravo's estimate with it.
    wait_for(terminal, edit screen, "~19.1 km")
  })

  program = settings.program("PROGRAM") else panic("PROGRAM isn't set")
  ended = exec.run("{program} route log", timeout: 30s)
  if ended.status is not :exited(1) or not ended.error.contains("can't read the log") {
    panic("a pipe wasn't refused")
  }

  io.remove("log")
}

fn main() {
  small_convoy()
  pipe_as_log()
  huge_convoy()
}
