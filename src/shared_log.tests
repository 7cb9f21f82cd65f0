// These tests run whole copies of the program, on one simulated machine.
import extra/tui
import server/scenarios { HostProcess, becomes_true, power_loss, read_file, start_command }
import ./main
import ./samples { sample_route_text }

const down = "\x1b[B"

fn start() -> HostProcess {
  started = start_command("route log", has_terminal: true)
  expect shows(started, "Port to Town")
  started
}

fn shows(process: HostProcess, text: Str) -> Bool {
  becomes_true(5s, () => {
    var pane = tui.Pane.new(80, 24, 0)
    _ = pane.push(process.terminal_output().bytes)
    pane.frame(0).text().contains(text)
  })
}

test "three coordinators type at once, and each sees every report" with scenarios {
  scenarios.run(main.main, autostart: false, files: [("route", sample_route_text)], () => {
    desks = [start(), start(), start()]
    for row, desk in desks {
      desk.type_text(down.repeat(row) + "{row + 1}0")
      expect shows(desk, "Report from")
    }

    for desk in desks { desk.type_text("\r") }
    for desk in desks { expect shows(desk, "SPLIT INTO 3 GROUPS") }
    expect read_file("log")?.lines().size == some(3)
    for desk in desks {
      desk.type_text("q")
      expect desk.wait_for_exit(5s) == 0
    }
  })
}

test "what the screen has accepted survives a power cut" with scenarios {
  scenarios.run(main.main, autostart: false, files: [("route", sample_route_text)], () => {
    before = start()
    before.type_text("12.5\r" + down + "xy")
    expect shows(before, "Bravo removed")
    power_loss()

    after = start()
    expect shows(after, "Bravo removed") and shows(after, "12.5 km")
    after.type_text("q")
    expect after.wait_for_exit(5s) == 0
  })
}

test "two coordinators confirm the same move at once, and the hold only moves one stop"
    with scenarios {
  stops = "stop 20 km room 1 Ford\nstop 30 km room 1 Farm\nstop 60 km room 1 Bridge"
  route = "route Port to Town\nlength 100 km\nradio 4 km\ntrucks Alpha\n{stops}"
  scenarios.run(main.main, autostart: false, files: [("route", route)], () => {
    desks = [start(), start()]
    desks[0].type_text("5\rhy")
    for desk in desks {
      expect shows(desk, "Holding at Ford")
      desk.type_text("m")
      expect shows(desk, "Move the hold from Ford to Farm?")
    }

    for desk in desks { desk.type_text("y") }

    // If one was refused, its question is still open.
    for desk in desks { desk.type_text("n") }
    for desk in desks { expect shows(desk, "Holding at Farm") }
    for desk in desks {
      desk.type_text("q")
      expect desk.wait_for_exit(5s) == 0
    }

    log = read_file("log") else panic("it has entries")
    expect log.lines()[2..].all(line => line.ends_with(" hold at 30 km"))
  })
}
