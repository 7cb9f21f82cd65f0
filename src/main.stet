// convoy ROUTE LOG [--replay]
//
// Shows a relief convoy's order, its radio groups and where it should regroup.
import cli
import io
import screen_io { ScreenIo }
import system
import tasks
import terminal
import zone
import extra/term_ui as ui
import ./app { App }
import ./keyboard { Keyboard }
import ./logbook { Logbook }
import ./route
import ./view

// Follows a convoy along ROUTE, by the reports in LOG. Those that you type are added to LOG.
data Options {
  route: cli.File,
  log: cli.File,
  replay: Bool,  // watch LOG from its start, at a minute each second, and change nothing
}

Options is cli.Cli { route as "ROUTE", log as "LOG" }

// How long the program has to finish after a signal such as SIGTERM.
const time_to_stop = 5s

type Failure { message: LogLine }

fn load(options: Options) -> App {
  text = io.read_text(options.route.path()) catch e {
    fail Failure { message: "can't read the route: {e}" }
  }

  planned = route.parse(text) catch bad {
    fail Failure { message: "can't use the route: {system.unquoted_line(bad.reason)}" }
  }

  is_route = io.is_same_file(options.route.path(), options.log.path()) catch e {
    fail Failure { message: "can't read the log: {e}" }
  }

  if is_route {
    fail Failure { message: "the log can't be the route's own file" }
  }

  opened = Logbook.open(options.log.path(), planned) catch e {
    fail Failure { message: "can't read the log: {e}" }
  }

  local = zone.local(system.time_zone()) catch e { fail Failure { message: "{e}" } }
  if not options.replay { return App.new(opened, local, Clock.now()) }
  App.replaying(opened, local) else fail Failure { message: "the log has nothing to replay" }
}

// The state grows with the log, so it isn't copied for each event. Nothing is lost if the program
// ends without warning, since every change is already in the log.
fn run_view(edit app: App) -> ui.Ending {
  ui.run_without_undo((edit provider) => with ui.View = edit provider {
    view.show(edit app, Clock.now())
  })
}

fn run_on_screen(edit app: App) -> ui.Ending {
  (ending, received) = terminal.full_screen(time_to_stop, screen => with ScreenIo = screen.io() {
    tasks.cancel_when(() => with ScreenIo = Keyboard {} { run_view(edit app) }, keyboard.listen)
  })

  // If a signal stopped the program, it exits by that signal once main has returned.
  if received is some(signal) { Signals.exit_with_signal(signal) }
  ending
}

fn main() -> u8 {
  options = cli.read<Options>("convoy") catch e { return cli.report(e) }
  var app = load(options) catch failure { return io.report(1, "convoy: {failure.message}") }
  ending = run_on_screen(edit app) catch e {
    return io.report(1, "convoy: can't use the terminal: {e}")
  }

  match ending {
    :quit => 0
    :interrupted => 130  // as a shell reports Ctrl-C
  }
}
