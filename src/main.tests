// These tests run the real main on a fake terminal. Time is simulated, so waiting takes no time.
import file_details
import sockets { FakeSignals }
import system { FakeDisk, FakeEnv, FakeLog, FakeStdin, FakeStdout }
import unix { FakeTerminal }
import ./samples { log_text, sample_route_text }

fn disk_with_files() -> FakeDisk {
  var disk = FakeDisk.new()
  disk.write_file("route", sample_route_text)
  disk.write_file("log", log_text(["55 Alpha 5 km", "55 Bravo removed", "56 Bravo added"]))
  disk
}

with Env = FakeEnv { vars: Map(), arguments: ["route", "log"] },
  Fs, Disk, FileInfo, FileControl = disk_with_files(),
  Log = FakeLog.new(),
  Signals = FakeSignals.new(),
  Stdin = FakeStdin { input: [], stays_open: true },
  Stdout, Console = FakeStdout.new(),
  Terminal = FakeTerminal.new()

test "q quits, and the terminal is put back" {
  Stdin.after(2s, "q")
  expect main() == 0 and Terminal.mode is :normal
  expect Stdout.out.contains("Farm")
}

test "Ctrl-C isn't a success" {
  run_as_written()
  Stdin.after(1s, "\x03")
  expect main() == 130
}

test "the terminal is put back after SIGTERM" {
  run_as_written()  // If the signal were lost, the program would rightly keep running.
  Signals.after(1s, :term)
  _ = main()
  expect Terminal.mode is :normal and Signals.exit_signal == :term
}

test "the program says so if there's no terminal" {
  Terminal.attached = false
  expect main() == 1 and Log.lines.any(line => line.contains("can't use the terminal"))
}

test "the program says which line of the route is wrong" {
  Fs.write_file("route", "route Hill\nlength 9")
  Stdin.after(1s, "q")
  expect main() == 1
  expect Log.lines == ["convoy: can't use the route: line 2: expected length N km"]
}

test "slow road that's off the route stops the program" {
  Fs.write_file("route", "length 64 km\nradio 3 km\ntrucks A\nslow from 12 km to 65 km at 12 km/h")
  Stdin.after(1s, "q")
  expect main() == 1 and Log.lines.any(line => line.ends_with("a stretch has to end on the route"))
}

test "there's no replay of a log that isn't there" {
  Env.arguments = ["route", "other", "--replay"]
  Stdin.after(1s, "q")
  expect main() == 1 and Log.lines == ["convoy: the log has nothing to replay"]
}

test "the route's file isn't taken as the log" {
  Env.arguments = ["route", each("route", "./route")]
  Stdin.after(1s, "5\r")
  Stdin.after(2s, "q")
  code = main()
  expect io.read_text("route") == sample_route_text
  expect code == 1 and Log.lines == ["convoy: the log can't be the route's own file"]
}

test "a pipe or a device isn't taken as the log" {
  file_details.make_pipe("pipe", 0o600)
  Fs.write_file("/dev/radio", log_text(["55 Alpha 5 km"]))
  log = each("pipe", "/dev/radio")
  Env.arguments = if each(false, true) { ["route", log, "--replay"] } else { ["route", log] }
  Stdin.after(1s, "q")
  expect main() == 1
  reason = "it's a pipe, a socket or a device that can't be used here"
  expect Log.lines == ["convoy: can't read the log: \"{log}\": {reason}"]
}

test "the null device is taken as an empty log" {
  Env.arguments = ["route", "/dev/null"]
  Stdin.after(1s, "q")
  expect main() == 0 and Stdout.out.contains("Waiting for the first report.")
}
