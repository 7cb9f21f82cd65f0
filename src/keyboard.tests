// These tests send a terminal's bytes to the real main, at chosen times. Its clock starts at minute
// 60, and time is simulated.
import io
import sockets { FakeSignals }
import system { FakeDisk, FakeEnv, FakeLog, FakeStdin, FakeStdout }
import tasks
import unix { FakeTerminal }
import ./main
import ./samples { log_text, roomy_route_text }

with Env = FakeEnv { vars: Map(), arguments: ["route", "log"] },
  Fs, Disk, FileInfo, FileControl = FakeDisk.new(),
  Log = FakeLog.new(),
  Signals = FakeSignals.new(),
  Stdin = FakeStdin { input: [], stays_open: true },
  Stdout, Console = FakeStdout.new(),
  Terminal = FakeTerminal.new()

const esc = "\x1b"
const down = "\x1b[B"

const journey: [Str; 5] = [
  "55 Alpha 16 km", "60 Alpha 17 km", "55 Bravo 13 km", "60 Bravo 13.5 km", "59 hold at 20 km",
]

// Bytes that arrive together, at that time after the start.
type Burst = (Duration, Text)

// Returns what's added to the log, without the times. Another program has it locked at first.
fn saved_by(bursts: [Burst], locked_for: Duration = 0s) -> List<Text> {
  run_as_written()
  io.save("route", roomy_route_text)
  io.save("log", log_text(journey))
  for (time, bytes) in bursts { Stdin.after(time, bytes) }
  Stdin.after(bursts[bursts.size - 1].0 + 2s, "\x03")
  (_, code) = tasks.all(() => lock_log(locked_for), () => main.main())
  expect code == 130
  io.read_text("log").lines()[journey.size..].map(line => Text(line.cut(' ').1 else ""))
}

fn lock_log(time: Duration) {
  _lock = io.lock("log")
  _ = tasks.sleep(time)
}

test "a report that's cancelled behind a lock isn't part of the next one" {
  bursts: List<Burst> = [(200ms, "2\r"), (700ms, esc), (1200ms, "17.2"), (6s, "\r")]
  expect saved_by(bursts, locked_for: 5s) == ["Alpha 17.2 km"]
}

test "Esc cancels, and the keys that arrive with it count" {
  expect saved_by([(100ms, "1"), (1s, "{esc}{down}3.6\r")]) == ["Bravo 3.6 km"]
  expect saved_by([(100ms, "1"), (1s, "{esc}3.6\r")]) == ["Alpha 3.6 km"]
  expect saved_by([(100ms, "m"), (1s, "{esc}{down}y")]).is_empty()
}
