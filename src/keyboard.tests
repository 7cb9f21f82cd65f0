// These tests send a terminal's bytes to the real main, at chosen times. Its clock starts at minute
// 60, and time is simulated.
import io
import sim
import sockets { FakeSignals }
import system { FakeDisk, FakeEnv, FakeLog, FakeStdin, FakeStdout }
import tasks
import unix { FakeTerminal }
import ./main
import ./samples { camp_route_text, log_text }

with Env = FakeEnv { vars: Map(), arguments: ["route", "log"] },
  Fs, Disk, FileInfo, FileControl = FakeDisk.new(),
  Log = FakeLog.new(),
  Signals = FakeSignals.new(),
  Stdin = FakeStdin { input: [], stays_open: true },
  Stdout, Console = FakeStdout.new(),
  Terminal = FakeTerminal.new()

const esc = "\x1b"
const down = "\x1b[B"

const journey: List<Text> = [
  "55 Alpha 16 km", "60 Alpha 17 km", "55 Bravo 13 km", "60 Bravo 13.5 km", "59 hold at 20 km",
]

// Bytes that arrive together, at that time after the start.
type Burst = (Duration, Text)

// Returns what's added to the log, without the times. Another program has it locked at first.
fn saved_by(bursts: [Burst], locked_for: Duration = 0s) -> List<Text> {
  run_as_written()
  io.save("route", camp_route_text())
  io.save("log", log_text(journey))
  for (time, bytes) in bursts { Stdin.after(time, bytes) }
  Stdin.after(bursts[bursts.size - 1].0 + 2s, "\x03")
  (_, code) = tasks.all(() => lock_log(locked_for), () => main.main())
  expect code == 130
  io.read_text("log").lines()[journey.size..].map(line => Text(line.cut(' ').1 else ""))
}

fn lock_log(time: Duration) {
  _lock = io.lock("log")
  _ = tasks.sleep(time)
}

test "a report that's cancelled behind a lock isn't part of the next one" {
  bursts: List<Burst> = [(200ms, "2\r"), (700ms, esc), (1200ms, "17.2"), (6s, "\r")]
  expect saved_by(bursts, locked_for: 5s) == ["Alpha 17.2 km"]
}

test "Esc cancels, and the keys that arrive with it count" {
  expect saved_by([(100ms, "1"), (1s, "{esc}{down}3.6\r")]) == ["Bravo 3.6 km"]
  expect saved_by([(100ms, "1"), (1s, "{esc}3.6\r")]) == ["Alpha 3.6 km"]
  expect saved_by([(100ms, "m"), (1s, "{esc}{down}y")]).is_empty()
}

// Every question, with an answer that Enter or y would save.
const questions: [Str; 7] = ["1", "w", "x", "aDelta", "h", "m", "s12 18 12"]

table Press | bytes: Str {
  three     | "3"
  point     | "."
  enter     | "\r"
  yes       | "y"
  no        | "n"
  escape    | "\x1b"
  next_row  | "\x1b[B"
  last_row  | "\x1bOF"
  rub_out   | "\x7f"
  add       | "a"
  remove    | "x"
  capital_p | "P"
  bracket   | "]"
  accent    | "é"
  paste     | "\x1b[200~12\x1b[201~"
  click     | "\x1b[<0;3;3M\x1b[<0;3;3m"
  keypad    | "\x1b[E"
}

type Presses = List<Press> where it.size <= 8
type Pause = Int where 0 <= it <= 40

test "after Esc, keys do what they would with no question, however the link cuts them up" (
  question: u8,
  presses: Presses,
  cut: u8,
  pause: Pause,
) {
  keys = presses.map(press => Text(press.bytes)) + ["\r", "y"]
  var slowly = List<Burst>()
  for index, key in keys { slowly.push((200ms * (index + 1), key)) }

  all = "{questions[question % questions.size]}{esc}{keys.join("")}"
  start = all.first_bytes(cut % all.size)
  expect saved_by([(100ms, start), (100ms + 1ms * pause, all[start.size..])]) == saved_by(slowly)
}

test "no character hides the Esc before it" {
  key = "{Char(u8(each(32..127)))}"
  if key == "q" { return }
  expect saved_by([(100ms, "1{esc}{key}"), (110ms, "3.6\r")]) == saved_by([(100ms, "{key}3.6\r")])
}

test "a report that's cancelled while it waits for the lock isn't saved once that's free" {
  bursts: List<Burst> = [(200ms, "2\r"), (700ms, esc), (1500ms, "17.2\r")]
  expect saved_by(bursts, locked_for: 1s) == ["Alpha 17.2 km"]
}

type Delay = Int where 0 <= it <= 2500
type Repeats = Int where 1 <= it <= 3

// An impatient coordinator confirms more than once.
test "an answer that's cancelled while the log is locked is never saved, however soon that ends" (
  question: u8,
  repeats: Repeats,
  cancel_after: Delay,
  free_after: Delay,
  prefers_n: Bool,
) {
  // With slow fakes, the lock could be free before the answer first meets it.
  sim.set_max_delay(0ms)
  asked = questions[question % questions.size]
  takes_yes = ["w", "x", "h", "m"].has(asked)
  confirm = if takes_yes { "y" } else { "\r" }
  cancel = if takes_yes and prefers_n { "n" } else { esc }
  cancelled_at = 100ms + 1ms * cancel_after
  freed_at = cancelled_at + 1ms + 1ms * free_after
  bursts: List<Burst> = [
    (100ms, "{asked}{confirm.repeat(repeats)}"),
    (cancelled_at, cancel),
    (freed_at + 100ms, "17.2\r"),
  ]

  expect saved_by(bursts, locked_for: freed_at) == ["Alpha 17.2 km"]
}

test "answers that aren't cancelled wait for the lock, with the keys that are typed behind them" {
  bursts: List<Burst> = [(100ms, "17.2\r"), (400ms, "aRon\r{down}13.6\rmy")]
  expect saved_by(bursts, locked_for: 2s)
    == ["Alpha 17.2 km", "Ron added", "Bravo 13.6 km", "hold at 30 km"]
}
