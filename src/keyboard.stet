// Stands between the terminal and term_ui, so that Esc is never taken for part of another key.
//
// A terminal sends Esc as the byte that also begins its longer sequences, such as an arrow's. Only
// a whole sequence is passed on as one. Anything else that begins with that byte is Esc, and
// typing.
import screen_io { ScreenIo }
import tasks
import extra/tui

// Esc in kitty's protocol, which doesn't begin any other key.
pub const escape = "\x1b[27u"

// This is term_ui's own limit. A longer paste arrives as several.
const max_paste_bytes = 16 << 20

const key_arrived = tasks.Notify.new()

// `keys` has the bytes of each key that term_ui hasn't read yet.
type Typed { parser: tui.InputParser, keys: Deque<List<u8>> = Deque() }

shared port Keys = Typed { receive, patience, next, skip_to }
default Keys = Typed { parser: tui.InputParser.new(max_paste_bytes) }

// Takes the terminal's bytes, or none if the rest of a key hasn't come in time.
fn Typed.receive(edit self, bytes: [u8]?) {
  if bytes is some(more) { @parser.push(more) } else { @parser.flush() }
  while @parser.next_without_alt() is some(event) {
    sent = copy @parser.last_bytes()
    match event {
      :paste(text) => @keys.push_back(concat(["\x1b[200~", text, "\x1b[201~"]))
      :key(:escape, :plain) => @keys.push_back(copy escape.bytes)
      :key(:char('[' | 'O'), :alt) | :unknown(_) if is_escape_and_typing(sent) => {
        @keys.push_back(copy escape.bytes)
        for byte in sent[1..] { @keys.push_back([byte]) }
      }
      else => @keys.push_back(sent)
    }
  }

  key_arrived.wake_all()
}

// The bytes begin as a key or a terminal's reply does, but don't end as one.
fn is_escape_and_typing(sent: [u8]) -> Bool {
  match sent {
    ['\x1b', '[' | 'O', .., '@'..='~'] => false
    ['\x1b', ..] => not sent.ends_with("\x07") and not sent.ends_with("\x1b\\")
    else => false
  }
}

// How long to wait for the rest of a key, if one has begun.
fn Typed.patience(self) -> Duration? { @parser.next_timeout() }

fn Typed.next(edit self, max_bytes: Size) -> List<u8>? {
  var key = try @keys.pop_front()
  if key.size > max_bytes { @keys.push_front(key.split_off(max_bytes)) }
  key
}

fn Typed.skip_to(edit self, wanted: [Str]) -> Bool {
  is_wanted = @keys.map(key => wanted.any(each => each.bytes == key))
  for _ in 0..(is_wanted.find(true) else return false) { _ = @keys.pop_front() }
  true
}

// For while the screen is kept waiting. Returns true if one of these keys has been typed meanwhile,
// and then drops the keys before it, so that it comes next.
pub fn skip_to(wanted: [Str]) -> Bool {
  // An Esc that has only just come isn't known to be one yet.
  _ = key_arrived.wait_until(() => Keys.patience() is none)
  Keys.skip_to(wanted)
}

// Reads the terminal until that's closed, or this task is canceled.
pub fn listen() {
  loop {
    match tasks.limit_waits(Keys.patience() else forever, () => ScreenIo.read(4096)) {
      :bytes(bytes) => Keys.receive(bytes)
      :timed_out => Keys.receive(none)
      else => return
    }
  }
}

// The screen around it, with the keys that `listen` has read, one at a time.
pub data Keyboard {}

pub Keyboard is ScreenIo {
  forward size, palette, is_full_screen, hold, release, draw, write, wait_for_resize, suspend

  fn read(self, max_bytes: Size) -> ScreenIo.read {
    loop {
      if Keys.next(max_bytes) is some(key) { return :bytes(key) }
      match key_arrived.wait() {
        :woke => {}
        :timed_out => return :timed_out
        :canceled | :malformed => return :canceled
      }
    }
  }
}
