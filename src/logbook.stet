// Follows the log's file. The file is the only record of the journey: what the coordinator types is
// added to it and then read back, like a line from any other program.
import io
import tasks
import ./convoy { Convoy }
import ./entry { BadEntry, Entry }
import ./route { Route }

// The screen is frozen while another program has the log locked, so it doesn't wait for long.
const lock_wait = 2s
const between_tries = 1ms

pub data Skipped { line_number: Int, reason: BadEntry }

// What a log's text says.
pub type Contents {
  pub readonly convoy: Convoy,
  pub readonly skipped: List<Skipped> = [],
  // The text ends in part of a line, which its writer may yet finish.
  pub readonly is_unfinished: Bool = false,
  // The text that has been dealt with, which is kept to tell a log that grew from one that was
  // edited.
  done: List<u8> = [],
  line_count: Int = 0,
}

pub fn Contents.new(take route: Route) -> Contents { Contents { convoy: Convoy.new(route) } }

// Takes the log's whole text, and only parses what's new, if it can.
pub fn Contents.catch_up(edit self, text: [u8]) {
  ended_a_line = @done.is_empty() or @done.ends_with("\n")
  if not ended_a_line or not text.starts_with(@done) { self = Contents.new(@convoy.route) }

  var rest = text[@done.size..]
  while rest.find('\n') is some(end) {
    @line_count += 1
    @read_line(rest[..end]) catch reason {
      @skipped.push(Skipped { line_number: @line_count, reason })
    }

    rest = rest[end + 1..]
  }

  // An editor may leave off the last newline. No part of an entry can pass for a whole one.
  @is_unfinished = false
  @read_line(rest) catch _ { @is_unfinished = true }
  @done.extend(text[@done.size..text.size - if @is_unfinished { rest.size } else { 0 }])
}

fn Contents.read_line(edit self, bytes: [u8]) {
  text = bytes.utf8() else fail BadEntry.not_text
  line = text.trim_prefix("\u{feff}").trim()
  if not line.is_empty() and not line.starts_with("#") { @convoy.apply(entry.parse(line)) }
}

pub type Logbook { path: Path, pub readonly contents: Contents, stat: io.Stat? = none }

// A log that doesn't exist yet is an empty one.
pub fn Logbook.open(path: Path, take route: Route) -> Logbook {
  var logbook = Logbook { path, contents: Contents.new(route) }
  logbook.refresh()
  logbook
}

// If this fails, as when the file has gone, what was read before is kept.
pub fn Logbook.refresh(edit self) {
  stat = io.stat(@path)
  if stat == @stat { return }
  @contents.catch_up(io.read(@path))
  @stat = stat
}

// The entry is on the disk when this returns. The next `refresh` reads it. If the log is locked,
// `is_cancelled` is asked before each further try.
pub fn Logbook.add(self, new_entry: Entry, is_cancelled: fn() -> Bool) {
  claim if succeeds {
    any io.append_lines(path, lines) returned _ {
      identical(path, @path) and lines == new_entry.line().bytes + ['\n']
    }
  }

  // A device or a pipe would take the line, and never give it back.
  claim before io.append_lines(path, _) {
    last io.stat(checked) returned found
      and identical(checked, path)
      and (found is none or found?.kind == some(:file))
  }

  deadline = Clock.monotonic() + lock_wait
  loop {
    if io.stat(@path) is some(found) and found.kind is not :file { fail io.error(@path, :not_file) }
    io.append_lines(@path, "{new_entry.line()}\n", wait: 0s) catch e {
      if e.reason is not :busy { fail e }
      _ = tasks.sleep(between_tries)
      if is_cancelled() or Clock.monotonic() >= deadline { fail e }
      continue
    }

    return
  }
}
