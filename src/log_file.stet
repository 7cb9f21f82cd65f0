// The log's file, which other programs may change: when to read it, and how to add to it.
import file_details
import io
import tasks
import unix { Metadata }

// The screen is frozen while another program has the log locked, so it doesn't wait for long.
const lock_wait = 2s
const between_tries = 1ms

// Two changes within one tick of the disk's clock can leave a file's size and times the same. This
// is FAT's tick.
const longest_disk_tick = 2s

pub type LogFile {
  pub readonly path: Path,
  // Its size, times and so on when it was last read, or none if it has never been there.
  last_seen: Metadata? = none,
  // When a change that `last_seen` can't show would be over.
  settles_at: MonotonicTime? = none,
  has_unread_line: Bool = false,
}

pub fn LogFile.new(path: Path) -> LogFile { LogFile { path } }

// Returns the whole text in any of these cases, and otherwise none:
// - The file looks different from when it was last read.
// - A disk's tick has gone by since then, which is once for each such change.
// - This program has added a line since it was last read.
//
// So a file that has never been there isn't read. One that has gone is a failure, which changes
// nothing, so the next call tries again.
pub fn LogFile.read_if_changed(edit self) -> List<u8>? {
  // Reading a file may change the time that it was accessed.
  seen = file_details.metadata(@path, follow: true)
    .map(found => Metadata { ..found, accessed: found.modified })
  now = Clock.monotonic()
  looks_different = seen != @last_seen
  has_settled = @settles_at is some(time) and time <= now
  if not (looks_different or has_settled or @has_unread_line) { return none }

  text = @read()
  (@last_seen, @has_unread_line) = (seen, false)
  if has_settled { @settles_at = none }
  if looks_different { @settles_at = now + longest_disk_tick }
  text
}

// Reading a pipe or any other device might never end.
fn LogFile.read(self) -> List<u8> {
  if io.is_same_file(@path, "/dev/null") {
    []
  } else {
    file_details.open_regular_file(@path).read_all()
  }
}

// The line is on the disk when this returns. If the file is locked, `is_cancelled` is asked before
// each further try.
pub fn LogFile.append(edit self, line: Str, is_cancelled: fn() -> Bool) {
  deadline = Clock.monotonic() + lock_wait
  loop {
    if io.stat(@path) is some(found) and found.kind is not :file { fail io.error(@path, :not_file) }
    io.append_lines(@path, "{line}\n", wait: 0s) catch e {
      if e.reason is not :busy { fail e }
      _ = tasks.sleep(between_tries)
      if is_cancelled() or Clock.monotonic() >= deadline { fail e }
      continue
    }

    @has_unread_line = true
    return
  }
}
