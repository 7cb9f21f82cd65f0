// Follows the log's file. The file is the only record of the journey: what the coordinator types is
// added to it and then read back, like a line from any other program.
import io
import ./convoy { Convoy }
import ./entry { BadEntry, Entry }
import ./log_file { LogFile }
import ./losses { Losses }
import ./route { Route }

pub data Skipped { line_number: Int, reason: BadEntry }

// What a log's text says.
pub type Contents {
  pub readonly convoy: Convoy,
  pub readonly skipped: List<Skipped> = [],
  // The text ends in part of a line, which its writer may yet finish.
  pub readonly is_unfinished: Bool = false,
  // What earlier texts said, and this one doesn't.
  pub readonly losses: Losses = Losses.new(),
  // The text that has been dealt with, which is kept to tell a log that grew from one that was
  // edited.
  done: List<u8> = [],
  line_count: Int = 0,
}

pub fn Contents.new(take route: Route) -> Contents { Contents { convoy: Convoy.new(route) } }

// Takes the log's whole text, and only parses what's new, if it can. Any entry that was read
// before, or has been `saved` since, is in `losses` afterwards unless the text has it.
pub fn Contents.catch_up(edit self, text: [u8], saved: [Entry] = []) {
  if not @goes_on_in(text) {
    @losses.look_for(@entries_changed_in(text), in_effect: @convoy.orders())
    @start_again()
  }

  @losses.look_for(saved, in_effect: saved)
  @read_on(text)

  // A saved line that isn't among the new ones may have repeated an old one.
  if saved.any(each => @losses.has(each)) {
    @start_again()
    @read_on(text)
  }
}

fn Contents.start_again(edit self) {
  self = Contents { convoy: Convoy.new(@convoy.route), losses: replace(edit @losses, Losses.new()) }
}

// Whether the text begins with the lines that have been dealt with, and hasn't added to the last.
fn Contents.goes_on_in(self, text: [u8]) -> Bool {
  text.starts_with(@done)
    and (@done.is_empty()
      or @done.ends_with("\n")
      or text[@done.size..].cut('\n').0.trim().is_empty())
}

// The entries that have been read, apart from those that the text still has on the same line.
fn Contents.entries_changed_in(self, text: [u8]) -> List<Entry> {
  bad_lines = Set.of(@skipped.map(line => line.line_number))
  var new_lines = text.split('\n'), changed = List<Entry>()
  for index, line in @done.split('\n') {
    if new_lines.next() == some(line) or bad_lines.has(index + 1) { continue }
    found = entry_on(line) catch _ { panic("it would have been skipped") }
    if found is some(was_read) { changed.push(was_read) }
  }

  changed
}

fn Contents.read_on(edit self, text: [u8]) {
  var rest = text[@done.size..]
  while rest.find('\n') is some(end) {
    @line_count += 1
    @read_line(rest[..end]) catch reason {
      @skipped.push(Skipped { line_number: @line_count, reason })
    }

    rest = rest[end + 1..]
  }

  // An editor may leave off the last newline. No part of an entry can pass for a whole one.
  @is_unfinished = false
  @read_line(rest) catch _ { @is_unfinished = true }
  @done.extend(text[@done.size..text.size - if @is_unfinished { rest.size } else { 0 }])
}

fn Contents.read_line(edit self, bytes: [u8]) {
  found = entry_on(bytes) else return
  @convoy.apply(found)
  @losses.find(found)
}

// Returns none for a blank line or a comment.
fn entry_on(bytes: [u8]) -> Entry? {
  text = bytes.utf8() else fail BadEntry.not_text
  line = text.trim_prefix("\u{feff}").trim()
  if line.is_empty() or line.starts_with("#") { none } else { entry.parse(line) }
}

pub type Logbook {
  file: LogFile,
  pub readonly contents: Contents,
  // The entries that have been saved since the file was last read.
  saved: List<Entry> = [],
}

// A log that doesn't exist yet is an empty one.
pub fn Logbook.open(path: Path, take route: Route) -> Logbook {
  var logbook = Logbook { file: LogFile.new(path), contents: Contents.new(route) }
  logbook.refresh()
  logbook
}

// If this fails, as when the file has gone, what was read before is kept.
pub fn Logbook.refresh(edit self) {
  text = @file.read_if_changed() else return
  @contents.catch_up(text, @saved)
  @saved.clear()
}

// The entry is on the disk when this returns. The next `refresh` reads it. If the log is locked,
// `is_cancelled` is asked before each further try.
pub fn Logbook.add(edit self, new_entry: Entry, is_cancelled: fn() -> Bool) {
  claim if succeeds {
    any io.append_lines(path, lines) returned _ {
      identical(path, @file.path) and lines == new_entry.line().bytes + ['\n']
    }
  }

  // A device or a pipe would take the line, and never give it back.
  claim before io.append_lines(path, _) {
    last io.stat(checked) returned found
      and identical(checked, path)
      and (found is none or found?.kind == some(:file))
  }

  @file.append(new_entry.line(), is_cancelled)
  @saved.push(new_entry)
}
