// Parses the log's text, a piece at a time as it grows.
import ./convoy { Convoy }
import ./entry { BadEntry, Entry }
import ./route { Route }

pub data Skipped { line_number: Int, reason: BadEntry }

// What a log's text says.
pub type Contents {
  pub readonly convoy: Convoy,
  pub readonly skipped: List<Skipped> = [],
  // The text ends in part of a line, which its writer may yet finish.
  pub readonly is_unfinished: Bool = false,
  // The text that has been parsed, which is kept to tell a log that grew from one that was edited.
  pub readonly done: List<u8> = [],
  line_count: Int = 0,
}

pub fn Contents.new(take route: Route) -> Contents { Contents { convoy: Convoy.new(route) } }

// Whether the text begins with the lines that have been parsed, and hasn't added to the last.
pub fn Contents.goes_on_in(self, text: [u8]) -> Bool {
  text.starts_with(@done)
    and (@done.is_empty()
      or @done.ends_with("\n")
      or text[@done.size..].cut('\n').0.trim().is_empty())
}

// Takes the log's whole text, which has to go on from `done`, and parses what's new in it. Each
// entry that takes effect is passed to `on_entry`.
pub fn Contents.read_on(edit self, text: [u8], on_entry: fn(Entry)) {
  var rest = text[@done.size..]
  while rest.find('\n') is some(end) {
    @line_count += 1
    @read_line(rest[..end], on_entry) catch reason {
      @skipped.push(Skipped { line_number: @line_count, reason })
    }

    rest = rest[end + 1..]
  }

  // An editor may leave off the last newline. No part of an entry can pass for a whole one.
  @is_unfinished = false
  @read_line(rest, on_entry) catch _ { @is_unfinished = true }
  @done.extend(text[@done.size..text.size - if @is_unfinished { rest.size } else { 0 }])
}

fn Contents.read_line(edit self, bytes: [u8], on_entry: fn(Entry)) {
  found = entry_on(bytes) else return
  @convoy.apply(found)
  on_entry(found)
}

// Returns none for a blank line or a comment.
pub fn entry_on(bytes: [u8]) -> Entry? {
  text = bytes.utf8() else fail BadEntry.not_text
  line = text.trim_prefix("\u{feff}").trim()
  if line.is_empty() or line.starts_with("#") { none } else { entry.parse(line) }
}
