// Keeps up with the log. Its file is the only record of the journey: what the coordinator types is
// added to it and then read back, like a line from any other program.
import io
import ./contents { Contents }
import ./entry { Entry }
import ./log_file { LogFile }
import ./losses { Losses, Search }
import ./route { Route }

pub type Logbook {
  file: LogFile,
  pub readonly contents: Contents,
  // What it has said before, or has been saved to it, and isn't there now.
  pub readonly losses: Losses = Losses.new(),
  // The entries that have been saved since the file was last read.
  saved: List<Entry> = [],
}

// A log that doesn't exist yet is an empty one.
pub fn Logbook.open(path: Path, take route: Route) -> Logbook {
  var logbook = Logbook { file: LogFile.new(path), contents: Contents.new(route) }
  logbook.refresh()
  logbook
}

// If this fails, as when the file has gone, what was read before is kept.
pub fn Logbook.refresh(edit self) {
  if @file.read_if_changed() is some(text) { @catch_up(text) }
}

// A log that has only grown is parsed from where it left off, and any other from its start.
fn Logbook.catch_up(edit self, text: [u8]) {
  var search = Search.new(replace(edit @losses, Losses.new()))
  if not @contents.goes_on_in(text) {
    search.add_changed(@contents, text)
    @contents = Contents.new(@contents.convoy.route)
  }

  search.add_saved(@saved)
  @contents.read_on(text, entry => search.tick_off(entry))

  // A saved line that isn't among the new ones may have repeated an old one.
  if @saved.any(entry => search.is_missing(entry)) { search.tick_off_all_in(text) }
  @saved.clear()
  @losses = search.finish()
}

// The entry is on the disk when this returns. The next `refresh` reads it. If the log is locked,
// `is_cancelled` is asked before each further try.
pub fn Logbook.add(edit self, new_entry: Entry, is_cancelled: fn() -> Bool) {
  claim if succeeds {
    any io.append_lines(path, lines) returned _ {
      identical(path, @file.path) and lines == new_entry.line().bytes + ['\n']
    }
  }

  // A device or a pipe would take the line, and never give it back.
  claim before io.append_lines(path, _) {
    last io.stat(checked) returned found
      and identical(checked, path)
      and (found is none or found?.kind == some(:file))
  }

  @file.append(new_entry.line(), is_cancelled)
  @saved.push(new_entry)
}
