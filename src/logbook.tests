import system { FakeDisk }
import ./samples { log_text, sample_route }

with Fs, Disk, FileInfo, FileControl = FakeDisk.new()

fn contents_of(text: [u8]) -> Contents {
  var contents = Contents.new(sample_route())
  contents.catch_up(text)
  contents
}

fn positions(contents: Contents) -> List<Int> {
  contents.convoy.trucks["alpha"].reports.items.map(report => report.value)
}

test "a bad line is skipped and noted, and the rest are read" {
  log = log_text(["1 Alpha 1 km", "2 Alpha two km", "3 Alpha 101 km", "4 Alpha 4 km"])
  contents = contents_of(concat(["\u{feff}# Monday\n\n", log, [0xff, '\n']]))
  expect positions(contents) == [1000, 4000]
  expect contents.skipped == [
    Skipped { line_number: 4, reason: :bad_distance },
    Skipped { line_number: 5, reason: :off_route },
    Skipped { line_number: 7, reason: :not_text },
  ]
}

test "a last line with no newline counts only if it's whole" {
  whole = contents_of("2027-03-01T08:00:00Z Alpha 12.5 km")
  expect positions(whole) == [12_500] and not whole.is_unfinished
  part = contents_of("2027-03-01T08:00:00Z Alpha 12")
  expect positions(part).is_empty() and part.is_unfinished
}

test "a log says the same however it was read in pieces" (cuts: List<u8>) {
  text = log_text(["1 Alpha 1 km", "2 Alpha 2 kms", "3 Bravo removed", "1 Alpha 3 km"]) + "# end"
  var contents = Contents.new(sample_route())
  for cut in cuts {
    // A shorter piece after a longer one is a log that was cut back.
    piece = text.first_bytes(cut)
    contents.catch_up(piece)
    expect Contents { ..contents, losses: Losses.new() } == contents_of(piece)
  }
}

test "a file is followed as it appears, grows and is edited" {
  var logbook = Logbook.open("log", sample_route())
  expect positions(logbook.contents).is_empty()

  io.append_lines("log", log_text(["1 Alpha 1 km"]))
  logbook.refresh()
  io.append_lines("log", log_text(["2 Alpha 2 km"]))
  logbook.refresh()
  expect positions(logbook.contents) == [1000, 2000]

  io.save("log", log_text(["1 Alpha 7 km", "2 Alpha 8 km"]))
  logbook.refresh()
  expect positions(logbook.contents) == [7000, 8000]
}

test "a file that vanishes is an error, and nothing is forgotten" {
  io.save("log", log_text(["1 Alpha 1 km"]))
  var logbook = Logbook.open("log", sample_route())
  io.remove("log")
  expect logbook.refresh() fails io.Error { reason: :missing, .. }
  expect positions(logbook.contents) == [1000]
}

const example_route: [u8] = embed "../examples/pass.route"
const example_log: [u8] = embed "../examples/pass.log"

test "the example's route and log are read without a complaint" {
  var contents = Contents.new(route.parse(example_route.utf8_lossy()))
  contents.catch_up(example_log)
  expect contents.skipped.is_empty() and not contents.is_unfinished
}
