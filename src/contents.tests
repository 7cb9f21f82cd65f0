import ./samples { alphas_reports, contents_of, log_text }

test "a bad line is skipped and noted, and the rest are read" {
  log = log_text(["1 Alpha 1 km", "2 Alpha two km", "3 Alpha 101 km", "4 Alpha 4 km"])
  contents = contents_of(concat(["\u{feff}# Monday\n\n", log, [0xff, '\n']]))
  expect alphas_reports(contents) == [1000, 4000]
  expect contents.skipped == [
    Skipped { line_number: 4, reason: :bad_distance },
    Skipped { line_number: 5, reason: :off_route },
    Skipped { line_number: 7, reason: :not_text },
  ]
}

test "a last line with no newline counts only if it's whole" {
  whole = contents_of("2027-03-01T08:00:00Z Alpha 12.5 km")
  expect alphas_reports(whole) == [12_500] and not whole.is_unfinished
  part = contents_of("2027-03-01T08:00:00Z Alpha 12")
  expect alphas_reports(part).is_empty() and part.is_unfinished
}

const example_route: [u8] = embed "../examples/pass.route"
const example_log: [u8] = embed "../examples/pass.log"

test "the example's route and log are read without a complaint" {
  var contents = Contents.new(route.parse(example_route.utf8_lossy()))
  contents.read_on(example_log, _ => {})
  expect contents.skipped.is_empty() and not contents.is_unfinished
}
