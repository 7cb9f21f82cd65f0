import system { FakeDisk }
import ./samples { alphas_reports, contents_of, log_text, sample_route }

with Fs, Disk, FileInfo, FileControl = FakeDisk.new()

test "a log says the same however it was read in pieces" (cuts: List<u8>) {
  text = log_text(["1 Alpha 1 km", "2 Alpha 2 kms", "3 Bravo removed", "1 Alpha 3 km"]) + "# end"
  var logbook = Logbook.open("log", sample_route())
  for cut in cuts {
    // A shorter piece after a longer one is a log that was cut back.
    piece = text.first_bytes(cut)
    logbook.catch_up(piece)
    expect logbook.contents == contents_of(piece)
  }
}

test "a file is followed as it appears, grows and is edited" {
  var logbook = Logbook.open("log", sample_route())
  expect alphas_reports(logbook.contents).is_empty()

  io.append_lines("log", log_text(["1 Alpha 1 km"]))
  logbook.refresh()
  io.append_lines("log", log_text(["2 Alpha 2 km"]))
  logbook.refresh()
  expect alphas_reports(logbook.contents) == [1000, 2000]

  io.save("log", log_text(["1 Alpha 7 km", "2 Alpha 8 km"]))
  logbook.refresh()
  expect alphas_reports(logbook.contents) == [7000, 8000]
}

test "a file that vanishes is an error, and nothing is forgotten" {
  io.save("log", log_text(["1 Alpha 1 km"]))
  var logbook = Logbook.open("log", sample_route())
  io.remove("log")
  expect logbook.refresh() fails io.Error { reason: :missing, .. }
  expect alphas_reports(logbook.contents) == [1000]
}
