// Reads the table back from whole screens.
import io
import system { FakeDisk }
import zone { Zone }
import ./logbook { Logbook }
import ./route
import ./samples { log_text, minute }
import ./view

with Fs, Disk, FileInfo, FileControl = FakeDisk.new()

// The words in each row that's on the screen at 09:15. The trucks reported at 08:00, a kilometre
// apart, and the last from km 1.
fn rows_for(names: [Text], columns: Int) -> List<List<Text>> {
  planned = route.parse("length 64 km\nradio 3 km\ntrucks {names.join(" ")}")
  lines = List.filled_by(names.size, index => "0 {names[index]} {names.size - index} km")
  io.save("log", log_text(lines.map(line => line[..])))
  var app = App.new(Logbook.open("log", planned), Zone.new_utc(), minute(75))
  var session = ui.Session.new((columns, 24))
  frame = session.render((edit provider) => with ui.View = edit provider {
    view.show(edit app, minute(75))
  })

  frame.text()
    .lines()
    .map(line => line.words().map(word => Text(word)))
    .filter(words => words.get(2) == some("silent"))
}

test "a long call sign is shortened in its middle, and the figures are whole" {
  names: List<Text> = ["WFP-Flatbed-0231", "WFP-Flatbed-0232"]
  rows = rows_for(names, 80)
  expect rows.map(row => row.last_items(4).join(" ")) == ["1 h 15 min", "1 h 15 min"]
  expect rows.map(row => row[1]) == ["WFP-F…-0231", "WFP-F…-0232"]
  expect rows_for(names, 120).map(row => row[1]) == names
}

test "a call sign that just fits is whole" {
  expect rows_for(["UNHCR-Van-1"], 80)[0][1] == "UNHCR-Van-1"
}
