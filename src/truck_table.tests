// Reads the table back from whole screens.
import system { FakeDisk }
import ./desk { Desk }
import ./samples { camp_route }

with Fs, Disk, FileInfo, FileControl = FakeDisk.new()

// The words in each row that's on the screen at 09:15. The trucks reported at 08:00, a kilometre
// apart, and the last from km 1.
fn rows_for(names: [Text], columns: Int) -> List<List<Text>> {
  planned = camp_route(names.join(" "), stops: [])
  lines = List.filled_by(names.size, index => "0 {names[index]} {names.size - index} km")
  var desk = Desk.open(planned, lines, 75, (columns, 24))
  desk.frame()
    .text()
    .lines()
    .map(line => line.trim_suffix("┃").words().map(word => Text(word)))
    .filter(words => words.get(2) == some("silent"))
}

test "a long call sign is shortened in its middle, and the figures are whole" {
  names: List<Text> = ["WFP-Flatbed-0231", "WFP-Flatbed-0232"]
  rows = rows_for(names, 80)
  expect rows.map(row => row.last_items(4).join(" ")) == ["1 h 15 min", "1 h 15 min"]
  expect rows.map(row => row[1]) == ["WFP-F…-0231", "WFP-F…-0232"]
  expect rows_for(names, 120).map(row => row[1]) == names
}

test "a call sign that just fits is whole" {
  expect rows_for(["UNHCR-Van-1"], 80)[0][1] == "UNHCR-Van-1"
}

test "wide letters and a scroll bar leave the age whole" {
  expect rows_for(["UN車車a00"], 77)[0][1..].join(" ")
    == "UN車…a00 silent ~38.5 km (30 km/h) 1.0 km 1 h 15 min"
  rows = rows_for(List.filled_by(10, index => "UNaaaa0{index}"), 78)
  expect rows.size < 10 and rows.all(row => row.last_items(4).join(" ") == "1 h 15 min")
}

type Letters = List<u8> where it.size <= 30
type TruckCount = Int where 1 <= it <= 16
type Columns = Int where 77 <= it <= 120  // With fewer, the figures don't fit for any call sign.

// One is two columns wide, and one is a letter and its accent.
const letters: [Str; 4] = ["a", "-", "車", "e\u{301}"]

// With more than about ten trucks, a scroll bar takes a column too.
test "whatever the call signs, the figures are the same, and each sign keeps both its ends" (
  choices: Letters,
  count: TruckCount,
  columns: Columns,
) {
  middle = choices.map(choice => Text(letters[choice % letters.size])).join("")
  names = List.filled_by(count, index => "UN{middle}{index.zero_pad(2)}")
  plain = rows_for(List.filled_by(count, index => "T{index}"), columns)
  for index, row in rows_for(names, columns) {
    expect row[2..] == plain[index][2..]
    match row[1].cut_text("…") {
      (start, some(end)) => {
        expect start.size >= 2 and names[index].starts_with(start)
        expect end.size >= 2 and names[index].ends_with(end) and not end.starts_with("\u{301}")
      }
      (whole, none) => expect whole == names[index]
    }
  }
}
