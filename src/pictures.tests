import ./convoy { Convoy }
import ./entry
import ./samples { camp_route, convoy_after, log_text, minute, sample_route }

fn rows(frame: Frame) -> List<Text> { frame.text().lines().map(line => Text(line.trim_end())) }

fn route_picture(lines: [Text], now: Int) -> List<Text> {
  var frame = Frame.new((60, 2))
  draw_route(edit frame, Situation.at(convoy_after(lines), minute(now)), sample_route())
  rows(frame)
}

fn column_picture(lines: [Text], now: Int) -> List<Text> {
  var frame = Frame.new((50, 2))
  draw_column(edit frame, Situation.at(convoy_after(lines), minute(now)), 4000)
  rows(frame)
}

test "the route shows the trucks, and which stops have room" {
  expect route_picture(["0 Alpha 10 km", "2 Bravo 4 km"], 2) == [
    "──●───○───×────◆──────────────◇────────────────────┤ 100 km",
    "           Farm (3)      Bridge (9)",
  ]
}

test "a stop with room for exactly the head count has room" {
  expect route_picture(["0 Alpha 40 km"], 0)[0].starts_with("──────────×────◇────●")
}

test "slow road is drawn however short, but not over a truck or a stop" {
  lines: List<Text> = [
    "0 Alpha 24 km",
    "0 slow from 16 km to 34 km at 12 km/h",
    "0 slow from 50 km to 50.001 km at 29 km/h",
    "0 slow from 58 km to 63 km at 12 km/h",
    "0 slow from 99.999 km to 100 km at 1 km/h",
    "1 slow from 80 km to 90 km at 1 km/h",
  ]

  expect route_picture(lines, 0)[0] == "────────≈≈×≈●≈≈◆≈≈───────≈───≈◇≈──────────────────≈┤ 100 km"
}

test "the close-up shows the links, and where they're broken" {
  expect column_picture(["0 Alpha 9 km", "2 Bravo 7 km", "2 Charlie 0 km"], 2) == [
    "Charlie                     Bravo       Alpha",
    "●····· ✕ out of range ······●━━━━━━━━━━━○▶",
  ]
}

test "a silent truck has no link, and trucks that are side by side share a label" {
  expect column_picture(["0 Charlie 0 km", "12 Alpha 8 km", "12 Bravo 8 km"], 12) == [
    "                    Charlie             Alpha+1",
    "                    ?                   ●▶",
  ]
}

test "a name that doesn't fit gives way to the truck's number" {
  expect column_picture(["0 Alpha 8 km", "0 Bravo 7.7 km"], 0)[0].trim() == "2  Alpha"
}

test "a cell that holds an estimate isn't drawn as a report" {
  lines: List<Text> = ["0 Bravo 9.5 km", "1 Alpha 10.01 km"]
  expect column_picture(lines, 1)[1].trim() == "○▶" and not route_picture(lines, 1)[0].contains("●")
}

// It's minute 0, and radios reach 3 km.
fn situation_of(trucks: Str, lines: [Text]) -> Situation {
  var convoy = Convoy.new(camp_route(trucks, stops: []))
  for line in log_text(lines).lines() { convoy.apply(entry.parse(line)) }
  Situation.at(convoy, minute(0))
}

// It's as wide as on a screen of 80 columns.
fn close_up(trucks: Str, lines: [Text]) -> List<Text> {
  var frame = Frame.new((78, 2))
  draw_column(edit frame, situation_of(trucks, lines), 3000)
  rows(frame)
}

test "with numbers as call signs, no truck is labelled with its row's" {
  var lines: List<Text> = ["0 3 5 km"]
  for index, name in [1, 2, 12, 11, 10, 4, 5, 6, 7, 8, 9] {
    lines.push("0 {name} {units.exact_km(19_000 - 400 * index)} km")
  }

  expect close_up("1 2 3 4 5 6 7 8 9 10 11 12", lines) == [
    "3                                                9  7 6 5 4       2 1",
    "●················ ✕ out of range ················●━●●━●━●━●━●━●━●━●━●▶",
  ]
}

test "a silent truck isn't drawn over a gap's label" {
  lines: List<Text> = ["0 Alpha 10 km", "0 Charlie 4.3 km", "-15 Bravo 7 km", "-11 Bravo 7 km"]
  expect close_up("Alpha Bravo Charlie", lines)[1]
    == "●·······························? ✕ out of range ···················●▶"
}

// A truck is `at` that many times 100 m. A silent one has stopped there.
data Parked { at: u8, is_silent: Bool }
type Trucks = List<Parked> where 1 <= it.size <= 12

data Drawn { placed: List<Placed>, cells: List<Int>, labels: Text, line: List<Char> }

// The last call sign belongs to a truck that has never reported.
fn draw(trucks: Trucks, name_for: fn(Int) -> Text) -> Drawn {
  names = List.filled_by(trucks.size + 1, number => name_for(number))
  var lines = List<Text>()
  for index, truck in trucks {
    for time in if truck.is_silent { [-15, -11] } else { [0, 0] } {
      lines.push("{time} {names[index]} {units.exact_km(Int(truck.at) * 100)} km")
    }
  }

  placed = situation_of(names.join(" "), lines).column.placed
  length = max(placed[0].fix.position - placed[placed.size - 1].fix.position, 3000)
  start = placed[0].fix.position - length
  cells = placed.map(truck => (2 * (truck.fix.position - start) * 68 + length) / (2 * length))
  picture = close_up(names.join(" "), lines)
  Drawn { placed, cells, labels: picture[0], line: picture[1].char_list() }
}

test "if a call sign begins with a digit, every label is that of the truck under it" (
  trucks: Trucks,
  numbered: u8,
  are_all_numbered: Bool,
) {
  Drawn { placed, cells, labels, .. } = draw(trucks, index => {
    has_number = are_all_numbered or index == numbered % (trucks.size + 1)
    if has_number { "{index * 5 % 13 + 1}" } else { "Truck{index}" }
  })

  var expected = ""
  for index in reverse 0..placed.size {
    if index > 0 and cells[index - 1] == cells[index] { continue }
    others = cells.count(cell => cell == cells[index]) - 1
    label = if others > 0 { "{placed[index].name}+{others}" } else { placed[index].name }
    end = if index > 0 { cells[index - 1] - 1 } else { 78 }
    if cells[index] + label.size <= end { expected = expected.pad_end(cells[index]) + label }
  }

  expect labels == expected
}

test "a gap that's out of range has a whole label, if it has a free cell" (trucks: Trucks) {
  Drawn { placed, cells, line, .. } = draw(trucks, index => "T{index}")
  for cell in cells { expect line[cell] is '●' | '?' }

  heard = List.filled_by(placed.size, index => index).filter(index => not placed[index].is_silent)
  for pair in 1..heard.size {
    (ahead, behind) = (heard[pair - 1], heard[pair])
    between = line[cells[behind]..cells[ahead]].map(mark => "{mark}").join("")
    is_split = placed[ahead].fix.position - placed[behind].fix.position > 3000
    has_free_cell = between.chars.any(mark => mark is not '●' | '?')
    rest = between.replace(" ✕ out of range ", "✕")
    expect rest.count("✕") == Int(is_split and has_free_cell)
    expect rest.chars.all(mark => mark is '●' | '?' | '✕' | '·' | '━')
  }
}
