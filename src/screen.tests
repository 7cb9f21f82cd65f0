// Reads whole screens back as text, on generated logs. Which figures rest on an estimate is worked
// out from the log, and not from the program's own flags.
import system { FakeDisk }
import ./desk { Desk }
import ./samples { sample_route }
import ./scenes { Scene, Step }
import ./situation { Situation }
import ./units

with Fs, Disk, FileInfo, FileControl = FakeDisk.new()

type Screen { lines: List<Text>, steps: List<Step>, at: Int, now: Situation }

// It's tall enough for every row, whatever alerts there are.
fn Screen.of(scene: Scene, at: Int) -> Screen {
  var desk = Desk.open(sample_route(), scene.lines(), at, (80, 30))
  lines = desk.frame().text().lines().map(line => Text(line))
  Screen { lines, steps: scene.steps(), at, now: desk.app.situation }
}

fn Screen.row_with(self, text: Str) -> Size {
  @lines.find_where(line => line.contains(text)) else panic("it doesn't show {text}")
}

// The log has no report from that truck for the screen's moment.
fn Screen.is_estimated(self, name: Str) -> Bool {
  last = @steps.last_where(step => {
    step.time == @at
      and step.sign.name == name.lower_ascii()
      and (step.deed.metres() is not none or step.deed is :withdraw)
  })

  last is none or last?.deed == some(:withdraw)
}

// The words in the table's row for the truck that's at that index in the column.
fn Screen.cells(self, index: Size) -> List<Str> {
  @lines[@row_with("Gap ahead") + 1 + index].words().filter(word => word != "✕")
}

fn Screen.expect_marks_in_table(self) {
  var heard_ahead: Text? = none
  for index, truck in @now.column.placed {
    [_, name, group, position, "km", gap, unit, ..] = @cells(index) else panic("it's a whole row")
    expect name == truck.name and position.starts_with("~") == @is_estimated(name)
    expect (unit == "km") == (group != "silent" and heard_ahead is not none)
    if group == "silent" { continue }
    if heard_ahead is some(ahead) {
      expect gap.starts_with("~") == (@is_estimated(name) or @is_estimated(ahead))
    }

    heard_ahead = Text(name)
  }
}

// Any truck that's estimated might really be at either end.
fn Screen.expect_mark_on_length(self) {
  expect @lines[@row_with("The column is ")].contains("The column is ~")
    == @now.column.placed.any(truck => @is_estimated(truck.name))
}

// A picture spreads `length` metres from `start` over the cells before its end mark.
fn Screen.expect_marks_in_picture(self, end_mark: Char, start: Int, length: Int) {
  cells = @lines[@row_with("{end_mark}")].char_list()[1..]
  last_cell = (cells.find(end_mark) else panic("the row has it")) - 1
  cell_of = @now.column.placed.map(truck => {
    (2 * (truck.fix.position - start) * last_cell + length) / (2 * length)
  })

  for index, truck in @now.column.placed {
    mark = cells[cell_of[index]]
    expect mark is '●' | '○' | '?' | '◆'
    if @is_estimated(truck.name) { expect mark != '●' }
  }

  for cell, mark in cells {
    if mark is '●' | '○' | '?' { expect cell_of.has(cell) }
  }
}

test "every distance that rests on an estimate has its mark, and no other does" (scene: Scene) {
  for at in [0, scene.steps().last()?.time else 0, 6, 12, 24] {
    screen = Screen.of(scene, at)
    placed = screen.now.column.placed
    if placed.is_empty() { continue }
    screen.expect_marks_in_table()
    screen.expect_mark_on_length()
    screen.expect_marks_in_picture('┤', 0, 100_000)
    length = max(placed[0].fix.position - placed[placed.size - 1].fix.position, 4000)
    screen.expect_marks_in_picture('▶', placed[0].fix.position - length, length)
  }
}

// Reads a figure such as "~12.5".
fn metres_in(figure: Str) -> Int {
  units.parse_km(figure.trim_prefix("~")) else panic("{figure} isn't a distance")
}

test "every truck has a row, with its position, its group and any gap that's too wide" (
  scene: Scene,
) {
  for at in 0..=30 by 6 {
    screen = Screen.of(scene, at)
    first_row = screen.row_with("Gap ahead") + 1
    for index, truck in screen.now.column.placed {
      (cells, link) = (screen.cells(index), screen.now.links[index])
      expect -50 < metres_in(cells[3]) - truck.fix.position <= 50
      expect cells[2] == if link is some(heard) { "{heard.group}" } else { "silent" }
      expect screen.lines[first_row + index].contains("✕") == ((link?.gap else 0) > 4000)
      if link?.gap is some(gap) { expect gap <= metres_in(cells[5]) < gap + 100 }
    }

    for index, name in screen.now.column.unheard {
      expect screen.cells(screen.now.column.placed.size + index)[1] == name
    }
  }
}

// The time that follows `phrase` in the advice, which has to be marked: "~5 min" or "~1 h 05 min".
fn span_after(phrase: Str, advice: Str) -> Duration? {
  words = (try advice.cut_text(phrase).1).words().list()
  count = words[0].strip_prefix("~")?.to_int() else panic("it isn't marked in: {advice}")
  if words[1] != "h" { return 1m * count }
  1h * count + 1m * (words[2].to_int() else panic("it has no minutes"))
}

fn expect_rounded_up(shown: Duration?, time: Duration) {
  expect shown is some(span) and time <= span < time + 1m
}

// The scenes begin on Monday 1 March, and the longest wait is for 50 km at 1 km/h.
const days: [Str; 3] = ["", " on Tue 2 Mar", " on Wed 3 Mar"]

test "every time in the advice is marked, and none is early" (scene: Scene) {
  for at in 0..=30 by 6 {
    screen = Screen.of(scene, at)
    :regroup(_, wait) | :holding(_, wait) = screen.now.advice else continue

    // A long sentence wraps.
    advice = screen.lines[screen.row_with("with room for")..screen.row_with("Gap ahead")]
      .map(line => line.trim())
      .join(" ")

    // Once the leader is at a hold, the advice counts the trucks in instead.
    is_on_the_way = screen.now.advice is :regroup(_, _) or wait.leader_due_in > 0s
    if is_on_the_way {
      expect_rounded_up(span_after("gets there in ", advice), wait.leader_due_in)
    }

    expect advice.contains("needn't wait")
      == (is_on_the_way and wait.length == 0s and wait.doubtful.is_empty())
    expect advice.contains("may be much longer") != wait.doubtful.is_empty()
    if wait.length == 0s { continue }

    expect_rounded_up(span_after("waits ", advice) else span_after("It's ", advice), wait.length)
    minutes = 8 * 60 + at + (wait.leader_due_in + wait.length).ms().ceil_div(60_000)
    clock = "{(minutes / 60 % 24).zero_pad(2)}:{(minutes % 60).zero_pad(2)}"
    last_truck = screen.now.column.placed[wait.last_truck].name
    expect advice.contains("for {last_truck}, until ~{clock}{days[minutes / (24 * 60)]}.")
  }
}
