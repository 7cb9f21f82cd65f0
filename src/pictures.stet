// Two pictures, each of two rows: the whole route with its stops, and a close-up of the column with
// its radio links. In both, the convoy drives to the right.
import unicode
import extra/tui { Frame, Style }
import ./column
import ./placing { Placed }
import ./route { Route, Stop }
import ./situation { Situation }
import ./styles
import ./units { Metres }
import ./verdict { Verdict, judge }

// The columns that are kept for the last label, to the right of each line.
const margin = 10

// Spreads `length` metres of road, beginning at `start`, over the columns from 0 to `last_column`.
type Scale { start: Int, length: Int, last_column: Int }

fn Scale.column(self, position: Metres) -> Int {
  ((position - @start) * @last_column + @length / 2) / @length
}

// Trucks that share a cell get the mark of the least certain, so that an estimate can't hide behind
// a report.
fn mark_for(trucks: [Placed]) -> Str {
  claim if trucks.any(truck => truck.fix.is_estimate) { result != "●" }

  if trucks.any(truck => truck.is_silent) { return "?" }
  if trucks.any(truck => truck.fix.is_estimate) { "○" } else { "●" }
}

fn draw_line(edit frame: Frame, row: Int, from: Int, to: Int, stroke: Str, style: Style) {
  for column in from..=to { frame.put(column, row, stroke, style) }
}

pub fn draw_route(edit frame: Frame, now: Situation, route: Route) {
  if frame.columns <= margin { return }
  scale = Scale { start: 0, length: route.length, last_column: frame.columns - margin }
  draw_line(edit frame, 0, 0, scale.last_column, "─", styles.faint)
  frame.put(scale.last_column + 1, 0, "┤ {(route.length + 500) / 1000} km", styles.faint)

  for slow in now.road.slow() {
    draw_line(edit frame, 0, scale.column(slow.from), scale.column(slow.to - 1), "≈", styles.plain)
  }

  chosen = now.advice.stop()
  var verdicts = judge(route.stops, now.column)
  for judged in verdicts {
    mark = if judged.has_room { "◇" } else { "×" }
    frame.put(scale.column(judged.stop.at), 0, mark, stop_style(judged, chosen))
  }

  var index = 0
  for together in now.column.placed.chunks_by(truck => scale.column(truck.fix.position)) {
    column = scale.column(together[0].fix.position)
    frame.put(column, 0, mark_for(together), styles.truck(now.links[index]))
    index += together.size
  }

  if chosen is some(stop) { frame.put(scale.column(stop.at), 0, "◆", styles.chosen) }

  // Where names would overlap, the chosen stop comes first, and then others that would do.
  var taken = List<(Int, Int)>()
  verdicts.sort_by(judged => {
    (some(judged.stop) != chosen, not judged.will_do(), judged.reached is not :not_yet)
  })

  for judged in verdicts {
    stop = judged.stop
    label = "{stop.name} ({stop.room})"
    width = tui.display_width(label)
    start = max(min(scale.column(stop.at) - width / 2, frame.columns - width), 0)
    if taken.any(((from, to)) => start <= to and from <= start + width) { continue }
    taken.push((start, start + width))
    frame.put(start, 1, label, stop_style(judged, chosen))
  }
}

fn stop_style(judged: Verdict, chosen: Stop?) -> Style {
  if some(judged.stop) == chosen { return styles.chosen }
  if judged.will_do() { styles.plain } else { styles.faint }
}

pub fn draw_column(edit frame: Frame, now: Situation, range: Metres) {
  if frame.columns <= margin { return }
  column_length = now.column.length() else return

  // It's never closer than one radio's range, so that trucks which are parked together look it.
  length = max(column_length, range)
  start = now.column.placed[0].fix.position - length
  scale = Scale { start, length, last_column: frame.columns - margin }
  frame.put(scale.last_column + 1, 1, "▶", styles.truck(now.links[0]))
  marks = Set.of(now.column.placed.map(truck => scale.column(truck.fix.position)))
  for index, truck in now.column.placed {
    gap = now.links[index]?.gap else continue
    (from, to) = (scale.column(truck.fix.position), scale.column(Metres(truck.fix.position + gap)))
    style = styles.gap(gap, range)
    draw_line(edit frame, 1, from, to, if gap > range { "·" } else { "━" }, style)
    if gap > range and gap_label(from, to, marks) is some((column, label)) {
      frame.put(column, 1, label, style)
    }
  }

  draw_trucks(edit frame, now, scale)
}

// The longest label that fits between the trucks' `marks`, and where it starts. That's as near to
// the middle of the gap as it can be.
fn gap_label(from: Int, to: Int, marks: Set<Int>) -> (Int, Text)? {
  labels: List<Str> = if to - from > 18 { [" ✕ out of range ", "✕"] } else { ["✕"] }
  for label in labels {
    width = tui.display_width(label)
    var starts = List<Int>(), free = 0
    for column in from..to {
      free = if marks.has(column) { 0 } else { free + 1 }
      if free >= width { starts.push(column + 1 - width) }
    }

    middle = (from + to + 1 - width) / 2
    if starts.min_by(start => (start - middle).abs()) is some(start) { return (start, Text(label)) }
  }

  none
}

// Trucks that share a cell are named after the first, as in "Alpha+2". Where a name doesn't fit,
// the truck's number in the table stands for it, unless that could be taken for a call sign.
fn draw_trucks(edit frame: Frame, now: Situation, scale: Scale) {
  has_numbered_truck = now.column.placed.any(truck => begins_with_digit(truck.name))
    or now.column.unheard.any(begins_with_digit)
  var index = 0, next_label = frame.columns + 1
  for together in now.column.placed.chunks_by(truck => scale.column(truck.fix.position)) {
    (first, style) = (together[0], styles.truck(now.links[index]))
    column = scale.column(first.fix.position)
    frame.put(column, 1, mark_for(together), style)

    others = if together.size > 1 { "+{together.size - 1}" } else { "" }
    var labels: List<Text> = ["{first.name}{others}"]
    if not has_numbered_truck { labels.push("{index + 1}{others}") }
    if labels.first_where(label => column + tui.display_width(label) < next_label) is some(label) {
      frame.put(column, 0, label, style)
    }

    next_label = column
    index += together.size
  }
}

fn begins_with_digit(name: Str) -> Bool {
  name.chars.first() is some(first) and unicode.is_digit(first)
}
