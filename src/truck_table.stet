// The table that has a row for each truck in the head count.
import unicode
import extra/term_ui as ui
import extra/tui { Run, Style }
import ./app { App }
import ./styles
import ./wording

table Field | title: Str  | width: Size | align: ui.Align {
  order     | "#"         | 3           | :right
  truck     | "Truck"     | 7           | :left
  group     | "Group"     | 6           | :left
  position  | "Position"  | 10          | :right
  gap       | "Gap ahead" | 11          | :right
  pace      | "Pace"      | 10          | :right
  reported  | "Reported"  | 9           | :right
  age       | "Ago"       | 11          | :right
}

pub fn show(edit app: App) {
  ui.with_size((columns, rows) => show_rows(edit app, name_width(app, columns, rows)))
}

// The call signs get what they need, out of the room that the figures leave.
fn name_width(app: App, columns: Size, rows: Size) -> Size {
  names = app.row_names()
  longest = names.map(name => tui.display_width(name)).max() else 0

  // There's a space between columns, and a scroll bar unless the heading and every row fit.
  others = Field.all.filter(field => field is not :truck).sum(field => field.width + 1)
  scroll_bar = if names.size < rows { 0 } else { 1 }
  max(Field.truck.width, min(longest, columns - others - scroll_bar))
}

// Call signs often differ only at one end, so it's the middle that goes.
fn shortened(name: Str, width: Size) -> Text {
  if tui.display_width(name) <= width { return name }
  start = unicode.truncate(name, width / 2, ellipsis: "")
  start + unicode.truncate_start(name, width - tui.display_width(start))
}

fn show_rows(edit app: App, for_name: Size) {
  columns = Field.all.map(field => {
    width = if field is :truck { for_name } else { field.width }
    ui.TableColumn { title: field.title, width: :fixed(width), align: field.align }
  })

  count = app.situation.column.head_count()
  selected = ui.table_list("trucks", columns, count, app.selected_row(), (row, column) => {
    field = Field.all[column]
    run = if row < app.situation.column.placed.size {
      placed_cell(app, row, field)
    } else {
      unheard_cell(app.situation.column.unheard[row - app.situation.column.placed.size], field)
    }

    text = if field is :truck { shortened(run.text, for_name) } else { run.text }
    ui.label(text, style: run.style, align: field.align)
  })

  app.select_row(selected)
}

fn placed_cell(app: App, row: Size, field: Field) -> Run {
  claim if field is :position {
    result.text.starts_with("~") == app.situation.column.placed[row].fix.is_estimate
  }

  now = app.situation
  truck = now.column.placed[row]
  link = now.links[row]
  style = if truck.is_silent { styles.caution } else { styles.plain }
  match field {
    :order => Run { text: "{row + 1}", style }
    :truck => Run { text: truck.name, style: styles.truck(link) }
    :group => Run {
      text: if link is some(heard) { "{heard.group}" } else { "silent" },
      style: styles.truck(link),
    }
    :position => Run { text: wording.position(truck), style }
    :gap => gap_cell(app, row)
    :pace => {
      is_setter = now.pace_setter == some(row)
      Run {
        text: (if is_setter { "» " } else { "" }) + wording.pace(truck.fix, now.road),
        style: Style { ..style, bold: is_setter },
      }
    }
    :reported => Run { text: "{wording.km(truck.fix.last_report.value)} km", style }
    :age => Run { text: wording.age(now.column.moment - truck.fix.last_report.time), style }
  }
}

fn gap_cell(app: App, row: Size) -> Run {
  // A gap is marked if the truck at either end of it is estimated.
  spec placed = app.situation.column.placed
  claim if app.situation.links[row]?.gap is not none {
    every ahead in 0..row {
      if not placed[ahead].is_silent
          and placed[ahead + 1..row].all(truck => truck.is_silent)
          and (placed[ahead].fix.is_estimate or placed[row].fix.is_estimate) {
        result.text.starts_with("~") or result.text.starts_with("✕ ~")
      }
    }
  }

  now = app.situation
  gap = now.links[row]?.gap else return Run { text: "" }
  ahead = now.column.placed[..row].last_where(truck => not truck.is_silent)
    else panic("a gap has a truck at each end")
  is_estimate = ahead.fix.is_estimate or now.column.placed[row].fix.is_estimate
  range = app.route().radio_range
  Run {
    text: (if gap > range { "✕ " } else { "" })
      + wording.marked("{wording.gap_km(gap)} km", is_estimate),
    style: styles.gap(gap, range),
  }
}

fn unheard_cell(name: Str, field: Field) -> Run {
  text: Text = match field {
    :truck => name
    :order | :position => "?"
    :group => "silent"
    :gap | :pace | :age => ""
    :reported => "never"
  }

  Run { text, style: styles.caution }
}
