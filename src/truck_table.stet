// The table that has a row for each truck in the head count.
import extra/term_ui as ui
import extra/tui { Run, Style }
import ./app { App }
import ./styles
import ./wording

table Field | title: Str  | width: Size | align: ui.Align {
  order     | "#"         | 3           | :right
  truck     | "Truck"     | 7           | :left
  group     | "Group"     | 6           | :left
  position  | "Position"  | 10          | :right
  gap       | "Gap ahead" | 11          | :right
  pace      | "Pace"      | 10          | :right
  reported  | "Reported"  | 9           | :right
  age       | "Ago"       | 11          | :right
}

pub fn show(edit app: App) {
  longest_name = app.row_names().map(name => tui.display_width(name)).max() else 0
  columns = Field.all.map(field => {
    width = if field is :truck { max(field.width, longest_name) } else { field.width }
    ui.TableColumn { title: field.title, width: :fixed(width), align: field.align }
  })

  count = app.situation.column.head_count()
  selected = ui.table_list("trucks", columns, count, app.selected_row(), (row, column) => {
    field = Field.all[column]
    run = if row < app.situation.column.placed.size {
      placed_cell(app, row, field)
    } else {
      unheard_cell(app.situation.column.unheard[row - app.situation.column.placed.size], field)
    }

    ui.label(run.text, style: run.style, align: field.align)
  })

  app.select_row(selected)
}

fn placed_cell(app: App, row: Size, field: Field) -> Run {
  claim if field is :position {
    result.text.starts_with("~") == app.situation.column.placed[row].fix.is_estimate
  }

  now = app.situation
  truck = now.column.placed[row]
  link = now.links[row]
  style = if truck.is_silent { styles.caution } else { styles.plain }
  match field {
    :order => Run { text: "{row + 1}", style }
    :truck => Run { text: truck.name, style: styles.truck(link) }
    :group => Run {
      text: if link is some(heard) { "{heard.group}" } else { "silent" },
      style: styles.truck(link),
    }
    :position => Run { text: wording.position(truck), style }
    :gap => gap_cell(app, row)
    :pace => {
      is_setter = now.pace_setter == some(row)
      Run {
        text: (if is_setter { "» " } else { "" }) + wording.pace(truck.fix.pace, app.route()),
        style: Style { ..style, bold: is_setter },
      }
    }
    :reported => Run { text: "{wording.km(truck.fix.last_report.value)} km", style }
    :age => Run { text: wording.age(now.column.moment - truck.fix.last_report.time), style }
  }
}

fn gap_cell(app: App, row: Size) -> Run {
  // A gap is marked if the truck at either end of it is estimated.
  spec placed = app.situation.column.placed
  claim if app.situation.links[row]?.gap is not none {
    every ahead in 0..row {
      if not placed[ahead].is_silent
          and placed[ahead + 1..row].all(truck => truck.is_silent)
          and (placed[ahead].fix.is_estimate or placed[row].fix.is_estimate) {
        result.text.starts_with("~") or result.text.starts_with("✕ ~")
      }
    }
  }

  now = app.situation
  gap = now.links[row]?.gap else return Run { text: "" }
  ahead = now.column.placed[..row].last_where(truck => not truck.is_silent)
    else panic("a gap has a truck at each end")
  is_estimate = ahead.fix.is_estimate or now.column.placed[row].fix.is_estimate
  range = app.route().radio_range
  Run {
    text: (if gap > range { "✕ " } else { "" })
      + wording.marked("{wording.gap_km(gap)} km", is_estimate),
    style: styles.gap(gap, range),
  }
}

fn unheard_cell(name: Str, field: Field) -> Run {
  text: Text = match field {
    :truck => name
    :order | :position => "?"
    :group => "silent"
    :gap | :pace | :age => ""
    :reported => "never"
  }

  Run { text, style: styles.caution }
}
