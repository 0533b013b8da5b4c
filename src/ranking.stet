// The table of disks, with the first to overflow at the top.
import extra/term_ui as ui
import extra/tui { Color, Style }
import ./app { App }
import ./hours
import ./outlook { Outlook, Verdict }
import ./plot { Ink }
import ./words

// A disk whose latest sample is older than this is flagged.
const stale_hours = 12

// The forecast is of usual days. A disk whose usual peak is this close may not fit a busy one.
const close_percent = 90

const columns = [
  ui.TableColumn { title: "Disk" },
  ui.TableColumn { title: "Used", width: :fixed(13), align: :right },
  ui.TableColumn { title: "Capacity", width: :fixed(10), align: :right },
  ui.TableColumn { title: "Growth/day", width: :fixed(10), align: :right },
  ui.TableColumn { title: " First overflow", width: :fixed(22) },
]

pub fn show(edit app: App, max_rows: Size) {
  count = app.outlooks.size
  height: ui.Length = :fixed(min(count, max_rows) + 1)
  selected = ui.table_list("disks", columns, count, app.selected, height: height, (row, column) => {
    disk = app.outlooks[row]
    ui.label(cell_text(app, disk, column), cell_style(app, disk, column), columns[column].align)
  })

  app.select(selected)
}

fn cell_text(app: App, disk: Outlook, column: Size) -> Text {
  (used, capacity) = (disk.history.usage.latest, disk.capacity())
  match column {
    0 => if is_stale(app, disk) { "(stale) {disk.name}" } else { disk.name }
    1 => "{words.size(used)} {words.percent(used, disk.history.capacity).pad_start(4)}"
    2 => if disk.extra > 0 { "*{words.size(capacity)}" } else { words.size(capacity) }
    3 => if disk.forecast is some(known) { words.change(known.growth) } else { "" }
    else => " {verdict_text(app, disk.verdict)}"
  }
}

fn cell_style(app: App, disk: Outlook, column: Size) -> Style {
  match column {
    2 if disk.extra > 0 => Ink.trial.style
    4 => Style { color: color_of(app, disk), bold: true }
    else => Style {}
  }
}

pub fn is_stale(app: App, disk: Outlook) -> Bool {
  app.feed.now - disk.history.usage.latest_at > 1h * stale_hours
}

pub fn verdict_text(app: App, verdict: Verdict) -> Text {
  match verdict {
    :full => "FULL NOW"
    :overflows(hour) => words.upcoming(hour, app.now(), app.local_zone)
    :fits(percent) => "none, peaks at {percent}%"
    :unknown => "no forecast"
  }
}

pub fn color_of(app: App, disk: Outlook) -> Color {
  match disk.verdict {
    :full => :red
    :overflows(hour) => if hour - app.now() < hours.per_week { :red } else { :yellow }
    :fits(percent) => if percent >= close_percent { :yellow } else { :green }
    :unknown => :usual
  }
}
