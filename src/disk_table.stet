// Draws the table of disks, in the order that `outlook.rank` has put them in.
import extra/term_ui as ui
import extra/tui { Color, Run, Style }
import ./app { App }
import ./hours
import ./outlook { Outlook, Verdict }
import ./plot { Ink }
import ./words

// The forecast is of usual days. A disk whose usual peak is this close may not fit a busy one.
const close_percent = 90

// On a narrower screen than this, all of the columns would leave no room for the names.
const min_full_width = 72

table Column | title: Str        | width: ui.Length | align: ui.Align {
  disk       | "Disk"            | :fill            | :left
  used       | "Used"            | :fixed(13)       | :right
  capacity   | "Capacity"        | :fixed(10)       | :right
  growth     | "Growth/day"      | :fixed(10)       | :right
  overflow   | " First overflow" | :fixed(22)       | :left
}

pub fn show(edit app: App, width: Size, max_rows: Size) {
  columns = Column.all.filter(column => width >= min_full_width or column is :disk | :overflow)
  count = app.outlooks.size
  selected = ui.table_list(
    "disks",
    columns.map(column => ui.TableColumn {
      title: column.title,
      width: column.width,
      align: column.align,
    }),
    count,
    app.selected,
    height: :fixed(min(count, max_rows) + 1),
    (row, index) => {
      disk = app.outlooks[row]
      column = columns[index]
      ui.label(cell_text(app, disk, column), cell_style(app, disk, column), column.align)
    },
  )
  app.select(selected)
}

// A row's name and overflow as plain text. Control characters come out as they do on the screen.
pub fn line(app: App, disk: Outlook) -> Text {
  text = "{cell_text(app, disk, :disk)}: {cell_text(app, disk, :overflow).trim_start()}"
  tui.format_runs([Run { text }], :plain)
}

fn cell_text(app: App, disk: Outlook, column: Column) -> Text {
  used = disk.history.usage.latest
  match column {
    :disk => if disk.is_stale(app.feed.now) { "(stale) {disk.name}" } else { disk.name }
    :used => "{words.size(used)} {words.percent(used, disk.history.capacity).pad_start(4)}"
    :capacity => "{if disk.extra > 0 { "*" } else { "" }}{words.size(disk.capacity())}"
    :growth => if disk.forecast is some(known) { words.change(known.trend.growth) } else { "" }
    :overflow => "{flag(disk)} {verdict_text(app, disk.verdict)}"
  }
}

fn flag(disk: Outlook) -> Str {
  if disk.surge() is none { "" } else if disk.is_planned() { "~" } else { "!" }
}

fn cell_style(app: App, disk: Outlook, column: Column) -> Style {
  match column {
    :capacity if disk.extra > 0 => Ink.trial.style
    :overflow => Style { color: color_of(app, disk), bold: true }
    else => Style {}
  }
}

pub fn verdict_text(app: App, verdict: Verdict) -> Text {
  match verdict {
    :full => "FULL NOW"
    :overflows(hour) => words.upcoming(hour, app.now(), app.local_zone)
    :fits(percent) => "none, peaks at {percent}%"
    :unknown => "no forecast"
  }
}

pub fn color_of(app: App, disk: Outlook) -> Color {
  match disk.verdict {
    :full => :red
    :overflows(hour) => if hour - app.now() < hours.per_week { :red } else { :yellow }
    :fits(percent) => if percent >= close_percent { :yellow } else { :green }
    :unknown => :usual
  }
}
