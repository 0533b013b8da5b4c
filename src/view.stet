// What the screen shows, and what each key does.
import extra/term_ui as ui
import extra/tui { Run, Style }
import ./app { App, no_surge }
import ./detail
import ./disk_table
import ./feed
import ./marks { Mark, Marking, PlannedMark }

const notice_time = 10s

const keys = [
  ("↑↓", "disk"),
  ("←→", "cleanup"),
  ("u", "unusual"),
  ("p", "planned"),
  ("+-", "try capacity"),
  ("0", "end trial"),
  ("q", "quit"),
]

// This runs again after every key or timer, so change the state only inside a handler.
// `set_mark` is called when the user marks a cleanup or a surge, or takes the mark off.
pub fn show(edit app: App, set_mark: fn(edit App, Marking) = mark_in_memory) {
  title_bar(app)
  ui.with_size((columns, rows) => {
    if app.outlooks.is_empty() {
      ui.text(feed.no_samples)
    } else {
      disk_table.show(edit app, columns, max_rows: max(rows / 3, 1))
      detail.show(app, app.outlooks[app.selected])
    }
  })

  if app.feed.describe_skipped() is some(skipped) { ui.label(skipped, Style { color: :yellow }) }
  if app.read_problem is some(problem) { ui.label(problem, Style { color: :red, bold: true }) }
  if not app.notice.is_empty() {
    ui.label(app.notice, Style { color: :red, bold: true })
    if ui.after(app.notice, notice_time) { app.notice.clear() }
  }

  key_help()
  handle_keys(edit app, set_mark)
}

fn handle_keys(edit app: App, set_mark: fn(edit App, Marking)) {
  if ui.is_pressed(:left) { app.move_cursor(-1) }
  if ui.is_pressed(:right) { app.move_cursor(1) }
  if ui.is_pressed(:char('u')) and app.selected_cleanup() is some(cleanup) {
    mark = Mark { disk: app.outlooks[app.selected].name, span: cleanup.span }
    set_mark(edit app, :unusual(mark, not cleanup.is_unusual))
  }

  if ui.is_pressed(:char('p')) and app.outlooks.get(app.selected) is some(disk) {
    if disk.plan() is some(plan) {
      set_mark(edit app, :planned(PlannedMark { disk: disk.name, plan }, not disk.is_planned()))
    } else {
      app.notice = no_surge
    }
  }

  // = is + without Shift on many keyboards.
  if ui.is_pressed(:char('+')) or ui.is_pressed(:char('=')) { app.change_trial(1) }

  if ui.is_pressed(:char('-')) { app.change_trial(-1) }
  if ui.is_pressed(:char('0')) { app.set_trial(0) }
  if ui.is_pressed(:char('q')) { ui.quit() }
}

// A `set_mark` whose marks last only until the program ends.
pub fn mark_in_memory(edit app: App, marking: Marking) {
  var marks = app.marks
  marks.apply(marking)
  app.set_marks(marks)
}

fn title_bar(app: App) {
  now = app.local_zone.format("%a %-d %b %Y %H:%M %Z", app.feed.now)
  ui.row(() => {
    ui.label("Disk space forecast", Style { bold: true })
    ui.spacer()
    ui.label(if app.feed.is_replay { "as of {now}" } else { now }, Style { dim: true })
  })
}

fn key_help() {
  var runs = List<Run>()
  for (key, action) in keys {
    runs.push(Run { text: key, style: Style { bold: true } })
    runs.push(Run { text: " {action}  ", style: Style { dim: true } })
  }

  ui.styled_text(runs, wraps: false)
}
