// What the screen shows, and what each key does.
import extra/term_ui as ui
import extra/tui { Style }
import ./app { App }
import ./detail
import ./feed
import ./ranking

// This runs again after every key or timer, so change the state only inside a handler.
pub fn show(edit app: App) {
  title_bar(app)
  ui.with_size((_, rows) => {
    if app.outlooks.is_empty() {
      ui.text("There are no samples from the last {feed.remembered_days} days.")
    } else {
      ranking.show(edit app, max_rows: max(rows / 3, 1))
      detail.show(app, app.outlooks[app.selected])
    }
  })

  if app.feed.last_bad_line is some(bad) {
    skipped = app.feed.bad_line_count.with_noun("line", "lines")
    ui.label("Skipped {skipped}: line {bad.number} {bad.problem.message}", Style { color: :yellow })
  }

  // = is + without Shift on many keyboards.
  if ui.is_pressed(:char('+'), help: "try more") or ui.is_pressed(:char('=')) {
    app.change_trial(1)
  }

  if ui.is_pressed(:char('-'), help: "less") { app.change_trial(-1) }
  if ui.is_pressed(:char('0'), help: "reset") { app.set_trial(0) }
  if ui.is_pressed(:char('q'), help: "quit") { ui.quit() }
  ui.key_help()
}

fn title_bar(app: App) {
  now = app.local_zone.format("%a %-d %b %Y %H:%M %Z", app.feed.now)
  ui.row(() => {
    ui.label("Disk space forecast", Style { bold: true })
    ui.spacer()
    ui.label(if app.feed.is_replay { "as of {now}" } else { now }, Style { dim: true })
  })
}
