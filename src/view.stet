// What the screen shows, and what each key does.
import extra/term_ui as ui
import extra/tui { Style }
import ./app { App }
import ./words

const columns = [
  ui.TableColumn { title: "Disk" },
  ui.TableColumn { title: "Used", width: :fixed(13), align: :right },
  ui.TableColumn { title: "Capacity", width: :fixed(9), align: :right },
]

// This runs again after every key or timer, so change the state only inside a handler.
pub fn show(edit app: App) {
  selected = ui.table_list("disks", columns, app.names.size, app.selected, (row, column) => {
    name = app.names[row]
    history = app.feed.disks[name]
    used = history.usage.latest
    text = match column {
      0 => name
      1 => "{words.size(used)} {words.percent(used, history.capacity).pad_start(4)}"
      else => words.size(history.capacity)
    }

    ui.label(text, align: columns[column].align)
  })

  app.select(selected)

  if app.feed.last_bad_line is some(bad) {
    skipped = app.feed.bad_line_count.with_noun("line", "lines")
    ui.label("Skipped {skipped}: line {bad.number} {bad.problem.message}", Style { color: :yellow })
  }

  if ui.is_pressed(:char('q'), help: "quit") { ui.quit() }
  ui.key_help()
}
