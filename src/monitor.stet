// Connects the interface to a folder's files.
import zone { Zone }
import ./app { App }
import ./feed { Feed }
import ./marks { Mark }
import ./marks_file
import ./view

pub fn samples_path(folder: Path) -> Path { "{folder}/samples.csv" }

fn marks_path(folder: Path) -> Path { "{folder}/marks.json" }

// With `at`, the app shows the disks as they stood then.
pub fn open(folder: Path, at: Moment?, take local_zone: Zone) -> App {
  var samples = Feed.new(at else Clock.now(), is_replay: at is not none)
  samples.read(samples_path(folder))
  App.new(samples, local_zone, marks_file.load(marks_path(folder)))
}

pub fn show(edit app: App, folder: Path) {
  view.show(edit app, (edit current, mark, is_unusual) => {
    save_mark(edit current, folder, mark, is_unusual)
  })
}

// A mark is only shown once it's saved.
fn save_mark(edit app: App, folder: Path, mark: Mark, is_unusual: Bool) {
  marks = marks_file.set(marks_path(folder), mark, is_unusual) catch e {
    app.notice = "The mark wasn't saved: {e}"
    return
  }

  app.notice.clear()
  app.set_marks(marks)
}
