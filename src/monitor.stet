// Connects the interface to a folder's files.
import zone { Zone }
import extra/term_ui as ui
import ./app { App }
import ./feed { Feed }
import ./marks { Marking }
import ./marks_file
import ./view

const poll_interval = 2s

pub fn samples_path(folder: Path) -> Path { "{folder}/samples.csv" }

fn marks_path(folder: Path) -> Path { "{folder}/marks.json" }

// With `at`, the app shows the disks as they stood then.
pub fn open(folder: Path, at: Moment?, take local_zone: Zone) -> App {
  var samples = Feed.new(at else Clock.now(), is_replay: at is not none)
  _ = samples.follow(samples_path(folder), samples.now)
  App.new(samples, local_zone, marks_file.load(marks_path(folder)))
}

pub fn show(edit app: App, folder: Path) {
  if ui.every("poll", poll_interval) { poll(edit app, folder) }
  view.show(edit app, (edit current, marking) => save_mark(edit current, folder, marking))
}

// If a file can't be read, the screen keeps what it had and says so. Its clock still runs.
fn poll(edit app: App, folder: Path) {
  var problem: Text? = none
  app.update_feed((edit samples) => {
    now = if samples.is_replay { samples.now } else { Clock.now() }
    _ = samples.follow(samples_path(folder), now) catch e {
      problem = "Not following the samples: {e}"
    }
  })

  // Another monitor may have changed the marks.
  {
    marks = marks_file.load(marks_path(folder))
    if marks != app.marks { app.set_marks(marks) }
  } catch e {
    if problem is none { problem = "Not following the marks: {e}" }
  }

  app.read_problem = problem
}

// A mark is only shown once it's saved.
fn save_mark(edit app: App, folder: Path, marking: Marking) {
  marks = marks_file.set(marks_path(folder), marking) catch e {
    app.notice = "The mark wasn't saved: {e}"
    return
  }

  app.notice.clear()
  app.set_marks(marks)
}
