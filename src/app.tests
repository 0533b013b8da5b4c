import io
import system { FakeDisk }
import ./marks { Mark }
import ./sample
import ./testing/disks { at, gib, monday, sample_at, usual, utc }

with Fs, Disk, FileInfo, FileControl = FakeDisk.new()

const last_hour = 125

// Records a `usual` disk up to `last_hour`.
fn record(name: Str, capacity: Int) {
  file = io.open_to_write("samples")
  for hour in 0..=last_hour {
    file.add(sample.line(sample_at(hour, usual(hour), capacity, name)))
  }
}

fn poll(edit app: App, hour: Int) {
  app.update_feed((edit samples) => {
    _ = samples.follow("samples", at(hour)) catch _ {}
  })
}

fn trials(app: App) -> List<(Text, Int)> { app.outlooks.map(disk => (disk.name, Int(disk.extra))) }

test "a trial stays with its disk through marks, new disks and new hours" {
  record("a", 183 * gib)
  record("b", 190 * gib)
  var app = App.new(Feed.new(at(last_hour)), utc())
  poll(edit app, last_hour)
  app.set_trial(64 * gib)
  expect trials(app) == [("b", 0), ("a", 64 * gib)]

  span = Span { from: monday + 25, to: monday + 26 }
  app.set_marks(Marks { unusual: [Mark { disk: "a", span }] })
  record("c", 180 * gib)
  poll(edit app, last_hour + each(0, 1))
  expect trials(app) == [("c", 0), ("b", 0), ("a", 64 * gib)] and app.selected == 2
}

test "the forecasts move on with the hour, even if the samples can't be read" {
  record("a", 900 * gib)
  var app = App.new(Feed.new(at(last_hour)), utc())
  poll(edit app, last_hour)
  if each(false, true) { io.remove("samples") }
  poll(edit app, last_hour + 1)
  expect app.outlooks[0].forecast?.start == monday + last_hour + 1
}
