import ./app { App }
import ./hours
import ./marks { Mark, Marks }
import ./testing/disks { at, utc }

test "the demo tells the same story whenever it's run" {
  now = at(each(0..24) * 7) + 20m
  ranked = App.new(samples(now, utc()), utc()).outlooks
  expect ranked[..3].map(disk => disk.name) == ["/var/spool", "/var/log", "/backup"]
  expect ranked.filter(disk => disk.surge() is not none).map(disk => disk.name) == ["/var/spool"]
  expect ranked[0].verdict_without_surge() is :fits(_)
  expect ranked[1].verdict is :overflows(hour) and hours.start(hour) < now + 7 * 24h
  expect ranked[5].name == "/scratch" and ranked[5].verdict is :fits(_)
  expect ranked[6].name == "/mnt/archive" and ranked[6].verdict == :unknown
}

test "no demo disk has held more than its capacity" {
  for _, history in samples(at(each(0..24)), utc()).disks {
    for hour, peak in history.usage.peaks { expect peak < history.capacities[hour] }
  }
}

test "marking a purge in the demo shows the growth that it hid" {
  var app = App.new(samples(at(each(0..24)) + 20m, utc()), utc())
  builds = app.outlooks.first_where(disk => disk.name == "/srv/builds") else panic("it's there")
  purge =
    builds.cleanups.last_where(cleanup => cleanup.freed < 100 << 30) else panic("it has three")
  app.set_marks(Marks { unusual: [Mark { disk: builds.name, span: purge.span }] })
  expect builds.forecast is some(fooled) and fooled.trend.growth < 15 << 30
  expect app.outlooks[2].name == "/srv/builds"
  expect app.outlooks[2].forecast is some(marked) and marked.trend.growth > 19 << 30
}
