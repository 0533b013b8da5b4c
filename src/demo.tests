import ./app { App }
import ./disks { at, utc }
import ./hours

test "the demo tells the same story whenever it's run" {
  now = at(each(0..24) * 7) + 20m
  ranked = App.new(samples(now, utc()), utc()).outlooks
  expect ranked[..2].map(disk => disk.name) == ["/var/log", "/backup"]
  expect ranked[0].verdict is :overflows(hour) and hours.start(hour) < now + 7 * 24h
  expect ranked[4].name == "/scratch" and ranked[4].verdict is :fits(_)
  expect ranked[5].name == "/mnt/archive" and ranked[5].verdict == :unknown
}
