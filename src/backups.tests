// What's said of a disk whose backups are queued, and so start at a different time each night.
import ./disks { gib, monday }
import ./month { day, growth_of, january, look, overflows_between, ramp, wednesday, week }
import ./outlook { Outlook }

// Nights count from Monday 14 December.
fn night_of(minute: Int) -> Int { (minute - week) / day }

fn is_saturday(minute: Int) -> Bool { night_of(minute) % 7 == 5 }

// A disk that held `first` GiB on 14 December, and gains `gain` GiB a day.
fn steady(minute: Int, first: Int, gain: Int) -> Int {
  first * gib + (minute - week) * gain * gib / day
}

// How long ago this night's job started, if it starts at these minutes of the day in turn.
fn since_start(minute: Int, starts: [Int]) -> Int {
  minute % day - starts[night_of(minute) % starts.size]
}

// A job that holds `size` GiB for half an hour each night.
fn backup(minute: Int, starts: [Int], size: Int) -> Int {
  if 0 <= since_start(minute, starts) < 30 { size * gib } else { 0 }
}

const queued = [15, 180, 165, 135, 120, 45, 90, 225]

test "a nightly backup that starts at a different time each night counts once" {
  disk = look(wednesday, minute => 600 * gib + backup(minute, queued, 250))
  expect growth_of(disk) == 0.0 and disk.verdict == :fits(85)
}

test "so does one that builds up over an hour" {
  disk = look(wednesday, minute => {
    since = since_start(minute, queued)
    600 * gib + if since < 60 { ramp(since, -5, 60, 250 * gib) } else { 0 }
  })

  expect growth_of(disk) == 0.0 and disk.verdict == :fits(85)
}

test "so does one that comes on top of the day's swell" {
  disk = look(wednesday, minute => {
    swollen = ramp((minute - 5 * 60) % day, 3 * 60, 12 * 60, 100 * gib)
    steady(minute, 601, 2) + swollen + backup(minute, queued, 150)
  })

  // That's from 26 to 28 February.
  expect growth_of(disk) == 2.0 and overflows_between(disk, january(57, 0), january(59, 23))
}

test "a second job that runs at the same time on Saturdays adds to it" {
  disk = look(wednesday, minute => {
    second = if is_saturday(minute) and minute % day < 6 * 60 { 175 * gib } else { 0 }
    steady(minute, 500, 2) + backup(minute, queued, 250) + second
  })

  expect growth_of(disk) == 2.0 and overflows_between(disk, january(23, 0), january(23, 4))
}

test "the peak that it overflows in needs only what one backup does" {
  disk = look(
    january(12, 2, 55),
    minute => steady(minute, 70, 1) + backup(minute, [120, 0, 0, 180, 180, 60], 80),
    180 * gib,
    hour_count: 28 * 24,
  )

  expect overflows_between(disk, january(12, 3), january(13, 2))
  expect disk.forecast is some(known) and known.needs[..30].all(need => need < 181 * gib)
}
