// A job isn't a surge, and doesn't hide one. Times are in minutes from `disks.monday`.
import ../testing/backups { Queue, Rota, backup, is_saturday, queued, since_start, steady }
import ../testing/disks { gib }
import ../testing/looks { look, surges_at }
import ../testing/minutes { day, gained, hour_of, january, ramp, week }
import ../testing/swells { ordinary }

test "a weekly backup that builds up for four hours isn't a surge" {
  disk = look(january(9, each(3, 4)), minute => {
    is_held = is_saturday(minute) and minute % day < 5 * 60
    ordinary(minute) + if is_held { ramp(minute % day, 0, 4 * 60, 300 * gib) } else { 0 }
  })

  expect disk.surge() is none and disk.verdict is :fits(81 | 82)
}

// A disk whose nightly job builds up to 250 GiB in three hours.
fn building_up(minute: Int, starts: [Int] = queued) -> Int {
  since = since_start(minute, starts)
  600 * gib + if since < 180 { ramp(since, -5, 180, 250 * gib) } else { 0 }
}

test "a nightly backup that builds up for three hours isn't a surge, whenever it starts" {
  now = january(each(6..=13), each(0..=8))
  disk = look(now, minute => building_up(minute), hour_count: min(now - week + 60, 29 * day) / 60)
  expect disk.surge() is none and disk.verdict == :fits(85)
}

test "no drawn backups are a surge, while they run or after" {
  (seed, hours_in) = (each(0..150), each(3, 4, 6))
  drawn = Rota.new(seed)
  rota = Rota {
    ..drawn,
    nightly: Queue { ..drawn.nightly, builds_up: true, length: 60 + seed % 25 * 5 },
    full: Queue { ..drawn.full, builds_up: true, length: 180 - seed % 13 * 5 },
  }

  night = 35 + rota.weekday + seed / 2 % 2
  start = (if night % 7 == rota.weekday { rota.full } else { rota.nightly }).start_of(night)
  disk = look((start / 60 + hours_in) * 60, minute => {
    steady(minute, 300, seed % 3) + rota.full.swell(minute, seed % 2 * 100) + rota.holds(minute)
  })

  expect disk.surge() is none
}

test "a job neither adds to a surge's pace nor ends it" {
  (from, pace) = (january(each(12..20), 18), each(4, 60))
  disk = look(from + each(6..=16) * 60, minute => {
    building_up(minute) + gained(minute, from, pace)
  }, 9000 * gib)

  expect surges_at(disk, pace) and disk.surge()?.since == hour_of(from)
}

test "a surge in the hours of a brief job shows as soon as one at any other time" {
  from = january(13, 2)  // Tonight's backup ran at 00:15.
  disk = look(from + 3 * 60, minute => {
    600 * gib + backup(minute, [15, 180, 165, 135, 120, 210], 250) + gained(minute, from, 20)
  })

  expect surges_at(disk, 20)
}

test "a surge in a long job's hours shows once it has outlasted that, or taken twice as much" {
  (pace, hours_in) = each((20, 6), (200, 3))
  disk = look(january(13, hours_in), minute => {
    job = if minute < january(13, 0) { building_up(minute, [0, 240, 135]) } else { 600 * gib }
    job + gained(minute, january(13, 0), pace)
  }, 9000 * gib)

  expect surges_at(disk, pace)
}
