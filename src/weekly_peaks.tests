// A weekly full backup has to fit, though it starts at a different hour each week. Times are in
// minutes from `disks.monday`.
import ./hours { Span }
import ./outlook { Outlook }
import ./testing/backups { Queue, Rota, backup, is_saturday, queued, steady }
import ./testing/disks { gib, monday }
import ./testing/looks { growth_of, look, overflows_between }
import ./testing/minutes { day, january, wednesday, week }

test "a full backup that keeps to its hour is expected just then, in place of the nightly one" {
  disk = look(wednesday, minute => {
    job = if is_saturday(minute) { backup(minute, [135], 425) } else { backup(minute, queued, 100) }
    steady(minute, 500, 2) + job
  })

  expect disk.verdict == :overflows(monday + january(23, 2) / 60)
}

const four_starts = [15, 75, 135, 195]

// Looks at a disk whose backups take 425 GiB when they're `full`, and 100 on other nights.
fn look_at_full_backups(gain: Int, full: fn(Int) -> Bool) -> Outlook {
  look(wednesday, minute => {
    steady(minute, 500, gain) + backup(minute, four_starts, if full(minute) { 425 } else { 100 })
  })
}

test "a weekly full backup has to fit, though it starts at a different hour each week" {
  disk = look_at_full_backups(2, is_saturday)
  expect growth_of(disk) == 2.0 and overflows_between(disk, january(23, 0), january(23, 4))
}

test "a weekly full backup is the highest peak of a disk that fits" {
  disk = look_at_full_backups(0, is_saturday)
  expect growth_of(disk) == 0.0 and disk.verdict == :fits(92)
}

test "one or two large nights aren't a habit" {
  since = january(each(9, 2), 0)
  disk = look_at_full_backups(2, minute => is_saturday(minute) and minute >= since)
  expect growth_of(disk) == 2.0 and disk.verdict == :fits(84)
}

test "a weekly peak that moves by up to six hours is expected in full, and only on its night" {
  (seed, day_count) = (each(0..200), each(22, 29))
  rota = Rota.new(seed)
  (gain, swollen) = (seed % 3, seed / 3 % 2 * 100)
  disk = look(rota.pick_time(seed), minute => {
    steady(minute, 300, gain) + rota.full.swell(minute, swollen) + rota.holds(minute)
  }, hour_count: day_count * 24)

  expect growth_of(disk) == F64(gain)
  expect rota.full.peaks_at(disk, night => {
    steady(rota.full.start_of(night), 300 + swollen + rota.size_on(night), gain)
  })
}

test "a disk that a moving weekly peak will fill is warned of within that peak's hours" {
  seed = each(0..200)
  rota = Rota.new(seed)
  now = rota.pick_time(seed)

  // The night that won't fit is three weeks after the one in the week of 11 January.
  opens = (56 + rota.weekday) * day + rota.full.opens
  capacity = steady(opens, 295 + rota.full_gib, 2)
  disk = look(now, minute => steady(minute, 300, 2) + rota.holds(minute), capacity)
  expect overflows_between(disk, opens, opens + 6 * 60 + rota.full.length)
}

test "a weekly peak may span midnight at the end of the week" {
  // It comes at 21:00 on Sunday, and then two hours later in each week.
  disk = look(january(14, 10), minute => {
    since = minute - 21 * 60 - 6 * day - (minute - 4 * day) / week % 4 * 2 * 60
    steady(minute, 500, 2) + if since.floor_mod(week) < 30 { 425 * gib } else { 0 }
  })

  expect growth_of(disk) == 2.0 and overflows_between(disk, january(24, 21), january(25, 3))
}

test "a full backup that shows in two hours of some weeks, and four of others, is one peak" {
  lengths = [40, 100, 160, 40, 160, 100]
  disk = look(wednesday, minute => {
    is_full = 240 - lengths[minute / week] - 30 <= minute % day < 240
    job = if is_saturday(minute) {
      425 * gib * Int(is_full)
    } else {
      backup(minute, four_starts, 100)
    }

    500 * gib + job
  })

  expect disk.verdict == :fits(92)
}

test "a long backup that's late for the first time hasn't freed its space" {
  now = january(16, 2) + each(0..36) * 5
  disk = look(now, minute => {
    is_full = is_saturday(minute) and 120 <= minute % day < 300 and minute < january(16, 0)
    steady(minute, 500, 2) + if is_full { 425 * gib } else { 0 }
  })

  expect disk.verdict == :overflows(monday + january(23, 2) / 60)
}

test "a weekly peak that's running isn't a jump" {
  rota = Rota.new(each(0..100))
  night = 35 + rota.weekday

  // Tonight's starts when one of the last three did.
  full = Queue {
    ..rota.full,
    starts: List.filled_by(21, at => rota.full.start_of(at) - at * day - rota.full.opens),
  }

  disk = look(full.start_of(night) + full.length / 10 * 5, minute => {
    300 * gib + Rota { ..rota, full }.holds(minute)
  })

  expect growth_of(disk) == 0.0 and full.peaks_at(disk, next => (300 + rota.size_on(next)) * gib)
}

test "full backups whose cleanups are marked as unusual aren't expected again" {
  marks = [2, 9].map(date => Span {
    from: monday + january(date, 0) / 60,
    to: monday + january(date, 5) / 60,
  })

  disk = look(wednesday, minute => {
    500 * gib + backup(minute, four_starts, if is_saturday(minute) { 425 } else { 100 })
  }, unusual: marks)

  expect disk.verdict == :fits(60)
}

test "a weekly peak that's running between the hours in which it has come isn't a jump" {
  starts = [15, 15, 255, 15, 255, 135]
  disk = look(january(16, 2, 25), minute => {
    is_full = is_saturday(minute) and 0 <= minute % day - starts[minute / week] < 30
    500 * gib + if is_full { 425 * gib } else { 0 }
  })

  expect disk.verdict == :fits(92)
}
