// What's said of a disk whose backups are queued, and so start at a different time each night.
import random
import ./forecast
import ./history { Usage }
import ./hours { Span }
import ./testing/backups { Queue, Rota, backup, is_saturday, night_of, queued, since_start, steady }
import ./testing/disks { at, gib, monday, swell, utc }
import ./testing/looks { growth_of, look, overflows_between }
import ./testing/minutes { day, january, ramp, wednesday, week }
import ./timeline { Timeline }

test "a nightly backup that starts at a different time each night counts once" {
  disk = look(wednesday, minute => 600 * gib + backup(minute, queued, 250))
  expect growth_of(disk) == 0.0 and disk.verdict == :fits(85)
}

test "a queued backup that builds up over an hour counts once" {
  disk = look(wednesday, minute => {
    since = since_start(minute, queued)
    600 * gib + if since < 60 { ramp(since, -5, 60, 250 * gib) } else { 0 }
  })

  expect growth_of(disk) == 0.0 and disk.verdict == :fits(85)
}

test "a queued backup that comes on top of the day's swell counts once" {
  disk = look(wednesday, minute => {
    swollen = ramp((minute - 5 * 60) % day, 3 * 60, 12 * 60, 100 * gib)
    steady(minute, 601, 2) + swollen + backup(minute, queued, 150)
  })

  // That's from 26 to 28 February.
  expect growth_of(disk) == 2.0 and overflows_between(disk, january(57, 0), january(59, 23))
}

test "a second job that runs at the same time on Saturdays adds to the nightly one" {
  disk = look(wednesday, minute => {
    second = if is_saturday(minute) and minute % day < 6 * 60 { 175 * gib } else { 0 }
    steady(minute, 500, 2) + backup(minute, queued, 250) + second
  })

  expect growth_of(disk) == 2.0 and overflows_between(disk, january(23, 0), january(23, 4))
}

test "the peak that a queued backup overflows in needs only what one backup does" {
  disk = look(
    january(12, 2, 55),
    minute => steady(minute, 70, 1) + backup(minute, [120, 0, 0, 180, 180, 60], 80),
    180 * gib,
    hour_count: 28 * 24,
  )

  expect overflows_between(disk, january(12, 3), january(13, 2))
  expect disk.forecast is some(known) and known.needs[..30].all(need => need < 181 * gib)
}

test "a nightly job counts once and in full on every night, whenever it's seen between two runs" {
  seed = each(0..300)
  var rng = random.new(-seed)
  (queue, size) = (Queue.new(seed), rng.between(50, 250))
  (gain, swollen) = (rng.below(3), 100 * rng.below(2))

  // Half are seen just as a run has ended.
  ended = queue.start_of(queue.night(wednesday) + rng.below(7)) + queue.length
  now = ended + if rng.chance(0.5) { 0 } else { rng.below(16 * 12) * 5 }
  disk = look(now, minute => {
    steady(minute, 300, gain) + queue.swell(minute, swollen) + queue.holds(minute, size)
  })

  expect growth_of(disk) == F64(gain)
  expect queue.peaks_at(disk, night => steady(queue.start_of(night), 300 + swollen + size, gain))
  highest = steady(now + 90 * day, 300 + swollen + size, gain)
  expect disk.verdict is :fits(percent) and (percent * 10 * gib - highest).abs() <= 20 * gib
}

test "a job that rests at weekends isn't expected then" {
  queue = Queue.new(each(0..40))
  size_on = [200, 200, 200, 200, 200, 0, 0]
  disk = look(january(13, 12) + queue.opens, minute => {
    400 * gib + queue.holds(minute, size_on[queue.night(minute) % 7])
  })

  expect queue.peaks_at(disk, night => (400 + size_on[night % 7]) * gib)
}

test "a job is expected at the size that it has had for a week, and goes on growing if it has been" {
  (queue, now) = (Queue.new(2 + 6 * each(0..20)), january(13, 12))
  tonight = queue.night(now + queue.opens)
  sizes = match each(0, 1, 2) {
    0 => List.filled_by(60, night => if night > tonight - 7 { 100 } else { 250 })
    1 => List.filled_by(60, night => if night > tonight - 7 { 250 } else { 100 })
    else => List.filled_by(60, night => 100 + 3 * night)
  }

  disk =
    look(now + queue.opens, minute => 400 * gib + queue.holds(minute, sizes[queue.night(minute)]))
  expect queue.peaks_at(disk, night => (400 + sizes[night]) * gib)
}

test "a job that's running at a usual hour isn't a jump, but a jump from before it still is" {
  (now, jump) = (january(each(13..21), 0), each(0, 120))
  running = now + queued[night_of(now) % queued.size] + each(0, 25)
  disk = look(running, minute => {
    600 * gib + backup(minute, queued, 250) + ramp(minute, running - 8 * 60, 1, jump * gib)
  })

  expect growth_of(disk) == 0.0 and disk.verdict is :fits(percent) and percent == 85 + jump / 10
}

test "a job on a disk that's cleaned while it's queued has to fit before the cleanup" {
  disk = look(january(each(13..21), 10), minute => {
    500 * gib + swell(minute / 60) + backup(minute, queued, 250)
  })

  expect disk.verdict == :fits(81) and disk.forecast?.pattern.daily_swell == F64(310 * gib)
}

test "a job that ran at an unusual hour, or was unusually large, isn't a jump once it has ended" {
  (start, length) = (each(0..24) * 60 + 45, each(30, 100, 170))
  (usual_starts, size) = (each(queued[..], queued[3..4]), each(150, 300))
  now = january(13, 0) + start + length + each(0, 20, 60)
  disk = look(now, minute => {
    since = minute - january(13, 0) - start
    tonight = if 0 <= since < length { size * gib } else { 0 }
    job = if minute < january(13, 0) { backup(minute, usual_starts, 150) } else { tonight }
    400 * gib + ramp((minute - 5 * 60) % day, 3 * 60, 12 * 60, 100 * gib) + job
  })

  // If the run hid all three of the day's quiet hours, the floor has two hours of swell in it.
  slack = if start < 6 * 60 and start + length > 7 * 60 { 17.0 } else { 10.0 }
  expect disk.forecast is some(known)
    and (known.trend.floor_at(monday) / F64(gib) - 400.0).abs() <= slack
}

test "a job that keeps to its hour is left to the daily shape, though its size or the swell varies" {
  var rng = random.new(each(0..100))
  (start, sizes) = (rng.below(200), List.filled_by(60, _ => rng.between(190, 210)))
  swells = List.filled_by(60, _ => rng.between(80, 120))
  (has_job, now) = (each(false, true), wednesday + rng.below(week) / 5 * 5)
  disk = look(now, minute => {
    400 * gib
      + if has_job {
        backup(minute, [start], sizes[night_of(minute)])
      } else {
        swell(minute / 60) * swells[(minute - 120) / day] / 60
      }
  })

  recorded = Timeline.new(disk.history.usage, utc())
  expect find(recorded, disk.history.usage.latest).remove_from(recorded).peaks == recorded.peaks
}

type HourOfMonth = Int where 0 <= it < 29 * 24
type Lapses = List<(HourOfMonth, u8)> where it.size <= 3

test "a disk with backups can be forecast, whatever history, gaps and marks it has" (
  seed: u16,
  first: HourOfMonth,
  gaps: Lapses,
  marked: Lapses,
) {
  rota = Rota.new(seed)
  var usage = Usage.new(at(first), 300 * gib)
  for minute in first * 60..29 * day by 5 {
    if gaps.any(((from, length)) => from <= minute / 60 < from + length / 4) { continue }
    usage.add(at(0) + 1m * minute, 300 * gib + rota.holds(minute))
  }

  marks = marked.map(((from, length)) => Span {
    from: monday + from,
    to: monday + from + 1 + length / 64,
  })

  expect forecast.fit(usage, utc(), monday + 29 * 24, marks) is not none or first > 3 * 24
}
