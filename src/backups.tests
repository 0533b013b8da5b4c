// What's said of a disk whose backups are queued, and so start at a different time each night.
import random
import ./forecast
import ./history { Usage }
import ./hours { Span }
import ./jobs
import ./outlook { Outlook }
import ./testing/backups {
  Queue, Rota, backup, is_saturday, job_from, night_of, queued, since_start, steady,
}
import ./testing/disks { at, gib, monday, swell, utc }
import ./testing/looks { growth_of, look, overflows_between, surges_at }
import ./testing/minutes { day, gained, hour_of, january, ramp, wednesday, week }
import ./testing/swells { ordinary }
import ./timeline { Timeline }

test "a nightly backup that starts at a different time each night counts once" {
  disk = look(wednesday, minute => 600 * gib + backup(minute, queued, 250))
  expect growth_of(disk) == 0.0 and disk.verdict == :fits(85)
}

test "so does one that builds up over an hour" {
  disk = look(wednesday, minute => {
    since = since_start(minute, queued)
    600 * gib + if since < 60 { ramp(since, -5, 60, 250 * gib) } else { 0 }
  })

  expect growth_of(disk) == 0.0 and disk.verdict == :fits(85)
}

test "so does one that comes on top of the day's swell" {
  disk = look(wednesday, minute => {
    swollen = ramp((minute - 5 * 60) % day, 3 * 60, 12 * 60, 100 * gib)
    steady(minute, 601, 2) + swollen + backup(minute, queued, 150)
  })

  // That's from 26 to 28 February.
  expect growth_of(disk) == 2.0 and overflows_between(disk, january(57, 0), january(59, 23))
}

test "a second job that runs at the same time on Saturdays adds to it" {
  disk = look(wednesday, minute => {
    second = if is_saturday(minute) and minute % day < 6 * 60 { 175 * gib } else { 0 }
    steady(minute, 500, 2) + backup(minute, queued, 250) + second
  })

  expect growth_of(disk) == 2.0 and overflows_between(disk, january(23, 0), january(23, 4))
}

test "the peak that it overflows in needs only what one backup does" {
  disk = look(
    january(12, 2, 55),
    minute => steady(minute, 70, 1) + backup(minute, [120, 0, 0, 180, 180, 60], 80),
    180 * gib,
    hour_count: 28 * 24,
  )

  expect overflows_between(disk, january(12, 3), january(13, 2))
  expect disk.forecast is some(known) and known.needs[..30].all(need => need < 181 * gib)
}

test "a nightly job counts once and in full on every night, whenever it's seen between two runs" {
  seed = each(0..300)
  var rng = random.new(-seed)
  (queue, size) = (Queue.new(seed), rng.between(50, 250))
  (gain, swollen) = (rng.below(3), 100 * rng.below(2))

  // Half are seen just as a run has ended.
  ended = queue.start_of(queue.night(wednesday) + rng.below(7)) + queue.length
  now = ended + if rng.chance(0.5) { 0 } else { rng.below(16 * 12) * 5 }
  disk = look(now, minute => {
    steady(minute, 300, gain) + queue.swell(minute, swollen) + queue.holds(minute, size)
  })

  expect growth_of(disk) == F64(gain)
  expect queue.peaks_at(disk, night => steady(queue.start_of(night), 300 + swollen + size, gain))
  highest = steady(now + 90 * day, 300 + swollen + size, gain)
  expect disk.verdict is :fits(percent) and (percent * 10 * gib - highest).abs() <= 20 * gib
}

test "a full backup that keeps to its hour is expected just then, in place of the nightly one" {
  disk = look(wednesday, minute => {
    job = if is_saturday(minute) { backup(minute, [135], 425) } else { backup(minute, queued, 100) }
    steady(minute, 500, 2) + job
  })

  expect disk.verdict == :overflows(monday + january(23, 2) / 60)
}

test "a job that rests at weekends isn't expected then" {
  queue = Queue.new(each(0..40))
  size_on = [200, 200, 200, 200, 200, 0, 0]
  disk = look(january(13, 12) + queue.opens, minute => {
    400 * gib + queue.holds(minute, size_on[queue.night(minute) % 7])
  })

  expect queue.peaks_at(disk, night => (400 + size_on[night % 7]) * gib)
}

test "a job is expected at the size that it has had for a week, and goes on growing if it has been" {
  (queue, now) = (Queue.new(2 + 6 * each(0..20)), january(13, 12))
  tonight = queue.night(now + queue.opens)
  sizes = match each(0, 1, 2) {
    0 => List.filled_by(60, night => if night > tonight - 7 { 100 } else { 250 })
    1 => List.filled_by(60, night => if night > tonight - 7 { 250 } else { 100 })
    else => List.filled_by(60, night => 100 + 3 * night)
  }

  disk =
    look(now + queue.opens, minute => 400 * gib + queue.holds(minute, sizes[queue.night(minute)]))
  expect queue.peaks_at(disk, night => (400 + sizes[night]) * gib)
}

test "a job that's running at a usual hour isn't a jump, but a jump from before it still is" {
  (now, jump) = (january(each(13..21), 0), each(0, 120))
  running = now + queued[night_of(now) % queued.size] + each(0, 25)
  disk = look(running, minute => {
    600 * gib + backup(minute, queued, 250) + ramp(minute, running - 8 * 60, 1, jump * gib)
  })

  expect growth_of(disk) == 0.0 and disk.verdict is :fits(percent) and percent == 85 + jump / 10
}

test "a job on a disk that's cleaned while it's queued has to fit before the cleanup" {
  disk = look(january(each(13..21), 10), minute => {
    500 * gib + swell(minute / 60) + backup(minute, queued, 250)
  })

  expect disk.verdict == :fits(81) and disk.forecast?.daily_swell == F64(310 * gib)
}

const hourly = [15, 75, 135, 195]

// Looks at a disk whose backups take 425 GiB when they're `full`, and 100 on other nights.
fn look_at_full_backups(gain: Int, full: fn(Int) -> Bool) -> Outlook {
  look(wednesday, minute => {
    steady(minute, 500, gain) + backup(minute, hourly, if full(minute) { 425 } else { 100 })
  })
}

test "a weekly full backup has to fit, though it starts at a different hour each week" {
  disk = look_at_full_backups(2, is_saturday)
  expect growth_of(disk) == 2.0 and overflows_between(disk, january(23, 0), january(23, 4))
}

test "it's the highest peak of a disk that fits" {
  disk = look_at_full_backups(0, is_saturday)
  expect growth_of(disk) == 0.0 and disk.verdict == :fits(92)
}

test "one or two large nights aren't a habit" {
  since = january(each(9, 2), 0)
  disk = look_at_full_backups(2, minute => is_saturday(minute) and minute >= since)
  expect growth_of(disk) == 2.0 and disk.verdict == :fits(84)
}

test "a weekly peak that moves by up to six hours is expected in full, and only on its night" {
  (seed, day_count) = (each(0..200), each(22, 29))
  rota = Rota.new(seed)
  (gain, swollen) = (seed % 3, seed / 3 % 2 * 100)
  disk = look(rota.pick_time(seed), minute => {
    steady(minute, 300, gain) + rota.full.swell(minute, swollen) + rota.holds(minute)
  }, hour_count: day_count * 24)

  expect growth_of(disk) == F64(gain)
  expect rota.full.peaks_at(disk, night => {
    steady(rota.full.start_of(night), 300 + swollen + rota.size_on(night), gain)
  })
}

test "a disk that such a peak will fill is warned of within that peak's hours" {
  seed = each(0..200)
  rota = Rota.new(seed)
  now = rota.pick_time(seed)

  // The night that won't fit is three weeks after the one in the week of 11 January.
  opens = (56 + rota.weekday) * day + rota.full.opens
  capacity = steady(opens, 295 + rota.full_gib, 2)
  disk = look(now, minute => steady(minute, 300, 2) + rota.holds(minute), capacity)
  expect overflows_between(disk, opens, opens + 6 * 60 + rota.full.length)
}

test "a weekly peak may span midnight at the end of the week" {
  // It comes at 21:00 on Sunday, and then two hours later in each week.
  disk = look(january(14, 10), minute => {
    since = minute - 21 * 60 - 6 * day - (minute - 4 * day) / week % 4 * 2 * 60
    steady(minute, 500, 2) + if since.floor_mod(week) < 30 { 425 * gib } else { 0 }
  })

  expect growth_of(disk) == 2.0 and overflows_between(disk, january(24, 21), january(25, 3))
}

test "a full backup that shows in two hours of some weeks, and four of others, is one peak" {
  lengths = [40, 100, 160, 40, 160, 100]
  disk = look(wednesday, minute => {
    is_full = 240 - lengths[minute / week] - 30 <= minute % day < 240
    job = if is_saturday(minute) { 425 * gib * Int(is_full) } else { backup(minute, hourly, 100) }
    500 * gib + job
  })

  expect disk.verdict == :fits(92)
}

test "a long backup that's late for the first time hasn't freed its space" {
  now = january(16, 2) + each(0..36) * 5
  disk = look(now, minute => {
    is_full = is_saturday(minute) and 120 <= minute % day < 300 and minute < january(16, 0)
    steady(minute, 500, 2) + if is_full { 425 * gib } else { 0 }
  })

  expect disk.verdict == :overflows(monday + january(23, 2) / 60)
}

test "a weekly peak that's running isn't a jump" {
  rota = Rota.new(each(0..100))
  night = 35 + rota.weekday

  // Tonight's starts when one of the last three did.
  full = Queue {
    ..rota.full,
    starts: List.filled_by(21, at => rota.full.start_of(at) - at * day - rota.full.opens),
  }

  disk = look(full.start_of(night) + full.length / 10 * 5, minute => {
    300 * gib + Rota { ..rota, full }.holds(minute)
  })

  expect growth_of(disk) == 0.0 and full.peaks_at(disk, next => (300 + rota.size_on(next)) * gib)
}

test "full backups whose cleanups are marked as unusual aren't expected again" {
  marks = [2, 9].map(date => Span {
    from: monday + january(date, 0) / 60,
    to: monday + january(date, 5) / 60,
  })

  disk = look(wednesday, minute => {
    500 * gib + backup(minute, hourly, if is_saturday(minute) { 425 } else { 100 })
  }, unusual: marks)

  expect disk.verdict == :fits(60)
}

test "a job that ran at an unusual hour, or was unusually large, isn't a jump once it has ended" {
  (start, length) = (each(0..24) * 60 + 45, each(30, 100, 170))
  (usual_starts, size) = (each(queued[..], queued[3..4]), each(150, 300))
  now = january(13, 0) + start + length + each(0, 20, 60)
  disk = look(now, minute => {
    since = minute - january(13, 0) - start
    tonight = if 0 <= since < length { size * gib } else { 0 }
    job = if minute < january(13, 0) { backup(minute, usual_starts, 150) } else { tonight }
    400 * gib + ramp((minute - 5 * 60) % day, 3 * 60, 12 * 60, 100 * gib) + job
  })

  // If the run hid all three of the day's quiet hours, the floor has two hours of swell in it.
  slack = if start < 6 * 60 and start + length > 7 * 60 { 17.0 } else { 10.0 }
  expect disk.forecast is some(known) and (known.floor_at(monday) / F64(gib) - 400.0).abs() <= slack
}

test "a job that keeps to its hour is left to the daily shape, though its size or the swell varies" {
  var rng = random.new(each(0..100))
  (start, sizes) = (rng.below(200), List.filled_by(60, _ => rng.between(190, 210)))
  swells = List.filled_by(60, _ => rng.between(80, 120))
  (has_job, now) = (each(false, true), wednesday + rng.below(week) / 5 * 5)
  disk = look(now, minute => {
    400 * gib
      + if has_job {
        backup(minute, [start], sizes[night_of(minute)])
      } else {
        swell(minute / 60) * swells[(minute - 120) / day] / 60
      }
  })

  recorded = Timeline.new(disk.history.usage, utc())
  expect jobs.find(recorded, disk.history.usage.latest).remove_from(recorded).peaks
    == recorded.peaks
}

type HourOfMonth = Int where 0 <= it < 29 * 24
type Lapses = List<(HourOfMonth, u8)> where it.size <= 3

test "a disk with backups can be forecast, whatever history, gaps and marks it has" (
  seed: u16,
  first: HourOfMonth,
  gaps: Lapses,
  marked: Lapses,
) {
  rota = Rota.new(seed)
  var usage = Usage.new(at(first), 300 * gib)
  for minute in first * 60..29 * day by 5 {
    if gaps.any(((from, length)) => from <= minute / 60 < from + length / 4) { continue }
    usage.add(at(0) + 1m * minute, 300 * gib + rota.holds(minute))
  }

  marks = marked.map(((from, length)) => Span {
    from: monday + from,
    to: monday + from + 1 + length / 64,
  })

  expect forecast.fit(usage, utc(), monday + 29 * 24, marks) is not none or first > 3 * 24
}

test "a weekly peak that's running between the hours in which it has come isn't a jump" {
  starts = [15, 15, 255, 15, 255, 135]
  disk = look(january(16, 2, 25), minute => {
    is_full = is_saturday(minute) and 0 <= minute % day - starts[minute / week] < 30
    500 * gib + if is_full { 425 * gib } else { 0 }
  })

  expect disk.verdict == :fits(92)
}

test "a weekly backup that builds up for four hours isn't a surge" {
  disk = look(january(9, each(3, 4)), minute => {
    is_held = is_saturday(minute) and minute % day < 5 * 60
    ordinary(minute) + if is_held { ramp(minute % day, 0, 4 * 60, 300 * gib) } else { 0 }
  })

  expect disk.surge() is none and disk.verdict is :fits(81 | 82)
}

// A disk whose nightly job builds up to 250 GiB in three hours.
fn building_up(minute: Int, starts: [Int] = queued) -> Int {
  since = since_start(minute, starts)
  600 * gib + if since < 180 { ramp(since, -5, 180, 250 * gib) } else { 0 }
}

test "nor is a nightly one that does so for three, whenever it starts" {
  now = january(each(6..=13), each(0..=8))
  disk = look(now, minute => building_up(minute), hour_count: min(now - week + 60, 29 * day) / 60)
  expect disk.surge() is none and disk.verdict == :fits(85)
}

test "no drawn backups are a surge, while they run or after" {
  (seed, hours_in) = (each(0..150), each(3, 4, 6))
  drawn = Rota.new(seed)
  rota = Rota {
    ..drawn,
    nightly: Queue { ..drawn.nightly, builds_up: true, length: 60 + seed % 25 * 5 },
    full: Queue { ..drawn.full, builds_up: true, length: 180 - seed % 13 * 5 },
  }

  night = 35 + rota.weekday + seed / 2 % 2
  start = (if night % 7 == rota.weekday { rota.full } else { rota.nightly }).start_of(night)
  disk = look((start / 60 + hours_in) * 60, minute => {
    steady(minute, 300, seed % 3) + rota.full.swell(minute, seed % 2 * 100) + rota.holds(minute)
  })

  expect disk.surge() is none
}

test "a job neither adds to a surge's pace nor ends it" {
  (from, pace) = (january(each(12..20), 18), each(4, 60))
  disk = look(from + each(6..=16) * 60, minute => {
    building_up(minute) + gained(minute, from, pace)
  }, 9000 * gib)

  expect surges_at(disk, pace) and disk.surge()?.since == hour_of(from)
}

test "a surge in the hours of a brief job shows as soon as one at any other time" {
  from = january(13, 2)  // Tonight's backup ran at 00:15.
  disk = look(from + 3 * 60, minute => {
    600 * gib + backup(minute, [15, 180, 165, 135, 120, 210], 250) + gained(minute, from, 20)
  })

  expect surges_at(disk, 20)
}

test "in those of a long one, it shows once it has outlasted that, or taken twice as much" {
  (pace, hours_in) = each((20, 6), (200, 3))
  disk = look(january(13, hours_in), minute => {
    job = if minute < january(13, 0) { building_up(minute, [0, 240, 135]) } else { 600 * gib }
    job + gained(minute, january(13, 0), pace)
  }, 9000 * gib)

  expect surges_at(disk, pace)
}

// Swells by `size` GiB from 08:00 to 20:00, from Monday to Friday. That's cleaned up at this hour.
fn weekday_swell(minute: Int, size: Int, cleaned_at: Int) -> Int {
  since = (minute - 8 * 60) % week
  is_held = since < 5 * day and since % day < (cleaned_at - 8).floor_mod(24) * 60
  if is_held { ramp(since % day, 0, 12 * 60, size * gib) } else { 0 }
}

test "a queued job has to fit on a disk that's idle at weekends" {
  disk = look(wednesday, minute => {
    steady(minute, 390, 5) + weekday_swell(minute, 250, 2) + job_from(minute, [1, 2, 3], 3, 200)
  })

  expect growth_of(disk) == 5.0
  expect [15, 16].any(date => disk.verdict == :overflows(hour_of(january(date, 1))))
}

test "it isn't growth on such a disk" {
  disk = look(wednesday, minute => {
    700 * gib + weekday_swell(minute, 250, 22) + job_from(minute, [4, 1, 1], 3, 100)
  })

  expect growth_of(disk) == 0.0 and disk.verdict is :fits(94..=96)
}

test "nor does it count twice, if it runs during the swell" {
  disk = look(wednesday, minute => {
    650 * gib + weekday_swell(minute, 120, 22) + job_from(minute, [15, 12, 14, 12], 2, 200)
  })

  expect growth_of(disk) == 0.0 and disk.verdict is :fits(93..=95)
}

// The days on which an `Office` swells less.
type Rest = no_days | weekends | quiet_weekends | sundays | weekends_and_a_holiday

// How many percent of its usual swell it has on this day. Days count from `disks.monday`.
fn Rest.share_on(self, date: Int) -> Int {
  match self {
    :weekends if date % 7 >= 5 => 0
    :quiet_weekends if date % 7 >= 5 => 20
    :sundays if date % 7 == 6 => 0
    :weekends_and_a_holiday if date % 7 >= 5 or date == 25 => 0
    else => 100
  }
}

// A disk whose job may be queued at any time of day: before its swell, during it, or across its
// cleanup. The swell rises for `rise` minutes from `opens`, and is cleaned up after `kept`.
type Office {
  rest: Rest,
  queue: Queue,
  job_gib: Int,
  swell_gib: Int,
  opens: Int,
  rise: Int,
  kept: Int,
  gain: Int,
}

fn Office.new(seed: Int, rest: Rest) -> Office {
  var rng = random.new(-seed)
  rise = rng.between(8, 12) * 60
  Office {
    rest,
    queue: Queue { ..Queue.new(seed), builds_up: false },
    job_gib: rng.between(50, 250),
    swell_gib: rng.between(50, 300),
    opens: rng.between(6, 10) * 60,
    rise,
    kept: rise + rng.between(1, 8) * 60,
    gain: rng.below(6),
  }
}

fn Office.without_job(self, minute: Int) -> Int {
  (date, since) = ((minute - @opens) / day, (minute - @opens) % day)
  size = if since < @kept { @swell_gib * gib * @rest.share_on(date) / 100 } else { 0 }
  steady(minute, 200, @gain) + ramp(since, 0, @rise, size)
}

// The most that it holds in the 24 hours from `from`, with one run that begins at `start`.
fn Office.peak_with(self, from: Int, start: Int) -> Int {
  highest = List
    .filled_by(day / 5, step => {
      minute = from + 5 * step
      @without_job(minute) + if 0 <= minute - start < @queue.length { @job_gib * gib } else { 0 }
    })
    .max()

  highest else panic("a day has minutes")
}

test "a queued job counts exactly once on every day, whichever days the disk rests on" {
  (seed, rest) = (each(0..120), each(Rest.all))
  office = Office.new(seed, rest)
  queue = office.queue
  var now = wednesday + seed * 437 % week / 5 * 5
  while queue.holds(now, 1) > 0 { now += 5 }
  disk = look(now, minute => office.without_job(minute) + queue.holds(minute, office.job_gib))
  expect growth_of(disk) == F64(office.gain) and disk.surge() is none

  // Each night has room for no more than one run, and for one that starts as a recent one did.
  known = disk.forecast else panic("a month is enough history")
  slack = 10 * gib + office.swell_gib * gib * 60 / office.rise
  for night in queue.night(now) + 2..=queue.night(now) + 8 {
    opens = night * day + queue.opens
    from = opens - 8 * 60
    first = monday + from / 60 - known.start
    projected = known.peaks[first..first + 24].max() else panic("a day has hours")
    peaks = queue.starts.map(start => office.peak_with(from, opens + start))
    expect peaks.any(peak => projected <= peak + slack)

    // A job that has its own hour on each weekday has to fit just then.
    seen = if queue.starts.size == 7 { night } else { queue.night(now) - 2 - night % 5 }
    expect projected >= peaks[seen % peaks.size] - slack
  }
}

test "a jump in a day's swell isn't a rest, on a disk whose cleanups come a little late" {
  var rng = random.new(81)
  (lates, now) = (List.filled_by(60, _ => rng.below(90)), wednesday + rng.below(week) / 5 * 5)
  jumped_at = now - 2 * day - rng.below(26 * day)
  disk = look(now, minute => {
    (date, since) = ((minute - 8 * 60) / day, (minute - 8 * 60) % day)
    size = if date % 7 < 5 and since < 18 * 60 + lates[date] { 200 * gib } else { 0 }
    500 * gib + ramp(since, 0, 12 * 60, size) + ramp(minute, jumped_at, 1, 80 * gib)
  })

  expect disk.verdict == :fits(78)
}
