// A queued job counts once, on a disk that rests on some days. Times are in minutes from
// `disks.monday`.
import random
import ./testing/backups { Queue, job_from, steady }
import ./testing/disks { gib, monday }
import ./testing/looks { growth_of, look }
import ./testing/minutes { day, hour_of, january, ramp, wednesday, week }

// Swells by `size` GiB from 08:00 to 20:00, from Monday to Friday. That's cleaned up at this hour.
fn weekday_swell(minute: Int, size: Int, cleaned_at: Int) -> Int {
  since = (minute - 8 * 60) % week
  is_held = since < 5 * day and since % day < (cleaned_at - 8).floor_mod(24) * 60
  if is_held { ramp(since % day, 0, 12 * 60, size * gib) } else { 0 }
}

test "a queued job has to fit on a disk that's idle at weekends" {
  disk = look(wednesday, minute => {
    steady(minute, 390, 5) + weekday_swell(minute, 250, 2) + job_from(minute, [1, 2, 3], 3, 200)
  })

  expect growth_of(disk) == 5.0
  expect [15, 16].any(date => disk.verdict == :overflows(hour_of(january(date, 1))))
}

test "a queued job isn't growth on a disk that's idle at weekends" {
  disk = look(wednesday, minute => {
    700 * gib + weekday_swell(minute, 250, 22) + job_from(minute, [4, 1, 1], 3, 100)
  })

  expect growth_of(disk) == 0.0 and disk.verdict is :fits(94..=96)
}

test "a queued job that runs during a weekday swell doesn't count twice" {
  disk = look(wednesday, minute => {
    650 * gib + weekday_swell(minute, 120, 22) + job_from(minute, [15, 12, 14, 12], 2, 200)
  })

  expect growth_of(disk) == 0.0 and disk.verdict is :fits(93..=95)
}

// The days on which an `Office` swells less.
type Rest = no_days | weekends | quiet_weekends | sundays | weekends_and_a_holiday

// How many percent of its usual swell it has on this day. Days count from `disks.monday`.
fn Rest.share_on(self, date: Int) -> Int {
  match self {
    :weekends if date % 7 >= 5 => 0
    :quiet_weekends if date % 7 >= 5 => 20
    :sundays if date % 7 == 6 => 0
    :weekends_and_a_holiday if date % 7 >= 5 or date == 25 => 0
    else => 100
  }
}

// A disk whose job may be queued at any time of day: before its swell, during it, or across its
// cleanup. The swell rises for `rise` minutes from `opens`, and is cleaned up after `kept`.
type Office {
  rest: Rest,
  queue: Queue,
  job_gib: Int,
  swell_gib: Int,
  opens: Int,
  rise: Int,
  kept: Int,
  gain: Int,
}

fn Office.new(seed: Int, rest: Rest) -> Office {
  var rng = random.new(-seed)
  rise = rng.between(8, 12) * 60
  Office {
    rest,
    queue: Queue { ..Queue.new(seed), builds_up: false },
    job_gib: rng.between(50, 250),
    swell_gib: rng.between(50, 300),
    opens: rng.between(6, 10) * 60,
    rise,
    kept: rise + rng.between(1, 8) * 60,
    gain: rng.below(6),
  }
}

fn Office.without_job(self, minute: Int) -> Int {
  (date, since) = ((minute - @opens) / day, (minute - @opens) % day)
  size = if since < @kept { @swell_gib * gib * @rest.share_on(date) / 100 } else { 0 }
  steady(minute, 200, @gain) + ramp(since, 0, @rise, size)
}

// The most that it holds in the 24 hours from `from`, with one run that begins at `start`.
fn Office.peak_with(self, from: Int, start: Int) -> Int {
  highest = List
    .filled_by(day / 5, step => {
      minute = from + 5 * step
      @without_job(minute) + if 0 <= minute - start < @queue.length { @job_gib * gib } else { 0 }
    })
    .max()

  highest else panic("a day has minutes")
}

test "a queued job counts exactly once on every day, whichever days the disk rests on" {
  (seed, rest) = (each(0..120), each(Rest.all))
  office = Office.new(seed, rest)
  queue = office.queue
  var now = wednesday + seed * 437 % week / 5 * 5
  while queue.holds(now, 1) > 0 { now += 5 }
  disk = look(now, minute => office.without_job(minute) + queue.holds(minute, office.job_gib))
  expect growth_of(disk) == F64(office.gain) and disk.surge() is none

  // Each night has room for no more than one run, and for one that starts as a recent one did.
  known = disk.forecast else panic("a month is enough history")
  slack = 10 * gib + office.swell_gib * gib * 60 / office.rise
  for night in queue.night(now) + 2..=queue.night(now) + 8 {
    opens = night * day + queue.opens
    from = opens - 8 * 60
    first = monday + from / 60 - known.start
    projected = known.peaks[first..first + 24].max() else panic("a day has hours")
    peaks = queue.starts.map(start => office.peak_with(from, opens + start))
    expect peaks.any(peak => projected <= peak + slack)

    // A job that has its own hour on each weekday has to fit just then.
    seen = if queue.starts.size == 7 { night } else { queue.night(now) - 2 - night % 5 }
    expect projected >= peaks[seen % peaks.size] - slack
  }
}

test "a jump in a day's swell isn't a rest, on a disk whose cleanups come a little late" {
  var rng = random.new(81)
  (lates, now) = (List.filled_by(60, _ => rng.below(90)), wednesday + rng.below(week) / 5 * 5)
  jumped_at = now - 2 * day - rng.below(26 * day)
  disk = look(now, minute => {
    (date, since) = ((minute - 8 * 60) / day, (minute - 8 * 60) % day)
    size = if date % 7 < 5 and since < 18 * 60 + lates[date] { 200 * gib } else { 0 }
    500 * gib + ramp(since, 0, 12 * 60, size) + ramp(minute, jumped_at, 1, 80 * gib)
  })

  expect disk.verdict == :fits(78)
}
