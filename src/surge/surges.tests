// Times are in minutes from `disks.monday`.
import random
import ../outlook { Outlook }
import ../testing/disks { gib, monday }
import ../testing/looks {
  Gap, growth_of, look, look_at, overflows_between, samples_between, surges_at,
}
import ../testing/minutes { MinuteOfWeek, day, gained, hour_of, january, ramp, wednesday, week }
import ../testing/swells { ordinary, runaway }

test "a surge shows after three whole hours, and isn't growth" {
  expect look(january(13, 9, 55), minute => runaway(minute)).surge() is none

  disk = look(wednesday, minute => runaway(minute))
  expect disk.surge()?.pace == 60 * gib and disk.surge()?.since == hour_of(january(13, 7))
  expect growth_of(disk) == 0.0
}

test "a surge takes about three hours to clear" {
  expect surges_at(look(january(13, 11), minute => runaway(minute, 3)), 60)

  disk = look(january(13, 13), minute => runaway(minute, 3))
  expect disk.surge() is none and growth_of(disk) == 0.0 and disk.verdict == :fits(70)
}

test "a jump that's in only two hours isn't a surge" {
  disk = look(wednesday, minute => ordinary(minute) + gained(minute, january(13, 7, 30), 200, 1))
  expect disk.surge() is none and disk.verdict == :fits(72)
}

test "a surge has to be over a thousandth of the usage an hour" {
  base = each(1900, 2000)
  disk = look(january(13, 4), minute => base * gib + gained(minute, january(12, 23), 2), 9000 * gib)
  expect (disk.surge() is none) == (base == 2000)
}

test "a surge that's slower than the swell can't begin during it, but goes on through it" {
  from = january(12, 9)
  expect look(january(12, 20), minute => ordinary(minute) + gained(minute, from, 9)).surge() is none

  disk = look(january(13, 15), minute => ordinary(minute) + gained(minute, from, 9))
  expect surges_at(disk, 9) and disk.surge()?.since == hour_of(january(12, 20))
}

test "an hour with a cleanup neither begins a surge nor ends one" {
  (from, pace) = (january(13, 3), each(4, 60, 120))
  expect look(january(13, 6), minute => ordinary(minute) + gained(minute, from, pace)).surge()
    is none

  disk = look(
    january(13, each(7, 8, 9)),
    minute => ordinary(minute) + gained(minute, from, pace),
    9000 * gib,
  )
  expect surges_at(disk, pace) and disk.surge()?.since == hour_of(from)
}

test "a cleanup doesn't lower a surge's pace, if it comes partway through the hour or isn't due" {
  (from, pace, late) = (january(12, 20), each(4, 60, 100, 130, 300), each(0, 5, 30, 55))
  disk = look(january(13, each(0..9)), minute => {
    ordinary(minute, cleaned_at: 5 * 60 + late)
      + gained(minute, from, pace)
      - ramp(minute, january(13, 0, late), 1, 110 * gib)
  }, 9000 * gib)

  expect surges_at(disk, pace) and disk.surge()?.since == hour_of(from)
}

// Its swell is freed evenly from 20:00 to 08:00, unless that's after it has `stalled`.
fn draining(minute: Int, stalled: Int = 99 * day) -> Int {
  400 * gib + ((min(minute, stalled) + 4 * 60) % day - 12 * 60).abs() * 10 * gib / 60
}

test "a slow cleanup doesn't end a surge, or lower its pace" {
  (from, pace, now) = (january(12, 10), each(12, 60), january(13, each(0..12)))
  disk = look(now, minute => draining(minute) + gained(minute, from, pace), 9000 * gib)
  expect surges_at(disk, pace)
}

test "a slow cleanup doesn't keep a surge going that it's too slow to hide" {
  (from, now) = (january(12, 10), january(13, each(0..12)))
  disk = look(now, minute => draining(minute) + gained(minute, from, 60, 11), 9000 * gib)
  expect disk.surge() is none
}

test "a cleanup that doesn't come isn't a surge" {
  expect look(january(13, each(0..8)), minute => draining(minute, january(12, 20))).surge() is none
}

test "a surge ends on a disk that's steadily shrinking" {
  shrinking = each(3, 30) * gib
  hour = each(10, 13)
  disk = look(january(13, hour), minute => {
    1500 * gib - minute * shrinking / day + gained(minute, january(13, 7), 60, 3)
  }, 9000 * gib)

  expect (disk.surge() is none) == (hour == 13)
}

test "a log that's rotated every hour can still surge" {
  disk = look(january(13, 13), minute => {
    runaway(minute) + if minute >= january(13, 7) { (minute + 30) % 60 * gib } else { 0 }
  })

  expect surges_at(disk, 60)
}

test "an hour whose rise is hidden by a gap neither begins a surge nor ends one" {
  missing = Gap { after: january(13, 7, 55), before: january(13, 9) }
  expect look(january(13, 11), minute => runaway(minute), gap: missing).surge() is none
  expect surges_at(look(january(13, 12), minute => runaway(minute), gap: missing), 60)

  resumed = january(13, each(11, 12, 19))
  gap = Gap { after: wednesday - 5, before: resumed }
  disk = look(resumed + each(0, 60, 120), minute => runaway(minute), 9000 * gib, gap: gap)
  expect surges_at(disk, 60) and disk.surge()?.since == hour_of(january(13, 7))
}

test "a disk with no forecast has no surge" {
  expect look(wednesday, minute => runaway(minute), gap: Gap { before: january(10, 0) }).forecast
    is none
}

test "a surge and its forecast are the same whatever order the samples came in" {
  now = january(13, 12)
  samples = samples_between(now - 28 * day, now, minute => runaway(minute))
  (in_order, newest_first) = (look_at(samples, now), look_at(samples.reversed(), now))
  expect surges_at(newest_first, 60) and newest_first.plan() == in_order.plan()
  expect newest_first.cleanups == in_order.cleanups
  expect newest_first.forecast?.needs == in_order.forecast?.needs
}

// Gains 4 GiB an hour from Friday, and so fills on Wednesday at 17:30.
fn creeping(minute: Int) -> Int { ordinary(minute, 355) + gained(minute, january(8, 0), 4) }

test "whatever part of the filling has become growth is no longer part of the surge" {
  disk = look(january(10, 20) + each(0..=64) * 60, minute => creeping(minute))
  rest = (96.0 - growth_of(disk)) / 24.0 * F64(gib)
  expect match disk.surge() {
    some(surge) =>
      (F64(surge.pace) / rest - 1.0).abs() < 0.01 and surge.since == hour_of(january(8, 0))
    none => 0.0 <= rest <= F64(disk.history.usage.latest) / 1000.0
  }
}

test "steady filling is all surge at first, and all growth at last" {
  first = look(january(10, 20), minute => creeping(minute))
  last = look(january(13, 12), minute => creeping(minute))
  expect surges_at(first, 4) and growth_of(first) == 0.0
  expect last.surge() is none and growth_of(last) == 96.0
}

type Habit = noisy | noisy_hours | drifting | uneven | late_swell | late_job | purged_often

// A disk whose days all differ, though none is unusual for it.
type Restless { habit: Habit, noise: List<Int>, draws: List<Int> }

fn Restless.new(habit: Habit, seed: Int) -> Restless {
  var rng = random.new(seed), noise = List.filled_by(60 * day / 5, _ => rng.between(-gib, gib))
  if habit is :drifting {
    for index in 1..noise.size { noise[index] += noise[index - 1] }
  }

  Restless { habit, noise, draws: List.filled_by(60, _ => rng.between(0, 240)) }
}

fn Restless.used(self, minute: Int) -> Int {
  (since, draw) = ((minute - 5 * 60) % day, @draws[(minute - 5 * 60) / day])
  match @habit {
    :noisy => 100 * gib + @noise[minute / 5]
    :noisy_hours => ordinary(minute, 100) + @noise[minute / 60]
    :drifting => 200 * gib + @noise[minute / 60]
    :uneven => 400 * gib + ramp(since, 3 * 60, 12 * 60, (90 + draw / 4) * gib)
    :late_swell => 400 * gib + ramp(since, 3 * 60 + draw, 8 * 60, 120 * gib)
    :late_job => 400 * gib + if since < 8 * 60 { ramp(since, draw, 3 * 60, 250 * gib) } else { 0 }
    :purged_often => 300 * gib + minute % ((2 + @draws[0] % 2) * day) * 40 * gib / day
  }
}

test "a disk that only does what it usually does has no surge" {
  seed = each(0..96)
  restless = Restless.new(each(Habit.all), seed)
  expect look(wednesday + seed * 5 * 60, minute => restless.used(minute)).surge() is none
}

test "a runaway is a surge on a disk whose days all differ" {
  seed = each(0..24)
  (restless, now) = (Restless.new(each(Habit.all), seed), wednesday + seed * 5 * 60)
  disk = look(now, minute => restless.used(minute) + gained(minute, now - 8 * 60, 200), 9000 * gib)
  expect disk.surge() is some(surge) and surge.pace > 100 * gib
}

test "an earlier surge doesn't make the next one usual" {
  (earlier, length) = (january(each(-5, 2), 7), each(6, 48, 96))
  disk = look(wednesday, minute => {
    runaway(minute) + gained(minute, earlier - week, 60, 6) + gained(minute, earlier, 60, length)
  }, 90_000 * gib)

  pace = F64(disk.surge()?.pace else 0) / F64(gib)
  expect (pace + growth_of(disk) / 24.0 - 60.0).abs() <= 3.0
}

test "a runaway is projected to go on, with any extra capacity" {
  var disk = look(wednesday, minute => runaway(minute))
  expect disk.verdict == :overflows(hour_of(january(13, 15)))
  expect disk.verdict_without_surge() == :fits(70)
  disk.try_extra(128 * gib)
  expect disk.verdict == :overflows(hour_of(january(13, 17)))
  expect disk.verdict_without_surge() == :fits(62)
}

test "a surge is projected for 72 hours, and what it has added then stays" {
  disk = look(wednesday, minute => ordinary(minute) + gained(minute, january(13, 0), 2))
  known = disk.forecast else panic("a month is enough history")
  expect surges_at(disk, 2) and disk.verdict == :fits(68)
  for ahead, peak in known.peaks {
    end = wednesday + ahead * 60 + 55
    expect (peak - ordinary(end) - gained(end, january(13, 0), 2, 10 + 72)).abs() < 2 * gib
  }
}

test "a surge's 72 hours count from the latest sample, even if that's old" {
  now = wednesday + each(8, 100) * 60
  disk = look(now, minute => runaway(minute), gap: Gap { after: wednesday, before: now + 1 })
  expect surges_at(disk, 60) and disk.verdict == :overflows(hour_of(now))
  expect (disk.forecast?.peaks.max() else 0) / gib == 700 + 72 * 60
}

test "the overflow stays on its day while the filling turns from a surge into growth" {
  disk = look(january(10, 20) + each(0..=64) * 60, minute => creeping(minute))
  expect overflows_between(disk, january(13, 0), january(13, 23))
}

// Whether each peak of the next 72 hours is within `slack` GiB of what the disk will have `used`.
fn follows(disk: Outlook, used: fn(Int) -> Int, slack: Int) -> Bool {
  known = disk.forecast else panic("there's enough history")
  for ahead in 1..72 {
    end = (known.start + ahead - monday) * 60 + 55
    if (known.peaks[ahead] - used(end)).abs() > slack * gib { return false }
  }

  true
}

type SurgeGib = Int where 11 <= it <= 60
type SurgeMinutes = Int where 6 * 60 <= it <= 8 * day
type GrowthGib = Int where 0 <= it <= 10

test "steady filling is projected once and in full, however much of it has become growth" (
  pace: SurgeGib,
  age: SurgeMinutes,
  gain: GrowthGib,
  minute_of_week: MinuteOfWeek,
) {
  now = wednesday + minute_of_week / 5 * 5
  filling = Filling { from: now - age, pace, gain }
  disk = look(now, minute => filling.used(minute), 90_000 * gib)

  // What's left once it's nearly all growth is under a thousandth an hour, and so isn't a surge.
  left_out = if disk.surge() is none { 96 * filling.used(now) / 1000 / gib } else { 0 }
  expect follows(disk, minute => filling.used(minute), 10 + pace + left_out)
}

// An `ordinary` disk that grows by `gain` GiB a day, and by `pace` more an hour `from` some time.
type Filling { from: Int, pace: Int, gain: Int }

fn Filling.used(self, minute: Int) -> Int {
  ordinary(minute) + minute * @gain * gib / day + gained(minute, @from, @pace)
}

test "a disk that rests at weekends has no surge on Mondays, but a weekday's swell is one on Sunday" {
  (date, is_on_call) = (each(11, 17), each(false, true))
  disk = look(january(date, 12), minute => {
    is_busy = (minute - 5 * 60) % week < 5 * day or (is_on_call and minute >= january(17, 5))
    if is_busy { ordinary(minute) } else { 400 * gib }
  })

  expect if is_on_call and date == 17 { surges_at(disk, 10) } else { disk.surge() is none }
}

// Gains 60 GiB an hour from 07:00 on this date, until it's all deleted `length` hours later.
fn past_runaway(minute: Int, date: Int, length: Int = 5) -> Int {
  from = january(date, 7)
  if minute < from + length * 60 { gained(minute, from, 60) } else { 0 }
}

test "a runaway that came yesterday and a week ago is still a surge" {
  disk = look(january(13, each(10, 14)), minute => {
    runaway(minute) + past_runaway(minute, 6) + past_runaway(minute, 12)
  })

  expect surges_at(disk, 60) and disk.verdict == :overflows(hour_of(january(13, 15)))
}

// A runaway of 60 GiB an hour that comes on three `dates`, at the same minute of the day. The first
// two are stopped after `length` hours, and are deleted unless they're `kept`.
type Relapse { dates: (Int, Int, Int), start: Int, length: Int, is_kept: Bool }

fn Relapse.from(self, date: Int) -> Int { january(date, 0, @start) }

fn Relapse.earlier(self, minute: Int) -> Int {
  [@dates.0, @dates.1].sum(date => {
    is_held = @is_kept or minute < @from(date) + @length * 60
    if is_held { gained(minute, @from(date), 60, @length) } else { 0 }
  })
}

test "two earlier runaways neither hide a third nor put it off, whichever days they came on" {
  (first, second, is_kept) = (each(-14..12), each(-13..=12), each(false, true))
  if second <= first { return }

  var rng = random.new(100 * first + second)
  relapse = Relapse {
    dates: (first, second, 13),
    start: rng.between(6, 18) * 60,
    length: rng.between(3, 14),
    is_kept,
  }

  (from, hours_in) = (relapse.from(13), rng.between(3, 8))
  now = from + hours_in * 60
  alone = look(now, minute => ordinary(minute) + gained(minute, from, 60), 1200 * gib)
  disk = look(
    now,
    minute => ordinary(minute) + gained(minute, from, 60) + relapse.earlier(minute),
    1200 * gib + relapse.earlier(now),
  )

  // Three in one week may be partly growth, and two overnight may be expected again.
  expect disk.surge()?.since == hour_of(from)
  expect disk.verdict is :overflows(hour) and alone.verdict is :overflows(latest) and hour <= latest
}
