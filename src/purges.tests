// A disk grows by what its weekly purges leave behind, however uneven its days are. Times are in
// minutes from `disks.monday`.
import random
import ./outlook { Outlook }
import ./testing/disks { gib }
import ./testing/logs { log_disk }
import ./testing/looks { grows_by_week, growth_of, look, overflows_between }
import ./testing/minutes { HourOfWeek, MinuteOfWeek, day, january, ramp, wednesday, week }
import ./testing/swells { UnevenSwell, swell_in_turn }

test "days that swell less on one weekday, by chance, aren't a purge" {
  seed = each(0..200)
  uneven = UnevenSwell.new(seed)
  disk =
    look(wednesday + seed * 50, minute => 500 * gib + minute * 3 * gib / day + uneven.by(minute))
  expect growth_of(disk) == 3.0
}

// Gains `gain` GiB a day. Its purge in the week from 14 December leaves `left` GiB, and each leaves
// `more` than the one before.
data Creeping { gain: Int, purged_at: Int, left: Int = 400, more: Int = 35 }

fn Creeping.used(self, minute: Int) -> Int {
  since = minute - week - @purged_at
  (@left + since.floor_div(week) * @more) * gib + since.floor_mod(week) * @gain * gib / day
}

// Adds a byte to some hours, since that's enough to decide which of the uneven days agree best.
fn look_at_uneven_days(more: Int, seed: Int) -> Outlook {
  var rng = random.new(seed)
  odd_bytes = List.filled_by(50 * 24, _ => rng.below(2))
  logs = Creeping { gain: 30, purged_at: 14 * 60, more }
  look(january(18, 10), minute => {
    logs.used(minute) + swell_in_turn(minute, [80, 120, 120, 80]) + odd_bytes[minute / 60]
  })
}

test "afternoon purges that each leave more are growth, though the days are uneven" {
  disk = look_at_uneven_days(35, each(0..20))

  // That's from 14 to 28 February.
  expect growth_of(disk) == 5.0 and overflows_between(disk, january(45, 0), january(59, 23))
}

test "afternoon purges that each leave the same aren't shrinking" {
  disk = look_at_uneven_days(0, each(0..20))
  expect growth_of(disk) == 0.0 and disk.verdict is :fits(_)
}

test "evening purges on big and small days in turn aren't a level disk with a jump" {
  logs = Creeping { gain: 50, purged_at: 18 * 60, left: 430 }
  disk = look(january(12, 10), minute => logs.used(minute) + swell_in_turn(minute, [80, 120]))
  expect growth_of(disk) == 5.0 and overflows_between(disk, january(17, 18), january(18, 18))
}

test "midnight purges that each leave more are growth, despite a one-time fall" {
  logs = Creeping { gain: 40, purged_at: 0 }
  fell_at = january(each(-6..=9), 4)
  disk = look(wednesday, minute => {
    logs.used(minute) + swell_in_turn(minute, [80, 120, 120]) - ramp(minute, fell_at, 1, 100 * gib)
  })

  expect growth_of(disk) == 5.0 and disk.verdict is :overflows(_)
}

type SwellGib = Int where 80 <= it <= 120
type Swells = List<SwellGib> where 1 <= it.size <= 8
type LogGib = Int where 30 <= it <= 50
type WeeklyGib = Int where 0 <= it <= 70

test "a disk grows by what its purges leave, whatever their hour and however uneven its days" (
  heights: Swells,
  gain: LogGib,
  more: WeeklyGib,
  purged_at: MinuteOfWeek,
  hour: HourOfWeek,
) {
  (logs, swells) = (Creeping { gain, purged_at, more }, heights.map(height => Int(height)))
  disk = look(wednesday + hour * 60, minute => logs.used(minute) + swell_in_turn(minute, swells))
  expect (growth_of(disk) - F64(more) / 7.0).abs() <= 0.5
}

// A month of a disk that grows by 5 GiB a day. Its days swell by one of two amounts, so many of
// them agree by chance.
type CreepingMonth { logs: Creeping, heights: List<Int>, now: Int }

fn CreepingMonth.new(seed: Int) -> CreepingMonth {
  var rng = random.new(seed)
  CreepingMonth {
    logs: Creeping { gain: rng.between(30, 50), purged_at: rng.below(24) * 60 },
    heights: List.filled_by([2, 3, 4, 5, 60][seed % 5], _ => 80 + 40 * rng.below(2)),
    now: wednesday + rng.below(week) / 5 * 5,
  }
}

test "a disk whose purges each leave more is never said to fit, with or without a one-time fall" {
  (seed, fall) = (each(0..200), each(0, 100) * gib)
  month = CreepingMonth.new(seed)
  disk = look(month.now, minute => {
    month.logs.used(minute)
      + swell_in_turn(minute, month.heights)
      - ramp(minute, month.now - seed * 200, 1, fall)
  }, 1100 * gib)

  expect growth_of(disk) == 5.0 and disk.verdict is :overflows(_)
}

test "a disk whose purges each leave more isn't said to fit, though every hour has some swell" {
  month = CreepingMonth.new(each(0..200))
  disk = look(
    month.now,
    minute => month.logs.used(minute) + swell_in_turn(minute, month.heights, from: 0),
    1100 * gib,
  )
  expect growth_of(disk) >= 4.5 and disk.verdict is :overflows(_)
}

test "purges that come on ever bigger or smaller days don't change the growth" {
  logs = Creeping { gain: 40, purged_at: 20 * 60, more: each(0, 7) }
  heights: List<Int> = each([80, 90, 100, 110], [110, 100, 90, 80])
  disk = look(wednesday, minute => logs.used(minute) + swell_in_turn(minute, heights))
  expect grows_by_week(disk, logs.more)
}

test "days that each gain their own amount aren't growth, if every purge leaves the same" {
  var rng = random.new(each(0..200))
  (purged_at, now) = (rng.below(week), wednesday + rng.below(week) / 5 * 5)
  paces = List.filled_by(7, _ => rng.between(20, 60))
  gains = List.filled_by(7 * 7, date => paces[date / 7] * gib + rng.between(-5 * gib, 5 * gib))
  disk = look(now, minute => {
    since = minute - purged_at
    500 * gib
      + gains[since / week * 7..since / day].sum()
      + ramp(since % day, 0, day, gains[since / day])
  })

  expect growth_of(disk).abs() <= 0.5
}

type MinuteOfFiveDays = Int where 0 <= it < 5 * day

test "a one-time fall doesn't hide that a purged disk has sped up" (fell_after: MinuteOfFiveDays) {
  sped_up_at = wednesday - week
  disk = look(wednesday, minute => {
    log_disk(minute, 40, 400)
      + max(minute - sped_up_at, 0) * 20 * gib / day
      - ramp(minute, sped_up_at + fell_after, 1, 200 * gib)
  })

  expect grows_by_week(disk, 140)
}

test "a purged disk that sped up a week ago is growing, though it jumped before that" {
  (purged_at, jumped_at) = (each(1..=6) * day + 180, wednesday - each(10..28) * day)
  disk = look(wednesday, minute => {
    log_disk(minute - purged_at + 180, 40, 300)
      + max(minute - (wednesday - week), 0) * 20 * gib / day
      + ramp(minute, jumped_at, 60, 100 * gib)
  })

  expect 20.0 <= growth_of(disk) <= 23.0
}
