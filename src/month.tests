// What's said of a disk that has a month of samples. Times are in minutes from `disks.monday`.
import random
import ./outlook { Outlook }
import ./testing/disks { gib, swell }
import ./testing/jumps { Jump, JumpGib, JumpLength, MinutesAgo }
import ./testing/logs { DailyGib, Logs, log_disk }
import ./testing/looks {
  fits, grows_by_week, growth_of, highest_between, look, overflows_between, time_to_clear,
}
import ./testing/minutes { HourOfWeek, MinuteOfWeek, day, january, ramp, wednesday, week }
import ./testing/swells { swell_in_turn }

test "a busy week isn't growth, if the purge takes it all" {
  logs = Logs { gains: [40, 30, 45, 35, 60, 40], purged_at: 180, swells: false }
  disk = look(january(each(9..=12), 14), minute => logs.used(minute))
  expect growth_of(disk).abs() <= 0.5 and disk.verdict is :fits(_)
}

test "a disk that's always purged to the same level isn't growing, and fits if its weeks do" (
  logs: Logs,
  now: MinuteOfWeek,
) {
  looked_at = wednesday + now / 5 * 5
  highest = highest_between(looked_at - 4 * week, looked_at + week, minute => logs.used(minute))
  disk = look(looked_at, minute => logs.used(minute), highest + highest / 100)
  expect growth_of(disk).abs() <= 0.5 and fits(disk, may_surge: logs.has_doubled(looked_at))
}

type MinuteFromSixthDay = Int where 5 * day + 180 <= it < week - 180

test "a disk that's filling too fast to reach its purge is warned of, after five days" (
  logs: Logs,
  since_purge: MinuteFromSixthDay,
) {
  purged_at = logs.purged_at + 5 * week
  now = (purged_at + since_purge) / 5 * 5
  peak = highest_between(now, purged_at + week, minute => logs.used(minute))
  disk = look(now, minute => logs.used(minute), peak - 3 * gib)
  expect disk.verdict == :full or overflows_between(disk, now - 60, purged_at + week)
}

test "a week that has filled faster for days, and so piles up higher, isn't a surge as well" {
  logs = Logs { gains: [10, 17, 10, 16, 40, 54], purged_at: 1, swells: false }
  expect look(wednesday, minute => logs.used(minute), 887 * gib).verdict is :fits(_)
}

test "the minutes between a purge and the next sample aren't growth" {
  logs = Logs { gains: [10, 10, 22, 16, 10, 29], purged_at: 1, swells: false }
  expect growth_of(look(wednesday, minute => logs.used(minute))) == 0.0
}

test "a purge that's due in a minute hasn't been missed" {
  logs = Logs { gains: [10, 10, 10, 10, 11, 10], purged_at: wednesday % week + 1, swells: false }
  expect growth_of(look(wednesday, minute => logs.used(minute))) == 0.0
}

type MinutesLate = Int where 0 <= it <= 4 * 60
type MinuteAfterPurge = Int where 6 * 60 <= it < week

test "a disk that's purged to the same level, at a different hour each week, isn't growing" (
  gains: [DailyGib; 6],
  lates: [MinutesLate; 6],
  now: MinuteAfterPurge,
) {
  disk = look(5 * week + now / 5 * 5, minute => {
    purge = if minute % week < lates[minute / week] { minute / week - 1 } else { minute / week }
    500 * gib + (minute - purge * week - lates[purge]) * gains[purge] * gib / day
  })

  expect growth_of(disk).abs() <= 0.5
}

test "a quiet week's purge is still found after a busy week" {
  logs = Logs { gains: [10, 10, 10, 10, 70, 10], purged_at: 0, swells: false }
  (due, late) = (january(11, 0), 236)
  disk = look(january(11, 6), minute => {
    if due <= minute < due + late {
      logs.used(due - 1)
    } else {
      logs.used(if minute < due { minute } else { minute - late })
    }
  })

  expect growth_of(disk) == 0.0
}

type MinuteOfFiveDays = Int where 0 <= it < 5 * day

test "a one-time fall doesn't hide that a purged disk has sped up" (fell_after: MinuteOfFiveDays) {
  sped_up_at = wednesday - week
  disk = look(wednesday, minute => {
    log_disk(minute, 40, 400)
      + max(minute - sped_up_at, 0) * 20 * gib / day
      - ramp(minute, sped_up_at + fell_after, 1, 200 * gib)
  })

  expect grows_by_week(disk, 140)
}

test "a busy week that's over isn't projected to pile up more than it did" {
  logs = Logs { gains: [10, 10, 17, 40, 38, 10], purged_at: 9046, swells: true }
  disk = look(january(17, 14), minute => logs.used(minute), 833 * gib)
  expect disk.verdict is :fits(_)
}

// Gains 40 GiB a day, and 46 in the week from 4 January. Mondays' purges at `purged_at` take it
// all.
fn busy_week(minute: Int, purged_at: Int = 180) -> Int {
  Logs { gains: [40, 40, 40, 40, 46, 40], purged_at, swells: false }.used(minute)
}

test "a busy week isn't growth after a jump either" {
  disk = look(wednesday, minute => busy_week(minute) + ramp(minute, january(-1, 12), 1, 100 * gib))
  expect growth_of(disk) == 0.0 and disk.verdict is :fits(_)
}

// A daily swell that's from 20 to 100 GiB, by the day. It's cleaned at 02:00 like `swell`.
type UnevenSwell { heights: List<Int> }

fn UnevenSwell.new(seed: Int) -> UnevenSwell {
  var rng = random.new(seed)
  UnevenSwell { heights: List.filled_by(60, _ => rng.between(20, 100)) }
}

fn UnevenSwell.by(self, minute: Int) -> Int {
  swell(minute / 60) * @heights[(minute - 120) / day] / 60
}

test "days that swell less on one weekday, by chance, aren't a purge" {
  seed = each(0..200)
  uneven = UnevenSwell.new(seed)
  disk =
    look(wednesday + seed * 50, minute => 500 * gib + minute * 3 * gib / day + uneven.by(minute))
  expect growth_of(disk) == 3.0
}

test "nor is it growth whenever that jump came, or however long it took" {
  (began_at, length) = (wednesday - each(0..116) * 6 * 60 - 30, each(1, 2 * day))
  disk = look(wednesday, minute => busy_week(minute) + ramp(minute, began_at, length, 100 * gib))
  expect growth_of(disk) == 0.0 and disk.verdict is :fits(_)
}

test "nor if the purges come during an uneven swell" {
  uneven = UnevenSwell.new(each(0..20))
  purged_at = each(11, 14, 22) * 60
  disk = look(wednesday, minute => busy_week(minute, purged_at) + uneven.by(minute))
  expect growth_of(disk) == 0.0 and disk.verdict is :fits(_)
}

// A month of a disk that's always purged to the same level, but for one jump.
type BusyMonth { logs: Logs, jump: Jump, now: Int }

fn BusyMonth.new(seed: Int) -> BusyMonth {
  var rng = random.new(seed), gains: [DailyGib; 6] = [40; 6]
  for edit gain in gains { gain = DailyGib(rng.between(10, 70)) }
  BusyMonth {
    logs: Logs { gains, purged_at: MinuteOfWeek(rng.below(week)), swells: false },
    jump: Jump {
      began_ago: MinutesAgo(rng.below(29 * day)),
      length: JumpLength(if seed % 3 == 0 { 1 } else { rng.between(1, 2 * day) }),
      size: JumpGib(rng.between(-400, 400) / if seed % 4 == 0 { 40 } else { 1 }),
    },
    now: wednesday + rng.below(week) / 5 * 5,
  }
}

// Such a jump can be just like the start of a speed-up, or a purge that left more behind.
fn BusyMonth.jumped_just_before_purge(self) -> Bool {
  purged_ago = (@now - @logs.purged_at) % week
  purged_ago - 60 <= @jump.began_ago <= purged_ago + 2 * day + @jump.length
}

fn BusyMonth.may_surge(self, has_jump: Bool = true) -> Bool {
  @logs.has_doubled(@now) or (has_jump and @jump.began_ago - @jump.length < time_to_clear)
}

// The most that it holds in its month and the week after, and a twentieth more.
fn BusyMonth.capacity(self, swell_gib: Int = 0) -> Int {
  pile = highest_between(@now - 4 * week, @now + week, minute => @logs.used(minute))
  (pile + (max(@jump.size, 0) + swell_gib) * gib) * 21 / 20
}

test "busy weeks and a jump aren't growth, on a disk that's always purged of what they added" {
  month = BusyMonth.new(each(0..300))
  if month.jumped_just_before_purge() { return }
  disk = look(
    month.now,
    minute => month.logs.used(minute) + month.jump.by(minute, month.now),
    month.capacity(),
  )
  expect growth_of(disk).abs() <= 0.5 and fits(disk, month.may_surge())
}

test "nor are they if its days swell unevenly, with or without the jump" {
  seed = each(0..200)
  (month, uneven, jumps) = (BusyMonth.new(seed), UnevenSwell.new(-seed), each(0, 1))
  if jumps == 1 and month.jumped_just_before_purge() { return }
  disk = look(
    month.now,
    minute => month.logs.used(minute)
      + uneven.by(minute)
      + jumps * month.jump.by(minute, month.now),
    month.capacity(swell_gib: 100),
  )
  expect growth_of(disk).abs() <= 0.5 and fits(disk, month.may_surge(has_jump: jumps == 1))
}

test "a purged disk that sped up a week ago is growing, though it jumped before that" {
  (purged_at, jumped_at) = (each(1..=6) * day + 180, wednesday - each(10..28) * day)
  disk = look(wednesday, minute => {
    log_disk(minute - purged_at + 180, 40, 300)
      + max(minute - (wednesday - week), 0) * 20 * gib / day
      + ramp(minute, jumped_at, 60, 100 * gib)
  })

  expect 20.0 <= growth_of(disk) <= 23.0
}

// Gains 70 GiB a day from the purge of 11 January, in place of 40, so it would hold 990 GiB before
// the next one.
fn filling_fast(minute: Int) -> Int {
  Logs { gains: [40, 40, 40, 40, 40, 70], purged_at: 180, swells: false }.used(minute)
}

test "an uneven swell doesn't hide that a disk won't reach its purge" {
  (uneven, now) = (UnevenSwell.new(each(0..40)), january(16, each(6, 12)))
  disk = look(now, minute => filling_fast(minute) + uneven.by(minute), 1009 * gib)
  expect disk.verdict == :full or overflows_between(disk, now, january(18, 3))
}

test "nor does a one-time fall" {
  (fell_at, now) = (january(each(11..=15), 12), january(17, 12))
  disk = look(now, minute => filling_fast(minute) - ramp(minute, fell_at, 60, 100 * gib), 880 * gib)
  expect overflows_between(disk, now, january(18, 3))
}

// Gains `gain` GiB a day. Its purge in the week from 14 December leaves `left` GiB, and each leaves
// `more` than the one before.
data Creeping { gain: Int, purged_at: Int, left: Int = 400, more: Int = 35 }

fn Creeping.used(self, minute: Int) -> Int {
  since = minute - week - @purged_at
  (@left + since.floor_div(week) * @more) * gib + since.floor_mod(week) * @gain * gib / day
}

// Adds a byte to some hours, since that's enough to decide which of the uneven days agree best.
fn look_at_uneven_days(more: Int, seed: Int) -> Outlook {
  var rng = random.new(seed)
  odd_bytes = List.filled_by(50 * 24, _ => rng.below(2))
  logs = Creeping { gain: 30, purged_at: 14 * 60, more }
  look(january(18, 10), minute => {
    logs.used(minute) + swell_in_turn(minute, [80, 120, 120, 80]) + odd_bytes[minute / 60]
  })
}

test "afternoon purges that each leave more are growth, though the days are uneven" {
  disk = look_at_uneven_days(35, each(0..20))

  // That's from 14 to 28 February.
  expect growth_of(disk) == 5.0 and overflows_between(disk, january(45, 0), january(59, 23))
}

test "afternoon purges that each leave the same aren't shrinking" {
  disk = look_at_uneven_days(0, each(0..20))
  expect growth_of(disk) == 0.0 and disk.verdict is :fits(_)
}

test "evening purges on big and small days in turn aren't a level disk with a jump" {
  logs = Creeping { gain: 50, purged_at: 18 * 60, left: 430 }
  disk = look(january(12, 10), minute => logs.used(minute) + swell_in_turn(minute, [80, 120]))
  expect growth_of(disk) == 5.0 and overflows_between(disk, january(17, 18), january(18, 18))
}

test "midnight purges that each leave more are growth, despite a one-time fall" {
  logs = Creeping { gain: 40, purged_at: 0 }
  fell_at = january(each(-6..=9), 4)
  disk = look(wednesday, minute => {
    logs.used(minute) + swell_in_turn(minute, [80, 120, 120]) - ramp(minute, fell_at, 1, 100 * gib)
  })

  expect growth_of(disk) == 5.0 and disk.verdict is :overflows(_)
}

test "a level disk fits after a jump, though it has been busier for over a week" {
  logs = Logs { gains: [40, 40, 40, 40, 46, 46], purged_at: 180, swells: false }
  disk = look(wednesday, minute => logs.used(minute) + ramp(minute, january(-1, 12), 1, 100 * gib))
  expect growth_of(disk) == 0.0 and disk.verdict is :fits(_)
}

type SwellGib = Int where 80 <= it <= 120
type Swells = List<SwellGib> where 1 <= it.size <= 8
type LogGib = Int where 30 <= it <= 50
type WeeklyGib = Int where 0 <= it <= 70

test "a disk grows by what its purges leave, whatever their hour and however uneven its days" (
  heights: Swells,
  gain: LogGib,
  more: WeeklyGib,
  purged_at: MinuteOfWeek,
  hour: HourOfWeek,
) {
  (logs, swells) = (Creeping { gain, purged_at, more }, heights.map(height => Int(height)))
  disk = look(wednesday + hour * 60, minute => logs.used(minute) + swell_in_turn(minute, swells))
  expect (growth_of(disk) - F64(more) / 7.0).abs() <= 0.5
}

// A month of a disk that grows by 5 GiB a day. Its days swell by one of two amounts, so many of
// them agree by chance.
type CreepingMonth { logs: Creeping, heights: List<Int>, now: Int }

fn CreepingMonth.new(seed: Int) -> CreepingMonth {
  var rng = random.new(seed)
  CreepingMonth {
    logs: Creeping { gain: rng.between(30, 50), purged_at: rng.below(24) * 60 },
    heights: List.filled_by([2, 3, 4, 5, 60][seed % 5], _ => 80 + 40 * rng.below(2)),
    now: wednesday + rng.below(week) / 5 * 5,
  }
}

test "such a disk is never said to fit, with or without a one-time fall" {
  (seed, fall) = (each(0..200), each(0, 100) * gib)
  month = CreepingMonth.new(seed)
  disk = look(month.now, minute => {
    month.logs.used(minute)
      + swell_in_turn(minute, month.heights)
      - ramp(minute, month.now - seed * 200, 1, fall)
  }, 1100 * gib)

  expect growth_of(disk) == 5.0 and disk.verdict is :overflows(_)
}

test "nor is it if every hour has some of the swell in it, though its growth may be too high" {
  month = CreepingMonth.new(each(0..200))
  disk = look(
    month.now,
    minute => month.logs.used(minute) + swell_in_turn(minute, month.heights, from: 0),
    1100 * gib,
  )
  expect growth_of(disk) >= 4.5 and disk.verdict is :overflows(_)
}

test "purges that come on ever bigger or smaller days don't change the growth" {
  logs = Creeping { gain: 40, purged_at: 20 * 60, more: each(0, 7) }
  heights: List<Int> = each([80, 90, 100, 110], [110, 100, 90, 80])
  disk = look(wednesday, minute => logs.used(minute) + swell_in_turn(minute, heights))
  expect grows_by_week(disk, logs.more)
}

test "days that each gain their own amount aren't growth, if every purge leaves the same" {
  var rng = random.new(each(0..200))
  (purged_at, now) = (rng.below(week), wednesday + rng.below(week) / 5 * 5)
  paces = List.filled_by(7, _ => rng.between(20, 60))
  gains = List.filled_by(7 * 7, date => paces[date / 7] * gib + rng.between(-5 * gib, 5 * gib))
  disk = look(now, minute => {
    since = minute - purged_at
    500 * gib
      + gains[since / week * 7..since / day].sum()
      + ramp(since % day, 0, day, gains[since / day])
  })

  expect growth_of(disk).abs() <= 0.5
}
