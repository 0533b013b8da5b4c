// A busy week isn't growth if the purge takes it all, but what it piles up has to fit. Times are in
// minutes from `disks.monday`.
import random
import ./testing/disks { gib }
import ./testing/jumps { Jump, JumpGib, JumpLength, MinutesAgo }
import ./testing/logs { DailyGib, Logs }
import ./testing/looks { fits, growth_of, highest_between, look, overflows_between, time_to_clear }
import ./testing/minutes { MinuteOfWeek, day, january, ramp, wednesday, week }
import ./testing/swells { UnevenSwell }

test "a busy week isn't growth, if the purge takes it all" {
  logs = Logs { gains: [40, 30, 45, 35, 60, 40], purged_at: 180, swells: false }
  disk = look(january(each(9..=12), 14), minute => logs.used(minute))
  expect growth_of(disk).abs() <= 0.5 and disk.verdict is :fits(_)
}

test "a disk that's always purged to the same level isn't growing, and fits if its weeks do" (
  logs: Logs,
  now: MinuteOfWeek,
) {
  looked_at = wednesday + now / 5 * 5
  highest = highest_between(looked_at - 4 * week, looked_at + week, minute => logs.used(minute))
  disk = look(looked_at, minute => logs.used(minute), highest + highest / 100)
  expect growth_of(disk).abs() <= 0.5 and fits(disk, may_surge: logs.has_doubled(looked_at))
}

type MinuteFromSixthDay = Int where 5 * day + 180 <= it < week - 180

test "a disk that's filling too fast to reach its purge is warned of, after five days" (
  logs: Logs,
  since_purge: MinuteFromSixthDay,
) {
  purged_at = logs.purged_at + 5 * week
  now = (purged_at + since_purge) / 5 * 5
  peak = highest_between(now, purged_at + week, minute => logs.used(minute))
  disk = look(now, minute => logs.used(minute), peak - 3 * gib)
  expect disk.verdict == :full or overflows_between(disk, now - 60, purged_at + week)
}

test "a week that has filled faster for days, and so piles up higher, isn't a surge as well" {
  logs = Logs { gains: [10, 17, 10, 16, 40, 54], purged_at: 1, swells: false }
  expect look(wednesday, minute => logs.used(minute), 887 * gib).verdict is :fits(_)
}

test "the minutes between a purge and the next sample aren't growth" {
  logs = Logs { gains: [10, 10, 22, 16, 10, 29], purged_at: 1, swells: false }
  expect growth_of(look(wednesday, minute => logs.used(minute))) == 0.0
}

test "a purge that's due in a minute hasn't been missed" {
  logs = Logs { gains: [10, 10, 10, 10, 11, 10], purged_at: wednesday % week + 1, swells: false }
  expect growth_of(look(wednesday, minute => logs.used(minute))) == 0.0
}

type MinutesLate = Int where 0 <= it <= 4 * 60
type MinuteAfterPurge = Int where 6 * 60 <= it < week

test "a disk that's purged to the same level, at a different hour each week, isn't growing" (
  gains: [DailyGib; 6],
  lates: [MinutesLate; 6],
  now: MinuteAfterPurge,
) {
  disk = look(5 * week + now / 5 * 5, minute => {
    purge = if minute % week < lates[minute / week] { minute / week - 1 } else { minute / week }
    500 * gib + (minute - purge * week - lates[purge]) * gains[purge] * gib / day
  })

  expect growth_of(disk).abs() <= 0.5
}

test "a quiet week's purge is still found after a busy week" {
  logs = Logs { gains: [10, 10, 10, 10, 70, 10], purged_at: 0, swells: false }
  (due, late) = (january(11, 0), 236)
  disk = look(january(11, 6), minute => {
    if due <= minute < due + late {
      logs.used(due - 1)
    } else {
      logs.used(if minute < due { minute } else { minute - late })
    }
  })

  expect growth_of(disk) == 0.0
}

test "a busy week that's over isn't projected to pile up more than it did" {
  logs = Logs { gains: [10, 10, 17, 40, 38, 10], purged_at: 9046, swells: true }
  disk = look(january(17, 14), minute => logs.used(minute), 833 * gib)
  expect disk.verdict is :fits(_)
}

// Gains 40 GiB a day, and 46 in the week from 4 January. Mondays' purges at `purged_at` take it
// all.
fn busy_week(minute: Int, purged_at: Int = 180) -> Int {
  Logs { gains: [40, 40, 40, 40, 46, 40], purged_at, swells: false }.used(minute)
}

test "a busy week isn't growth, though the disk jumped before it" {
  disk = look(wednesday, minute => busy_week(minute) + ramp(minute, january(-1, 12), 1, 100 * gib))
  expect growth_of(disk) == 0.0 and disk.verdict is :fits(_)
}

test "a busy week isn't growth, whenever a jump came and however long that took" {
  (began_at, length) = (wednesday - each(0..116) * 6 * 60 - 30, each(1, 2 * day))
  disk = look(wednesday, minute => busy_week(minute) + ramp(minute, began_at, length, 100 * gib))
  expect growth_of(disk) == 0.0 and disk.verdict is :fits(_)
}

test "a busy week isn't growth, though the purges come during an uneven swell" {
  uneven = UnevenSwell.new(each(0..20))
  purged_at = each(11, 14, 22) * 60
  disk = look(wednesday, minute => busy_week(minute, purged_at) + uneven.by(minute))
  expect growth_of(disk) == 0.0 and disk.verdict is :fits(_)
}

// A month of a disk that's always purged to the same level, but for one jump.
type BusyMonth { logs: Logs, jump: Jump, now: Int }

fn BusyMonth.new(seed: Int) -> BusyMonth {
  var rng = random.new(seed), gains: [DailyGib; 6] = [40; 6]
  for edit gain in gains { gain = DailyGib(rng.between(10, 70)) }
  BusyMonth {
    logs: Logs { gains, purged_at: MinuteOfWeek(rng.below(week)), swells: false },
    jump: Jump {
      began_ago: MinutesAgo(rng.below(29 * day)),
      length: JumpLength(if seed % 3 == 0 { 1 } else { rng.between(1, 2 * day) }),
      size: JumpGib(rng.between(-400, 400) / if seed % 4 == 0 { 40 } else { 1 }),
    },
    now: wednesday + rng.below(week) / 5 * 5,
  }
}

// Such a jump can be just like the start of a speed-up, or a purge that left more behind.
fn BusyMonth.jumped_just_before_purge(self) -> Bool {
  purged_ago = (@now - @logs.purged_at) % week
  purged_ago - 60 <= @jump.began_ago <= purged_ago + 2 * day + @jump.length
}

fn BusyMonth.may_surge(self, has_jump: Bool = true) -> Bool {
  @logs.has_doubled(@now) or (has_jump and @jump.began_ago - @jump.length < time_to_clear)
}

// The most that it holds in its month and the week after, and a twentieth more.
fn BusyMonth.capacity(self, swell_gib: Int = 0) -> Int {
  pile = highest_between(@now - 4 * week, @now + week, minute => @logs.used(minute))
  (pile + (max(@jump.size, 0) + swell_gib) * gib) * 21 / 20
}

test "busy weeks and a jump aren't growth, on a disk that's always purged of what they added" {
  month = BusyMonth.new(each(0..300))
  if month.jumped_just_before_purge() { return }
  disk = look(
    month.now,
    minute => month.logs.used(minute) + month.jump.by(minute, month.now),
    month.capacity(),
  )
  expect growth_of(disk).abs() <= 0.5 and fits(disk, month.may_surge())
}

test "busy weeks that are purged aren't growth if the days swell unevenly, with or without a jump" {
  seed = each(0..200)
  (month, uneven, jumps) = (BusyMonth.new(seed), UnevenSwell.new(-seed), each(0, 1))
  if jumps == 1 and month.jumped_just_before_purge() { return }
  disk = look(
    month.now,
    minute => month.logs.used(minute)
      + uneven.by(minute)
      + jumps * month.jump.by(minute, month.now),
    month.capacity(swell_gib: 100),
  )
  expect growth_of(disk).abs() <= 0.5 and fits(disk, month.may_surge(has_jump: jumps == 1))
}

// Gains 70 GiB a day from the purge of 11 January, in place of 40, so it would hold 990 GiB before
// the next one.
fn filling_fast(minute: Int) -> Int {
  Logs { gains: [40, 40, 40, 40, 40, 70], purged_at: 180, swells: false }.used(minute)
}

test "an uneven swell doesn't hide that a disk won't reach its purge" {
  (uneven, now) = (UnevenSwell.new(each(0..40)), january(16, each(6, 12)))
  disk = look(now, minute => filling_fast(minute) + uneven.by(minute), 1009 * gib)
  expect disk.verdict == :full or overflows_between(disk, now, january(18, 3))
}

test "a one-time fall doesn't hide that a disk won't reach its purge" {
  (fell_at, now) = (january(each(11..=15), 12), january(17, 12))
  disk = look(now, minute => filling_fast(minute) - ramp(minute, fell_at, 60, 100 * gib), 880 * gib)
  expect overflows_between(disk, now, january(18, 3))
}

test "a level disk fits after a jump, though it has been busier for over a week" {
  logs = Logs { gains: [40, 40, 40, 40, 46, 46], purged_at: 180, swells: false }
  disk = look(wednesday, minute => logs.used(minute) + ramp(minute, january(-1, 12), 1, 100 * gib))
  expect growth_of(disk) == 0.0 and disk.verdict is :fits(_)
}
