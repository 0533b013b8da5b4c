// What's said of a disk whose weeks are alike, as they are with a purge or an idle weekend. Times
// are in minutes from `disks.monday`.
import ./hours { Span }
import ./outlook { Outlook }
import ./testing/disks { gib, monday, swell }
import ./testing/jumps { Jump }
import ./testing/logs { log_disk }
import ./testing/looks { grows_by_week, growth_of, highest_between, look, overflows_between }
import ./testing/minutes {
  HourOfWeek, HoursOfHistory, MinuteOfWeek, day, january, ramp, wednesday, week,
}

test "a lone purge isn't expected again" {
  disk = look(wednesday, minute => {
    since = minute - january(11, 3)
    500 * gib + since * 10 * gib / day + if since < 0 { 280 * gib } else { 0 }
  })

  // That's 2 March.
  expect growth_of(disk) == 10.0 and overflows_between(disk, january(61, 0), january(61, 23))
}

test "a disk that's purged of all that it gains each week isn't growing" {
  disk = look(each(wednesday, january(10, 14), january(11, 7)), minute => log_disk(minute, 40, 500))
  expect growth_of(disk) == 0.0 and disk.verdict is :fits(77..=79)
}

test "a disk that gains more than its purge takes runs out just before a purge" {
  disk = look(wednesday, minute => log_disk(minute, 44, 500))

  // That's from 1 March to 8 March.
  expect growth_of(disk) == 4.0 and overflows_between(disk, january(60, 0), january(67, 2))
}

test "what piles up before the next purge has to fit, even just after one" {
  disk = look(each(wednesday, january(11, 7)), minute => log_disk(minute, 44, 700))
  expect growth_of(disk) == 4.0 and overflows_between(disk, january(17, 21), january(18, 0))
}

test "weekly purges that are all marked as unusual aren't expected again" {
  purged = [-10, -3, 4, 11].map(date => monday + january(date, 3) / 60)
  marks = purged.map(hour => Span { from: hour - 1, to: hour })
  disk = look(wednesday, minute => log_disk(minute, 40, 500), unusual: marks)
  expect growth_of(disk) == 40.0 and overflows_between(disk, january(23, 0), january(23, 23))
}

// Counts the minutes from 09:00 to 17:00 on weekdays, up to this one.
fn office_minutes(minute: Int) -> Int {
  (weekday, today) = (minute % week / day, (minute % day - 9 * 60).clamp(0, 480))
  (minute / week * 5 + min(weekday, 5)) * 480 + if weekday < 5 { today } else { 0 }
}

test "a disk that grows on weekdays only grows by a seventh of its week" {
  disk = look(wednesday, minute => {
    600 * gib + (office_minutes(minute) - office_minutes(january(13, 0))) * 10 * gib / 480
  })

  // That's 9 March.
  expect growth_of(disk) == 7.1 and overflows_between(disk, january(68, 0), january(68, 23))
}

type FlowGib = Int where -300 <= it <= 300

// Something that's written or removed at the same time in every week.
data Flow { from: MinuteOfWeek, length: MinuteOfWeek, size: FlowGib }

type Flows = List<Flow> where it.size <= 5

// A disk whose weeks are all alike. Each has a purge, or a last write, that leaves it with `gain`.
data Routine { flows: Flows, swells: [Bool; 7], purged_at: MinuteOfWeek, gain: FlowGib }

fn Routine.used(self, minute: Int) -> Int {
  purge = Flow { from: @purged_at, length: 0, size: 1 }
  10_000 * gib
    + @flows.sum(flow => flow.by(minute))
    + purge.by(minute) * (@gain - @flows.sum(flow => flow.size))
    + if @swells[(minute - 120) % week / day] { swell(minute / 60) } else { 0 }
}

fn Flow.by(self, minute: Int) -> Int {
  since = minute - @from
  since / week * @size * gib + ramp(since % week, -1, @length + 1, @size * gib)
}

// Gives the disk `room` GiB and a little more above the most that it holds up to `now`, and returns
// what's said of it and when it really fills, if it does within 80 days.
fn look_ahead(now: Int, room: Int, used: fn(Int) -> Int) -> (Outlook, Int?) {
  capacity = highest_between(now - week, now + 1, used) + room * gib + gib / 97
  disk = look(now, used, capacity)
  for minute in now..now + 80 * day by 5 {
    if used(minute) >= capacity { return (disk, minute) }
  }

  (disk, none)
}

fn is_warned_in_time(disk: Outlook, fills_at: Int) -> Bool {
  overflows_between(disk, fills_at - week, fills_at + 120)
}

test "a disk whose weeks are alike grows by a seventh of one, and is warned of in time" (
  routine: Routine,
  now: MinuteOfWeek,
  room: u8,
) {
  (disk, fills_at) = look_ahead(wednesday + now / 5 * 5, room, minute => routine.used(minute))
  expect grows_by_week(disk, routine.gain)
  if fills_at is some(minute) { expect is_warned_in_time(disk, minute) }
}

test "a disk that ends every week where it began fits, however little room it has" (
  routine: Routine,
  now: MinuteOfWeek,
) {
  level = Routine { ..routine, gain: 0 }
  (disk, _) = look_ahead(wednesday + now / 5 * 5, 0, minute => level.used(minute))
  expect growth_of(disk) == 0.0 and disk.verdict is :fits(_)
}

test "a jump isn't growth on a disk whose weeks are alike, and its space counts" (
  routine: Routine,
  jump: Jump,
  hour: HourOfWeek,
  room: u8,
) {
  now = wednesday + hour * 60
  (disk, fills_at) = look_ahead(now, room, minute => routine.used(minute) + jump.by(minute, now))
  expect grows_by_week(disk, routine.gain)
  if jump.began_ago >= jump.length + day and fills_at is some(minute) {
    expect is_warned_in_time(disk, minute)
  }
}

type SpareHours = Int where 0 <= it < 24

test "four weeks of samples are enough to tell a jump from a habit" (
  routine: Routine,
  jump: Jump,
  hour: HourOfWeek,
  spare: SpareHours,
) {
  now = wednesday + hour * 60 + 55
  disk = look(
    now,
    minute => routine.used(minute) + jump.by(minute, now),
    hour_count: 28 * 24 + 1 + spare,
  )
  expect grows_by_week(disk, routine.gain)
}

test "a slow fall that the samples begin partway through isn't a weekly peak that has moved" {
  flow = Flow { from: 4, length: 3918, size: -253 }
  routine = Routine { flows: [flow], swells: [false; 7], purged_at: 0, gain: 0 }
  (now, jump) = (january(18, 11, 55), Jump { began_ago: 28_571, length: 1, size: 9 })
  disk = look(now, minute => routine.used(minute) + jump.by(minute, now), hour_count: 28 * 24 + 6)
  expect growth_of(disk) == 0.0
}

test "a weekly swell that the samples begin partway through isn't a weekly peak that has moved" {
  swells = [false, false, true, false, false, false, false]
  routine = Routine {
    flows: [Flow { from: 4081, length: 0, size: -21 }],
    swells,
    purged_at: 0,
    gain: 0,
  }

  (now, jump) = (january(13, 15, 55), Jump { began_ago: 9476, length: 1, size: 1 })
  disk = look(now, minute => routine.used(minute) + jump.by(minute, now), hour_count: 28 * 24 + 1)
  expect growth_of(disk) == 0.0
}

test "an hour that isn't over isn't learned from" {
  flow = Flow { from: 5024, length: 8590, size: 256 }
  routine = Routine {
    flows: [flow],
    swells: [true, false, false, false, false, false, false],
    purged_at: 0,
    gain: 0,
  }

  jump = Jump { began_ago: 30_241, length: 1, size: -2 }
  expect growth_of(look(wednesday, minute => routine.used(minute) + jump.by(minute, wednesday)))
    == 0.0
}

test "a weekly disk that sped up a week ago grows by a seventh of its last week" (
  now: MinuteOfWeek,
) {
  looked_at = wednesday + now / 5 * 5
  sped_up_at = looked_at - week
  purged = look(
    looked_at,
    minute => log_disk(minute, 40, 100) + max(minute - sped_up_at, 0) * 20 * gib / day,
  )

  // If it sped up just as it was last purged, it has so far ended every week where it began.
  expect grows_by_week(purged, if week - 30 < (sped_up_at - 180) % week { 0 } else { 140 })

  office = look(looked_at, minute => {
    (office_minutes(minute) + max(office_minutes(minute) - office_minutes(sped_up_at), 0)) * 10
      * gib / 480
  })

  expect grows_by_week(office, 100)
}

test "a jump just after a purge isn't growth" {
  routine = Routine {
    flows: [Flow { from: 0, length: 0, size: -1 }],
    swells: [false; 7],
    purged_at: 1,
    gain: 0,
  }

  (now, jump) = (january(17, 22, 55), Jump { began_ago: 20_041, length: 1, size: -2 })
  expect growth_of(
    look(now, minute => routine.used(minute) + jump.by(minute, now), hour_count: 28 * 24 + 1)
  ) == 0.0
}

type HoursEarly = Int where 1 <= it <= 11
type MinutesSince = Int where 0 <= it < day

test "a purge that comes some hours early isn't expected again that day" (
  early: HoursEarly,
  since: MinutesSince,
) {
  (due, purged_at) = (january(11, 3), january(11, 3 - early))
  disk = look(purged_at + since / 5 * 5, minute => {
    log_disk(minute, 44, 700) - if purged_at <= minute < due { 280 * gib } else { 0 }
  })

  expect growth_of(disk) == 4.0 and overflows_between(disk, january(11, 3), january(18, 0))
}

test "with any history, a disk that won't reach its purge is warned of" (
  hour_count: HoursOfHistory,
  since_purge: HourOfWeek,
) {
  now = january(11, 3 + min(since_purge, 160))
  disk = look(now, minute => log_disk(minute, 44, 700), hour_count: hour_count)
  expect overflows_between(disk, now, january(18, 0))
}

test "a purge is a one-time jump until it has come three times" {
  looked_at = january(11, 0) + each(2, 4, 6) * day
  expect growth_of(look(looked_at, minute => log_disk(minute, 40, 500), hour_count: 14 * 24))
    == 40.0
  expect growth_of(look(looked_at, minute => log_disk(minute, 40, 500), hour_count: 22 * 24)) == 0.0
}

test "marking one purge leaves three to learn from, and marking two doesn't" {
  marks = [11, -3].map(date => {
    hour = monday + january(date, 3) / 60
    Span { from: hour - 1, to: hour }
  })

  expect look(wednesday, minute => log_disk(minute, 40, 500), unusual: marks[..1]).verdict
    == :fits(77)
  expect growth_of(look(wednesday, minute => log_disk(minute, 40, 500), unusual: marks)) == 40.0
}

test "a purge that's missed leaves its pile on the disk" {
  disk = look(
    january(12, 3),
    minute => log_disk(minute, 40, 500) + ramp(minute, january(11, 2, 59), 1, 280 * gib),
  )
  expect growth_of(disk) == 0.0 and overflows_between(disk, january(16, 14), january(16, 15))
}
