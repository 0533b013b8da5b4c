// Times are in minutes from `disks.monday`.
import random
import zone
import ../forecast
import ../outlook { Outlook }
import ../sample { max_bytes }
import ../testing/disks { at, gib, history_of, monday, usual, utc }
import ../testing/looks { growth_of, look, overflows_between, surges_at }
import ../testing/minutes { day, gained, hour_of, january, wednesday, week }
import ../testing/surging { flickering, moving_off }
import ../testing/swells { ordinary, runaway }

// The mark that `p` would make at this time.
fn mark_at(minute: Int, used: fn(Int) -> Int, earlier: [Plan] = []) -> Plan {
  look(minute, used, 90_000 * gib, plans: earlier).plan() else panic("it has a surge")
}

test "a planned surge is projected for only three hours, though that may be enough to fill it" {
  plans = [mark_at(wednesday, minute => runaway(minute))]
  disk = look(wednesday, minute => runaway(minute), plans: plans)
  expect disk.is_planned() and surges_at(disk, 60) and disk.verdict == :fits(88)

  later = look(january(13, 14), minute => runaway(minute), plans: plans)
  expect later.is_planned() and later.verdict == :overflows(hour_of(january(13, 15)))
}

// Gains 6 GiB an hour for 72 hours from Thursday night, and 20 from Wednesday noon.
fn copying(minute: Int) -> Int {
  ordinary(minute, 300)
    + gained(minute, january(7, 22), 6, 72)
    + gained(minute, january(13, 12), 20)
}

test "a planned surge isn't growth once it's over, though its space counts" {
  plans = [mark_at(january(8, 4), minute => copying(minute))]
  disk = look(wednesday, minute => copying(minute), plans: plans)
  expect disk.surge() is none and growth_of(disk) == 0.0 and disk.verdict == :fits(85)
  expect growth_of(look(wednesday, minute => copying(minute))) == 65.5
}

test "a planned mark covers no later surge" {
  plans = [mark_at(january(8, 4), minute => copying(minute))]
  disk = look(january(13, 15), minute => copying(minute), plans: plans)
  expect surges_at(disk, 20) and not disk.is_planned()
  expect disk.verdict == :overflows(hour_of(january(13, 19)))
}

test "a planned mark covers no earlier surge, and does nothing in a replay from before its own" {
  plans = [mark_at(january(13, 15), minute => copying(minute))]
  now = january(each(8..=12), 4)
  expect look(now, minute => copying(minute), plans: plans).forecast?.peaks
    == look(now, minute => copying(minute)).forecast?.peaks
}

// A disk that grows by 3 GiB a day, and swells unevenly. It has the six quiet hours that it takes
// to read that growth exactly. A copy brings 20 GiB an hour.
type UnevenCopy { swells: List<Int>, from: Int, length: Int }

fn UnevenCopy.new(seed: Int, length: Int) -> UnevenCopy {
  var rng = random.new(seed)
  UnevenCopy {
    swells: List.filled_by(120, _ => rng.between(100, 140)),
    from: wednesday + seed * 95,
    length,
  }
}

fn UnevenCopy.used(self, minute: Int) -> Int {
  400 * gib
    + minute * 3 * gib / day
    + ordinary(minute, 0, cleaned_at: 2 * 60) * @swells[(minute - 2 * 60) / day] / 120
    + gained(minute, @from, 20, @length)
}

test "a planned mark covers all of its surge, however long, and the growth stays as it was" {
  (seed, day_count) = (each(0..8), each(1, 4, 6, 15, 24, 27))
  copy_job = UnevenCopy.new(seed, day_count * 24)
  marked = mark_at(copy_job.from + each(6, 22) * 60, minute => copy_job.used(minute))
  for days in [day_count, day_count + 1, 28] {
    disk = look(copy_job.from + days * day, minute => copy_job.used(minute), 90_000 * gib, plans: [
      marked,
    ])
    expect disk.is_planned() == (days == day_count) and growth_of(disk) == 3.0
    expect days == day_count or disk.surge() is none
  }
}

test "a surge can be marked as planned when some of it has become growth" {
  (now, from) = (january(11, 20), january(8, 0))
  plans = [mark_at(now, minute => ordinary(minute) + gained(minute, from, 4))]
  disk = look(now, minute => ordinary(minute) + gained(minute, from, 4), plans: plans)
  expect growth_of(look(now, minute => ordinary(minute) + gained(minute, from, 4))) > 20.0
  expect disk.is_planned() and surges_at(disk, 4) and growth_of(disk) == 0.0
}

test "a mark doesn't take away the forecast of a disk that has only just got one" {
  (from, now) = (january(12, 21), january(13, each(1, 10, 30, 60)))
  first = look(
    january(13, 1),
    minute => ordinary(minute) + gained(minute, from, 6),
    hour_count: 4 * 24 + 2,
  )
  disk = look(
    now,
    minute => ordinary(minute) + gained(minute, from, 6),
    hour_count: (now - january(9, 0)) / 60 + 1,
    plans: [first.plan() else panic("it has a surge")],
  )

  highest = 520 + gained(now + 3 * 60, from, 6) / gib
  expect disk.is_planned() and surges_at(disk, 6) and growth_of(disk) == 0.0
  expect disk.verdict is :fits(percent) and (percent - highest / 10).abs() <= 1
}

test "a planned copy that took most of a new disk's days doesn't hide the next surge" {
  first_day = january(5, 0)
  marked = look(january(8, 24), minute => new_disk(minute), hour_count: 4 * 24 + 1).plan()
  now = january(13, 15)
  disk = look(
    now,
    minute => new_disk(minute),
    9000 * gib,
    hour_count: (now - first_day) / 60 + 1,
    plans: [marked else panic("it has a surge")],
  )

  expect surges_at(disk, 20) and not disk.is_planned() and growth_of(disk) == 0.0
}

// Gains 6 GiB an hour from Friday evening to Wednesday at 03:00, and 20 from that noon.
fn new_disk(minute: Int) -> Int {
  ordinary(minute) + gained(minute, january(8, 20), 6, 103) + gained(minute, january(13, 12), 20)
}

test "a copy that's marked on each of three Saturdays isn't a habit, and nor is deleting it" {
  (starts, kept_hours) = ([january(-5, 0), january(2, 0), january(9, 0)], each(5, 12, 29, 62))
  var plans = List<Plan>()
  for start in starts {
    plans.push(mark_at(start + 3 * 60, minute => weekly_copies(minute, kept_hours), plans))
  }

  disk = look(wednesday, minute => weekly_copies(minute, kept_hours), plans: plans)
  expect growth_of(disk) == 0.0 and disk.verdict == :fits(52)
  expect look(wednesday, minute => weekly_copies(minute, kept_hours)).verdict == :fits(82)
}

// From 26 December, a copy begins each Saturday at midnight, and builds up to 300 GiB by 04:00.
fn weekly_copies(minute: Int, kept_hours: Int) -> Int {
  since = (minute - 5 * day) % week
  is_held = minute >= january(-5, 0) and since < kept_hours * 60
  ordinary(minute) + if is_held { gained(since, 0, 75, 4) } else { 0 }
}

// Looks at a disk 14 days after a copy began, which brought 5 GiB an hour for this many days.
fn after_copy(from: Int, day_count: Int, usual: fn(Int) -> Int) -> Outlook {
  marked = mark_at(from + 5 * 60, minute => usual(minute) + gained(minute, from, 5))
  look(
    from + 14 * day,
    minute => usual(minute) + gained(minute, from, 5, day_count * 24),
    10_000 * gib,
    plans: [marked],
  )
}

// Whether the highest that's projected is within 30 GiB of this.
fn peaks_near(disk: Outlook, size: Int) -> Bool {
  disk.forecast?.peaks.max() is some(highest) and (highest / gib - size).abs() <= 30
}

test "a weekly purge is still expected, though a planned surge hid two of them" {
  (from, day_count) = (january(each(4..11), 21), each(2, 9, 12))
  disk = after_copy(from, day_count, minute => 500 * gib + (minute - 180) % week * 40 * gib / day)
  expect growth_of(disk) == 0.0 and peaks_near(disk, 780 + 120 * day_count)
}

test "a weekly backup, punctual or not, is still expected though a planned surge hid two" {
  (from, day_count) = (january(each(4..9), 18), each(2, 9, 12))
  starts = each([120, 120, 120, 120], [15, 195, 75, 255])
  disk = after_copy(from, day_count, minute => {
    is_running = 0 <= minute % week - 5 * day - starts[minute / week % 4] < 30
    500 * gib + if is_running { 300 * gib } else { 0 }
  })

  expect growth_of(disk) == 0.0 and peaks_near(disk, 800 + 120 * day_count)
}

test "a weekend without a swell doesn't end a planned surge that's slower than the swell" {
  (from, day_count) = (january(each(4..11), 21), each(7, 12))
  marked = mark_at(from + 5 * 60, minute => office(minute) + gained(minute, from, 5))
  for days in [2, 4, 7, 15, 20, 25, 28] {
    disk = look(
      from + days * day,
      minute => office(minute) + gained(minute, from, 5, day_count * 24),
      9000 * gib,
      plans: [marked],
    )
    expect disk.is_planned() == (days <= day_count) and growth_of(disk) == 0.0
  }
}

fn office(minute: Int) -> Int {
  if (minute - 5 * 60) % week < 5 * day { ordinary(minute) } else { 400 * gib }
}

// Looks at a disk `days` after a copy began on Wednesday, at 6 GiB an hour. It was marked at once.
fn look_later(days: Int, added: fn(Int) -> Int) -> Outlook {
  from = january(13, 0)
  marked = mark_at(from + 4 * 60, minute => ordinary(minute) + added(minute - from))
  look(from + days * day, minute => ordinary(minute) + added(minute - from), 50_000 * gib, plans: [
    marked,
  ])
}

test "a mark still holds when the start of its surge is older than the samples" {
  disk = look_later(each(25..=37), since => gained(since, 0, 6))
  expect disk.is_planned() and surges_at(disk, 6) and growth_of(disk) == 0.0
}

test "what's left of a planned surge older than the samples isn't growth, though its pace changed" {
  disk =
    look_later(each(25..=42), since => gained(since, 0, 6, 12 * 24) + gained(since, day, 9, 9 * 24))
  expect disk.surge() is none and growth_of(disk) == 0.0
}

test "an old planned surge doesn't seem to go on because the disk has since begun to grow" {
  disk = look_later(each(25..=31), since => gained(since, 0, 6, 48) + gained(since, 9 * day, 2))
  expect disk.surge() is none and growth_of(disk) == 48.0
}

test "filling that began after an old planned surge is growth, even if the samples begin in it" {
  (paused_days, pace) = (each(2, 5), each(4, 6, 7, 12))
  disk = look_later(each(29..=40), since => {
    gained(since, 0, 6, 24) + gained(since, (1 + paused_days) * day, pace)
  })

  expect not disk.is_planned() and growth_of(disk) == F64(24 * pace)
}

type NearHour = Int where -900 <= it <= 900

data DrawnPlan {
  from: NearHour,
  to: NearHour,
  usual_gain: Change,
  pace: ByteCount,
  floor: ByteCount,
}

type DrawnPlans = List<DrawnPlan> where it.size <= 3
type Gaps = List<(NearHour, u8)> where it.size <= 2

test "a disk of any size can be forecast, whatever surges, gaps and marks it has" (
  drawn: DrawnPlans,
  gaps: Gaps,
  runs: [(NearHour, u8); 3],
  is_huge: Bool,
) {
  unit = if is_huge { max_bytes / (3 * 255) } else { 1 }
  var usage = Usage.new(at(0), 0)
  for hour in 1..696 {
    if gaps.any(((from, length)) => from <= hour < from + length / 4) { continue }
    held = runs.sum(((from, pace)) => max(hour - from, 0) * pace % 256)
    usage.add(at(hour), held * unit)
  }

  marked = drawn.map(next => Plan {
    span: Span { from: monday + next.from, to: monday + next.to },
    usual_gain: next.usual_gain,
    pace: next.pace,
    floor: next.floor,
  })

  expect forecast.fit(usage, utc(), monday + 695, marked: marked) is not none
}

// An `ordinary` disk that's sampled hourly, keeps to a clock that moves by `shift` hours on 3
// January at 01:00 UTC, and gains 20 GiB an hour from the evening before.
fn across_clock_change(hour: Int, shift: Int) -> Int {
  local = hour + if hour * 60 >= january(3, 1) { max(shift, 0) } else { max(-shift, 0) }
  ordinary(local * 60 + day) + gained(hour * 60, january(2, 20), 20)
}

test "a surge and its mark carry on when the clock is changed" {
  (rule, shift) = each(("AAA0BBB,M1.1.0/1,M3.1.0", 1), ("AAA0BBB,M10.1.0,M1.1.0/2", -1))
  (here, now) = (zone.parse_posix(rule) else panic("that's a zone"), january(3, each(0..14)) / 60)
  before = history_of(january(3, 1) / 60, hour => across_clock_change(hour, shift))
  marked = Outlook.new("a", before, here, hour_of(january(3, 0))).plan() else panic("it's surging")
  history = history_of(now + 1, hour => across_clock_change(hour, shift))
  disk = Outlook.new("a", history, here, monday + now, planned: [marked][..each(0, 1)])
  expect surges_at(disk, 20) and disk.surge()?.since == hour_of(january(2, 21))
}

test "a small file that comes and goes doesn't carry a mark over to a later runaway" {
  plans = [mark_at(january(11, 10), minute => flickering(minute))]
  disk =
    look(wednesday, minute => flickering(minute) + gained(minute, january(13, 0), 30), plans: plans)

  expect surges_at(disk, 30) and not disk.is_planned()
  expect overflows_between(disk, january(13, 15), january(13, 16))
}

test "moving a planned copy off doesn't carry its mark over to a later runaway" {
  plans = [mark_at(january(11, 10), minute => moving_off(minute))]
  disk = look(
    wednesday,
    minute => moving_off(minute, 36) + gained(minute, january(13, 0), 30),
    plans: plans,
  )

  expect surges_at(disk, 30) and not disk.is_planned()
  expect overflows_between(disk, january(13, 17), january(13, 18))
}
