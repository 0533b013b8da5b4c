// Two copies in one week aren't growth, though their space counts. Times are in minutes from
// `disks.monday`.
import random
import ./testing/disks { gib, monday, swell }
import ./testing/logs { log_disk }
import ./testing/looks { fits, growth_of, look, overflows_between, time_to_clear }
import ./testing/minutes { HourOfDay, MinuteOfWeek, day, january, ramp, wednesday, week }
import ./testing/swells { swell_in_turn }

// Each copy brings 200 GiB, evenly over `length` minutes from one of the `starts`.
fn copied(minute: Int, starts: [Int], length: Int = 10 * 60) -> Int {
  starts.sum(start => ramp(minute, start, length, 200 * gib))
}

const two_nights = [january(7, 22), january(10, 22)]

test "two overnight copies in one week aren't growth, or a swell, and their space counts" {
  disk = look(wednesday, minute => 300 * gib + copied(minute, two_nights))
  expect growth_of(disk) == 0.0 and disk.verdict is :fits(69..=71)
}

test "two overnight copies don't change the growth of a disk that grows and swells" {
  disk = look(wednesday, minute => {
    300 * gib
      + (minute - week) * 2 * gib / day
      + swell_in_turn(minute, [100])
      + copied(minute, two_nights)
  })

  // That's within ten days of 24 March.
  expect growth_of(disk) == 2.0 and overflows_between(disk, january(73, 0), january(93, 23))
}

type CopyLength = Int where 1 <= it <= 12 * 60
type CopyGib = Int where 1 <= it <= 400

test "no two rises of up to 12 hours are growth, whenever they start, and their space counts" (
  lengths: [CopyLength; 2],
  sizes: [CopyGib; 2],
  ended_ago: MinuteOfWeek,
  apart: MinuteOfWeek,
  hour: HourOfDay,
) {
  now = wednesday + hour * 60
  second = now - ended_ago - lengths[1]
  disk = look(now, minute => {
    500 * gib
      + minute * 3 * gib / day
      + swell(minute / 60)
      + ramp(minute, second - apart, lengths[0], sizes[0] * gib)
      + ramp(minute, second, lengths[1], sizes[1] * gib)
  }, 5000 * gib)

  expect growth_of(disk) == 3.0
  if ended_ago >= day {
    expect disk.forecast is some(known)
      and (known.trend.floor_at(monday) / F64(gib) - F64(500 + sizes[0] + sizes[1])).abs() < 0.5
  }
}

test "a level disk fits after copies on any two nights of a week" {
  (latest, nights_apart) = (january(each(-2, 9, 11, 12), each(15, 18, 22, 25)), each(1..=6))
  starts = [latest - nights_apart * day, latest]
  (length, swell_gib) = (each(6, 12) * 60, each(0, 100))
  disk = look(january(13, 23), minute => {
    305 * gib + swell_in_turn(minute, [swell_gib]) + copied(minute, starts, length)
  })

  expect growth_of(disk) == 0.0
    and disk.verdict is :fits(percent)
    and percent == 70 + swell_gib / 10
}

test "a level disk fits after two copies that pause in the night" {
  nights = [january(11 - each(1..=6), 23), january(11, 23)]
  bursts = nights.flat_map(night => [night, night + 11 * 60])
  disk = look(wednesday, minute => 105 * gib + copied(minute, bursts, 60))
  expect growth_of(disk) == 0.0 and disk.verdict == :fits(90)
}

test "a level disk whose days swell unevenly fits after two copies" {
  starts = [january(11 - each(1..=6), 22), january(11, 22)]
  heights: List<Int> = each([80, 120], [80, 120, 120], [80, 120, 120, 80])
  disk =
    look(wednesday, minute => 300 * gib + swell_in_turn(minute, heights) + copied(minute, starts))
  expect growth_of(disk) == 0.0 and disk.verdict is :fits(_)
}

test "a level disk fits after two copies that begin in the evening, while it's still swelling" {
  starts = [january(8, 18), january(14, 18)]
  disk = look(january(15, 16), minute => {
    300 * gib + swell_in_turn(minute, [110, 100, 105, 95, 110]) + copied(minute, starts, 7 * 60)
  })

  expect growth_of(disk) == 0.0 and disk.verdict is :fits(_)
}

test "a level disk whose days each swell by their own amount fits, whenever two copies come" {
  var rng = random.new(each(0..200))
  heights = List.filled_by(60, _ => rng.between(80, 120))
  (now, length) = (wednesday + rng.below(week) / 5 * 5, rng.between(1, 12 * 60))
  latest = now - length - rng.below(week)
  starts = [latest - rng.between(12 * 60, 6 * day), latest]
  disk = look(now, minute => {
    300 * gib + swell_in_turn(minute, heights) + copied(minute, starts, length)
  })

  expect growth_of(disk) == 0.0 and fits(disk, may_surge: now - latest - length < time_to_clear)
}

test "a level disk that's purged weekly fits after two copies" {
  latest = january(each(-1..=15), 22)
  starts = [latest - each(1..=6) * day, latest]
  disk = look(january(17, 10), minute => log_disk(minute, 40, 300) + copied(minute, starts))
  expect growth_of(disk) == 0.0 and disk.verdict is :fits(97 | 98)
}

test "two copies that are just under a week apart aren't what a purged disk gains every week" {
  first = january(each(-9..=3), 23)
  starts = [first, first + week - 4 * 60]
  disk = look(wednesday, minute => log_disk(minute, 40, 300) + copied(minute, starts, 3 * 60))
  expect growth_of(disk) == 0.0 and disk.verdict is :fits(97 | 98)
}

test "three copies in a week are growth, and so are four days of faster filling" {
  starts = [january(7, 22), january(9, 22), january(11, 22)]
  expect growth_of(look(wednesday, minute => 300 * gib + copied(minute, starts))) > 20.0
  expect growth_of(look(wednesday, minute => max(minute - january(9, 0), 0) * 30 * gib / day))
    == 30.0
}
