// Finds a disk's weekly purge. What the purges leave behind is how the disk really grows, however
// much piled up in between.
import ./hours { LocalHour }
import ./timeline { Timeline }
import ./weekly

// Each week's purge ends within this many hours of the others.
const max_purge_hours = 6

pub data Purge {
  // The first hour whose peak came after the latest purge.
  hour: LocalHour,
  // The least and the most that the disk usually gains from one purge to the next, in bytes.
  least_gain: Int,
  most_gain: Int,
  // How far the last week's highest peak was above its lowest.
  range: Int,
}

// Returns none unless the disk has been purged weekly for four weeks, and the latest was as usual.
pub fn latest(timeline: Timeline) -> Purge? {
  peaks = timeline.peaks.last_items(hours.per_week).filter_map(peak => peak)
  lowest = try peaks.min()
  range = (try peaks.max()) - lowest

  // If the purge is due later in this hour, the latest one was a whole week ago.
  now = timeline.peaks.size - 1
  end = if is_purged(timeline, now, range) { now + 1 } else { now }
  var found = List<Purge>()
  for began in end - hours.per_week..end {
    if not is_purged(timeline, began, range) or is_purged(timeline, began - 1, range) { continue }
    if not frees_lasting_space(timeline, began, range) { continue }
    is_over = timeline.rise(began - hours.per_day, began) is some(rise) and is_fall(rise, range)
    hour = timeline.start + if is_over { began } else { began + 1 }
    for index in began..began + max_purge_hours {
      gains = weekly_gains(timeline, index)
      if is_purged(timeline, index, range) and is_steady(gains, lowest, range) {
        // One jump can't be in both the latest gain and the third.
        (least_gain, most_gain) = (min(gains[0], gains[2]), max(gains[0], gains[2]))
        found.push(Purge { hour, least_gain, most_gain, range })
      }
    }
  }

  try found.min_by(purge => purge.most_gain - purge.least_gain)
}

// Whether the disk was lower at this hour than a day before, in each of the last three weeks.
fn is_purged(timeline: Timeline, index: Int, range: Int) -> Bool {
  for week in 0..weekly.min_repeats {
    (before, after) = (index - week * hours.per_week - hours.per_day, index - week * hours.per_week)
    if timeline.is_unusual(before, after + 1) { return false }
    rise = (timeline.low(after) else return false) - (timeline.low(before) else return false)
    if not is_fall(F64(rise), range) { return false }
  }

  true
}

// Whether the day after this hour went lower than the day before it, in most of the earlier weeks.
// A day that only swelled less than the one before it didn't.
fn frees_lasting_space(timeline: Timeline, index: Int, range: Int) -> Bool {
  var falls = 0
  for week in 1..=weekly.min_repeats {
    at = index - week * hours.per_week
    before = lowest_in_day(timeline, at - max_purge_hours - hours.per_day) else continue
    after = lowest_in_day(timeline, at) else continue
    if is_fall(F64(after - before), range) { falls += 1 }
  }

  2 * falls > weekly.min_repeats
}

fn lowest_in_day(timeline: Timeline, start: Int) -> Int? {
  List.filled_by(hours.per_day, hour => timeline.low(start + hour)).filter_map(low => low).min()
}

// A fall is only noise unless it's over a twentieth of the week's range.
fn is_fall(rise: F64, range: Int) -> Bool { -rise > F64(range) / 20.0 }

// Whether the latest gain is like the earlier ones. If it's higher the disk may have sped up, and
// if it's lower a one-time fall may be hiding that. No sample comes at the very moment of a purge,
// so a thousandth of the usage or its range is allowed for, or an hour's filling if the gains vary
// at all.
fn is_steady(gains: [Int], used: Int, range: Int) -> Bool {
  // A jump during a purge shows in two gains, so it takes a third to bound the growth.
  if gains.size < 3 { return false }

  earlier = gains[1..].sorted()
  (least, most) = (F64(earlier[0]), F64(earlier[earlier.size - 1]))
  noise = min(100.0 * (most - least), F64(range / hours.per_week))
  slack = max(F64(max(used, range) / 1000), noise)
  least - slack <= F64(gains[0]) <= most + slack
}

// Returns the changes in what was left by this hour from week to week, latest first, and as far
// back as an unusual cleanup.
fn weekly_gains(timeline: Timeline, index: Int) -> List<Int> {
  var gains = List<Int>()
  for weeks_ago in 0..=index / hours.per_week {
    after = index - weeks_ago * hours.per_week
    before = after - hours.per_week
    if timeline.is_unusual(before, after) { break }
    gains.push((left_by(timeline, after) else break) - (left_by(timeline, before) else break))
  }

  gains
}

// Returns the lowest usage in the `max_purge_hours` that end with this one, if they're all known.
fn left_by(timeline: Timeline, index: Int) -> Int? {
  var lowest = try timeline.low(index)
  for age in 1..max_purge_hours { lowest = min(lowest, try timeline.low(index - age)) }
  lowest
}
