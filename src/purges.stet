// Finds a disk's weekly purge. What the purges leave behind is how the disk really grows, however
// much piled up in between.
import ./hours { LocalHour }
import ./jumps { Change }
import ./noise { whole_noise_floor }
import ./piles { PurgeHours }
import ./sample { max_bytes }
import ./shape
import ./stats { median }
import ./timeline { Timeline }
import ./weekly

// Each week's purge ends within this many hours of the others.
const max_purge_hours = 6

pub data Purge {
  // The first hour whose peak came after the latest purge.
  hour: LocalHour,
  // The least and the most that the disk usually gains from one purge to the next, in bytes.
  least_gain: Int,
  most_gain: Int,
  // How far apart the gains were that those come from.
  spread: F64,
}

// Moves a daily `growth` as far as it must go to agree with what the purges leave.
pub fn Purge.bound(self, growth: Change) -> Change {
  growth.clamp(@least_gain.ceil_div(7), @most_gain.ceil_div(7))
}

// Returns none unless the disk has been purged weekly for four weeks, and the latest was as usual.
pub fn latest(timeline: Timeline) -> Purge? {
  (lowest, highest) = try timeline.last_week_bounds()
  range = highest - lowest

  // At any other hour, a day that swelled more or less can pass for a week's gain.
  low_hours = (try shape.learn(timeline, 0, piles_up: true)).low_hours(F64(range) / 100.0)
  var found = measure(timeline, lowest, range, low_hours)
  if work_out(timeline, range, low_hours) is some(worked_out) {
    // Purges on uneven days can agree by chance, so they can't overrule days that leave no doubt.
    (gain, slack) = (F64(worked_out.most_gain), 2.0 * worked_out.spread)
    if slack <= F64(range) / 100.0 {
      found.retain(purge => F64(purge.least_gain) - slack <= gain <= F64(purge.most_gain) + slack)
    }

    found.push(worked_out)
  }

  try found.min_by(purge => purge.spread)
}

// Compares what the purges left, at each hour by which they may have been over.
fn measure(timeline: Timeline, lowest: Int, range: Int, low_hours: Set<Int>) -> List<Purge> {
  // If the purge is due later in this hour, the latest one was a whole week ago.
  now = timeline.peaks.size - 1
  end = if is_purged(timeline, now, range) { now + 1 } else { now }
  var found = List<Purge>()
  for began in end - hours.per_week..end {
    if not is_purged(timeline, began, range) or is_purged(timeline, began - 1, range) { continue }
    if not frees_lasting_space(timeline, began, range) { continue }
    is_over = timeline.rise(began - hours.per_day, began) is some(rise) and is_fall(rise, range)
    hour = timeline.start + if is_over { began } else { began + 1 }
    for index in began..began + max_purge_hours {
      gains = weekly_gains(timeline, index)
      if is_purged(timeline, index, range) and is_steady(gains, lowest, range) {
        ordered = gains.sorted()
        spread = F64(ordered[gains.size - 1] - ordered[0])

        // One jump can't be in both the latest gain and the third, so those bound the growth if
        // they agree and the others stand out. During the swell, uneven days look just the same.
        alike = ordered.filter(gain => is_alike(gain, gains[0], range))
        has_jump = alike.has(gains[2]) and low_hours.has(hours.of_day(index))
        usual = if has_jump { alike } else { ordered }
        (least_gain, most_gain) = (usual[0], usual[usual.size - 1])
        found.push(Purge { hour, least_gain, most_gain, spread })
      }
    }
  }

  found
}

// Goes by the days between the purges. If one purge's own gain agrees, that's the more exact.
fn work_out(timeline: Timeline, range: Int, low_hours: Set<Int>) -> Purge? {
  purged = try purge_hours(timeline, range)
  at = purged[0]
  if not frees_lasting_space(timeline, at, range) { return none }

  usual = try piles.usual_gain(timeline, purged, low_hours)
  gains = weekly_gains(timeline, min(at + max_purge_hours, timeline.peaks.size) - 1)
  gain = gains.first_where(measured => (F64(measured) - usual.gain).abs() <= usual.doubt)
    else usual.gain.round().to_int_clamped(-max_bytes, max_bytes)
  is_over = timeline.rise(at - 1, at) is some(rise) and is_fall(rise, range)
  hour = timeline.start + if is_over { at } else { at + 1 }

  // Growth that can't be told from uneven days is left to stand. It can be told if the purges come
  // outside the swell, and two of them left just this much more.
  possible = gain + usual.hidden.to_int_clamped(0, max_bytes)
  agreeing = gains.count(measured => is_alike(measured, gain, range))
  is_sure = is_alike(possible, gain, range) or (agreeing >= 2 and low_hours.has(hours.of_day(at)))
  most_gain = if is_sure { gain } else { possible }
  spread = max(2.0 * usual.doubt, usual.hidden)

  // Two copies that are nearly a week apart can win the vote. Unless a quiet week may have hidden
  // some growth, there's no need to insist on more than every purge left.
  has_quiet_week = usual.pile_spread > 2.0 * usual.doubt
  least_gain = if has_quiet_week { gain } else { min(gain, gains.min() else gain) }
  Purge { hour, least_gain, most_gain, spread }
}

// Finds the hours of the last four purges. If they keep to one hour, a one-time fall that came near
// one of them isn't taken for it.
fn purge_hours(timeline: Timeline, range: Int) -> PurgeHours? {
  falls = odd_falls(timeline)
  (loose, size) = try sharpest_falls(falls, max_purge_hours)
  if not is_fall(-size, range) { return none }
  if sharpest_falls(falls, 1) is some((punctual, own_size)) and own_size > size / 2.0 {
    return punctual
  }

  loose
}

// Finds the falls, one in the same `width` hours of each week, whose smallest is largest. Returns
// them and its size.
fn sharpest_falls(falls: [F64], width: Int) -> (PurgeHours, F64)? {
  var best: (PurgeHours, F64)? = none, best_size = 0.0
  for end in falls.size - hours.per_week..falls.size + width {
    var purged: PurgeHours = [0; 4], smallest = F64.infinity()
    for week, edit at in purged {
      to = end - week * hours.per_week
      from = (to - width).clamp(0, falls.size - 1)
      at = from + (falls[from..to.clamp(from, falls.size)].find_max_by(fall => fall) else 0)
      smallest = min(smallest, falls[at])
    }

    // They aren't the latest if the next one has come, or is over an hour late.
    next = purged[0] + hours.per_week
    since = falls[min(next - max_purge_hours, falls.size)..]
    if next < falls.size - 1 or since.any(fall => fall > smallest / 2.0) { continue }
    if smallest > best_size { (best, best_size) = ((purged, smallest), smallest) }
  }

  best
}

// Returns how much further the disk fell in each hour than it usually does at that time of day.
// It's 0 where that isn't known, or is left out.
fn odd_falls(timeline: Timeline) -> List<F64> {
  falls = List.filled_by(timeline.peaks.size, index => {
    if timeline.is_left_out(index - 1, index + 1) { return none }
    some(F64((try timeline.low(index - 1)) - (try timeline.low(index))))
  })

  var daily = List.filled(hours.per_day, List<F64>())
  for index, fall in falls { daily[index % hours.per_day].push(fall else continue) }
  usual = daily.map(seen => if seen.is_empty() { 0.0 } else { median(seen) })
  List.filled_by(falls.size, index => {
    if falls[index] is some(fall) { fall - usual[index % hours.per_day] } else { 0.0 }
  })
}

// Whether the disk was lower at this hour than a day before, in each of the last three weeks.
fn is_purged(timeline: Timeline, index: Int, range: Int) -> Bool {
  for week in 0..weekly.min_repeats {
    (before, after) = (index - week * hours.per_week - hours.per_day, index - week * hours.per_week)
    if timeline.is_left_out(before, after + 1) { return false }
    rise = (timeline.low(after) else return false) - (timeline.low(before) else return false)
    if not is_fall(F64(rise), range) { return false }
  }

  true
}

// Whether the day after this hour went lower than the day before it, in most of the earlier weeks.
// A day that only swelled less than the one before it didn't, and nor did one that only dipped
// further between its hourly peaks.
fn frees_lasting_space(timeline: Timeline, index: Int, range: Int) -> Bool {
  var falls = 0
  for week in 1..=weekly.min_repeats {
    at = index - week * hours.per_week
    before = timeline.lowest_in_day(at - max_purge_hours - hours.per_day) else continue
    after = timeline.lowest_in_day(at) else continue
    if is_fall(F64(after - before), range) { falls += 1 }
  }

  2 * falls > weekly.min_repeats
}

// A fall is only noise unless it's over a twentieth of the week's range.
fn is_fall(rise: F64, range: Int) -> Bool { -rise > F64(range) / 20.0 }

// Whether two gains are within a hundredth of the week's range.
fn is_alike(a: Int, b: Int, range: Int) -> Bool { (a - b).abs() <= range / 100 }

// Whether the latest gain is like the earlier ones. If it's higher the disk may have sped up, and
// if it's lower a one-time fall may be hiding that. No sample comes at the very moment of a purge,
// so a thousandth of the usage or its range is allowed for, or an hour's filling if the gains vary
// at all.
fn is_steady(gains: [Int], used: Int, range: Int) -> Bool {
  // A jump during a purge shows in two gains, so it takes a third to bound the growth.
  if gains.size < 3 { return false }

  earlier = gains[1..].sorted()
  (least, most) = (F64(earlier[0]), F64(earlier[earlier.size - 1]))
  noise = min(100.0 * (most - least), F64(range / hours.per_week))
  slack = max(F64(whole_noise_floor(max(used, range))), noise)
  least - slack <= F64(gains[0]) <= most + slack
    and earlier.any(gain => is_alike(gain, gains[0], range) or F64(gain - gains[0]).abs() <= slack)
}

// Returns the changes in what was left by this hour from week to week, latest first, and as far
// back as anything that's left out.
fn weekly_gains(timeline: Timeline, index: Int) -> List<Int> {
  var gains = List<Int>()
  for weeks_ago in 0..=index / hours.per_week {
    after = index - weeks_ago * hours.per_week
    before = after - hours.per_week
    if timeline.is_left_out(before, after) { break }
    gains.push((left_by(timeline, after) else break) - (left_by(timeline, before) else break))
  }

  gains
}

// Returns the lowest usage in the `max_purge_hours` that end with this one, if they're all known.
fn left_by(timeline: Timeline, index: Int) -> Int? {
  var lowest = try timeline.low(index)
  for age in 1..max_purge_hours { lowest = min(lowest, try timeline.low(index - age)) }
  lowest
}
