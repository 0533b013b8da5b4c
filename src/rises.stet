// Finds the space that a disk held for only a few hours, beyond what it holds then on every day.
part rests

import ./hours
import ./noise { noise_floor }
import ./stats { highest_or_zero, median, median_of_known }
import ./timeline { Timeline }
import ./weekly

// A rise that shows in more hours than this isn't a job's.
pub const max_hours = 12

// Rises on different days are near one another if they're within this many hours of the day.
pub const near_hours = 3

// A rise is only noise unless it's this many times a usual hour's change.
const noise_steps = 5.0

pub type Rises {
  // Each hour's peak, less the disk's usual pace and what every day holds at that hour, unless
  // that's missing because the disk was resting.
  levels: List<F64?>,
  // The same for the latest sample.
  latest: F64,
  // How much every day holds at each hour.
  fixed: List<F64>,
  // How far a usual day rises.
  pub readonly range: F64,
  // Anything smaller is noise.
  pub readonly least: F64,
}

// Returns none unless a whole day is known. `latest` is the latest sample's usage.
pub fn Rises.new(timeline: Timeline, latest: Int) -> Rises? {
  size = timeline.peaks.size
  pace = try median_of_known(List.filled_by(size, at => timeline.rise(at - hours.per_day, at)))
  paced = List.filled_by(size, index => {
    timeline.peaks[index].map(peak => F64(peak) - pace * hours.in_days(index))
  })

  missing = missing_on_rests(paced, pace)

  // Next to a jump or a purge these are too high, but they're never too low.
  swells = List.filled_by(size, index => {
    if not (hours.per_day <= index < size - hours.per_day) { return none }
    low = try stats.lowest_if_all_known(paced[index - hours.per_day..=index + hours.per_day])
    some((try paced[index]) + missing[index] - low)
  })

  var seen = List.filled(hours.per_day, List<F64>())
  for index, swell in swells { seen[index % hours.per_day].push(swell else continue) }
  if seen.any(days => days.is_empty()) { return none }

  fixed = seen.map(days => stats.lowest(days))
  levels = List.filled_by(size, index => {
    paced[index].map(peak => peak - max(fixed[index % hours.per_day] - missing[index], 0.0))
  })

  range = try median_of_known(swells.chunks(hours.per_day).map(day => stats.highest_of_known(day)))
  step = try median_of_known(
    List.filled_by(size - 1, at => some(((try levels[at + 1]) - try levels[at]).abs()))
  )
  Rises {
    latest: (try levels[size - 1]) - F64((try timeline.peaks[size - 1]) - latest),
    least: max(max(range / 20.0, noise_floor(latest)), noise_steps * step),
    levels,
    fixed,
    range,
  }
}

// How much of each hour's peak was there for at most `length` hours, or has been so far.
pub fn Rises.lasting(self, length: Int) -> List<F64> {
  above_surroundings(@levels, length).map(rise => {
    if rise is some(size) and size > @least { size } else { 0.0 }
  })
}

// How much every day holds at each of its hours, for no more than `length` hours.
pub fn Rises.every_day(self, length: Int) -> List<F64> { brief_part(@fixed, length) }

// Returns as much of these `rises` as has been freed since. The rest may be a jump.
pub fn Rises.freed(self, take rises: List<F64>) -> List<F64> {
  var lowest_since = @latest
  for index in reverse 0..rises.size {
    level = @levels[index] else continue
    lowest_since = min(lowest_since, level)
    rises[index] = min(rises[index], level - lowest_since)
  }

  rises
}

// Returns as much of these `rises` as was seen to come. The samples may have begun in a swell.
pub fn Rises.seen_coming(self, take rises: List<F64>) -> List<F64> {
  var lowest_before = F64.infinity()
  for index, edit rise in rises {
    level = @levels[index] else continue
    lowest_before = min(lowest_before, level)
    rise = min(rise, level - lowest_before)
  }

  rises
}

// Returns the `rises` that can be learned from, since nothing that's left out freed them.
pub fn unmarked(timeline: Timeline, rises: [F64]) -> List<F64> {
  var kept = List<F64>()
  for run in rises.chunks_by(rise => rise > 0.0) {
    // One that came and went in the middle of a long surge is no part of that.
    (from, to) = (kept.size, kept.size + run.size)
    is_marked = timeline.is_left_out(from, to)
      and not timeline.is_amid_surge(from - max_hours, to + max_hours)
    kept.append(run.map(rise => if is_marked { 0.0 } else { rise }))
  }

  kept
}

// What enough of these `rises` reach to make it a habit, or else 0.
pub fn third_largest(rises: [F64]) -> F64 {
  rises.sorted_by(rise => -rise).get(weekly.min_repeats - 1) else 0.0
}

// The largest of the `rises` that are from the index `from` up to `to`, or near them.
pub fn largest_near(rises: [F64], from: Int, to: Int) -> F64 {
  highest_or_zero(rises[max(from - near_hours, 0)..min(to + near_hours, rises.size)])
}

// Returns how much of each hour's height is there for at most `length` hours, on days like this.
fn brief_part(heights: [F64], length: Int) -> List<F64> {
  three_days = List.filled_by(3 * hours.per_day, hour => some(heights[hours.of_day(hour)]))
  above_surroundings(three_days, length)[hours.per_day..2 * hours.per_day]
    .map(rise => rise else panic("every hour is known"))
}

// How far each level is above the highest that's kept up for over `length` hours in a row, with
// that hour among them. It's none unless that many are known. A step up or down is kept up.
fn above_surroundings(levels: [F64?], length: Int) -> List<F64?> {
  var kept = List<F64?>.filled(levels.size, none)
  for start in 0..levels.size - length {
    low = stats.lowest_if_all_known(levels[start..=start + length]) else continue
    for edit best in kept[start..=start + length] { best = max(best else low, low) }
  }

  List.filled_by(levels.size, index => some((try levels[index]) - try kept[index]))
}
