// Fits a disk's steady growth. Comparing each hour with the same hour of the day before cancels
// the daily cycle, and turns a one-time jump into a single odd change.
import ./hours
import ./sample { max_bytes }
import ./timeline { Timeline }

// Bytes in a day.
pub type Change = Int where -max_bytes <= it <= max_bytes

// It takes three changes to outvote one.
const min_changes = 3

// A jump that comes more often than this isn't a one-time jump, but the way that the disk grows.
const max_jumps = 2

// The growth is read from this many hours of the day.
const steady_hour_count = 6

// Returns the growth in bytes a day, or none if too few days can be compared. If the last week grew
// faster than the whole history, it's the last week's.
pub fn fit(timeline: Timeline) -> Change? {
  overall = try fit_from(timeline, 0)
  week_start = max(timeline.peaks.size - hours.per_week - hours.per_day, 0)
  max(overall, fit_from(timeline, week_start) else overall)
}

// The busy hours vary from day to day, as does the hour of a cleanup, so this goes by the hours
// whose changes agree best.
fn fit_from(timeline: Timeline, start: Int) -> Change? {
  var rates = List<Rate>()
  for first in start..start + hours.per_day {
    changes = daily_changes(timeline, first)
    if changes.size >= min_changes { rates.push(steady_rate(changes)) }
  }

  rates.sort_by(rate => (rate.spread, -rate.mean))
  means = rates.first_items(steady_hour_count).map(rate => rate.mean).sorted()
  means.get(means.size / 2)
}

// Returns the changes from day to day at one hour, beginning at the index `first`.
fn daily_changes(timeline: Timeline, first: Int) -> List<Change> {
  var changes = List<Change>(), previous: (Int, Int)? = none
  for index in first..timeline.peaks.size by hours.per_day {
    peak = timeline.peaks[index] else continue
    if previous is some((earlier, earlier_peak)) {
      changes.push((peak - earlier_peak) / ((index - earlier) / hours.per_day))
    }

    previous = (index, peak)
  }

  changes
}

data Rate { mean: Change, spread: Int }

// Returns the winsorized mean: the few highest and lowest changes count as no more than the next
// one in. A median would resist jumps too, but would miss growth that comes in weekly steps.
fn steady_rate(changes: [Change]) -> Rate {
  require changes.size >= min_changes

  ordered = changes.sorted()
  jumps = min(max_jumps, (changes.size - 1) / 2)
  (low, high) = (ordered[jumps], ordered[changes.size - 1 - jumps])
  var total = i128(0)
  for change in changes { total += change.clamp(low, high) }
  Rate { mean: Change(total / changes.size), spread: high - low }
}
