// Fits a disk's steady growth. Comparing each hour with the same hour of the day before cancels
// the daily cycle, and turns a one-time jump into a single odd change.
import ./hours
import ./sample { max_bytes }
import ./timeline { Timeline }

// Bytes in a day.
pub type Change = Int where -max_bytes <= it <= max_bytes

// It takes three changes to outvote one.
const min_changes = 3

// A jump that comes more often than this isn't a one-time jump, but the way that the disk grows.
const max_jumps = 2

// The growth is read from this many hours of the day.
const quiet_hour_count = 6

// Returns the growth in bytes a day, or none if too few days can be compared. If the last week grew
// faster than the whole history, it's the last week's.
pub fn fit(timeline: Timeline) -> Change? {
  quiet = quiet_hours(timeline)
  overall = try fit_from(timeline, quiet, 0)
  week_start = max(timeline.peaks.size - hours.per_week - hours.per_day, 0)
  max(overall, fit_from(timeline, quiet, week_start) else overall)
}

// Returns the hours of the day at which the disk is usually lowest. They show what the cleanups
// leave behind, while the others also move with how busy the day was.
fn quiet_hours(timeline: Timeline) -> List<Int> {
  var heights = Map<Int, List<Int>>()
  for day in timeline.peaks.chunks(hours.per_day) {
    lowest = day.filter_map(peak => peak).min() else continue
    for hour, peak in day {
      if peak is some(known) { heights.get_or_insert(hour, []).push(known - lowest) }
    }
  }

  heights.retain((_, seen) => seen.size > min_changes)
  usual = heights.map((hour, seen) => (seen.sorted()[seen.size / 2], hour)).sorted()
  usual.first_items(quiet_hour_count).map(((_, hour)) => hour)
}

fn fit_from(timeline: Timeline, quiet: [Int], start: Int) -> Change? {
  var rates = List<Change>()
  for hour in quiet {
    changes = daily_changes(timeline, start + hours.of_day(hour - start))
    if changes.size >= min_changes { rates.push(steady_rate(changes)) }
  }

  rates.sorted().get(rates.size / 2)
}

// Returns the changes from day to day at one hour, beginning at the index `first`.
fn daily_changes(timeline: Timeline, first: Int) -> List<Change> {
  var changes = List<Change>(), previous: (Int, Int)? = none
  for index in first..timeline.peaks.size by hours.per_day {
    peak = timeline.peaks[index] else continue
    if previous is some((earlier, earlier_peak)) and not timeline.is_unusual(earlier, index) {
      changes.push((peak - earlier_peak) / ((index - earlier) / hours.per_day))
    }

    previous = (index, peak)
  }

  changes
}

// Returns the winsorized mean: the few highest and lowest changes count as no more than the next
// one in. A median would resist jumps too, but would miss growth that comes in weekly steps.
fn steady_rate(changes: [Change]) -> Change {
  require changes.size >= min_changes

  // However large one jump is, or two among five changes or more, the rate stays within the range
  // of the other changes.
  spec outvoted = if changes.size >= 5 { 2 } else { 1 }
  claim every limit: Int {
    if changes.count(change => change > limit) <= outvoted { result <= limit }
  }

  claim every limit: Int {
    if changes.count(change => change < limit) <= outvoted { result >= limit }
  }

  // Nor can a jump that shows in three changes in a row, among seven or more.
  claim every limit: Int, first: Int {
    if changes.size >= 7 and every day, change in changes { change <= limit or first <= day < first + 3 } { result <= limit }
  }

  claim every limit: Int, first: Int {
    if changes.size >= 7 and every day, change in changes { change >= limit or first <= day < first + 3 } { result >= limit }
  }

  ordered = changes.sorted()
  jumps = min(max_jumps, (changes.size - 1) / 2)
  (low, high) = (ordered[jumps], ordered[changes.size - 1 - jumps])
  var total = i128(0)
  for done, change in changes {
    invariant low * done <= total <= high * done

    total += change.clamp(low, high)
  }

  prove every limit: Int {
    if high > limit { changes.count(change => change > limit) > jumps }
  } by {
    many_above(changes, ordered, jumps, limit)
  }

  prove every limit: Int {
    if low < limit { changes.count(change => change < limit) > jumps }
  } by {
    many_below(changes, ordered, jumps, limit)
  }

  Change(total / changes.size)
}

proof fn many_above(changes: [Change], ordered: [Change], skipped: Int, limit: Int) {
  require is_permutation(ordered, changes), ordered.is_sorted(), 0 <= skipped < ordered.size

  claim if ordered[ordered.size - 1 - skipped] > limit {
    changes.count(change => change > limit) > skipped
  }

  cut = ordered.size - 1 - skipped
  count_join(ordered[..cut], ordered[cut..], change => change > limit)
  prove ordered == ordered[..cut] + ordered[cut..]
}

proof fn many_below(changes: [Change], ordered: [Change], skipped: Int, limit: Int) {
  require is_permutation(ordered, changes), ordered.is_sorted(), 0 <= skipped < ordered.size

  claim if ordered[skipped] < limit { changes.count(change => change < limit) > skipped }

  count_join(ordered[..skipped + 1], ordered[skipped + 1..], change => change < limit)
  prove ordered == ordered[..skipped + 1] + ordered[skipped + 1..]
}
