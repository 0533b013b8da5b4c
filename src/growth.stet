// Fits a disk's steady growth. Comparing each hour with the same hour of the day before cancels
// the daily cycle, and turns a one-time jump into a few odd changes in a row.
import ./hours
import ./jumps { Change }
import ./timeline { Timeline }

// The growth is read from this many hours of the day.
const quiet_hour_count = 6

// Returns the growth in bytes a day, or none if too few days can be compared. If the last week grew
// faster than the whole history, it's the last week's.
pub fn fit(timeline: Timeline) -> Change? {
  quiet = quiet_hours(timeline)
  overall = try fit_from(timeline, quiet, 0)
  week_start = max(timeline.peaks.size - hours.per_week - hours.per_day, 0)
  max(overall, fit_from(timeline, quiet, week_start) else overall)
}

// Returns the hours of the day at which the disk is usually lowest. They show what the cleanups
// leave behind, while the others also move with how busy the day was.
fn quiet_hours(timeline: Timeline) -> List<Int> {
  var heights = Map<Int, List<Int>>()
  for day in timeline.peaks.chunks(hours.per_day) {
    lowest = day.filter_map(peak => peak).min() else continue
    for hour, peak in day {
      if peak is some(known) { heights.get_or_insert(hour, []).push(known - lowest) }
    }
  }

  heights.retain((_, seen) => seen.size > jumps.min_changes)
  usual = heights.map((hour, seen) => (seen.sorted()[seen.size / 2], hour)).sorted()
  usual.first_items(quiet_hour_count).map(((_, hour)) => hour)
}

fn fit_from(timeline: Timeline, quiet: [Int], start: Int) -> Change? {
  var rates = List<Change>()
  for hour in quiet {
    changes = daily_changes(timeline, start + hours.of_day(hour - start))
    if changes.size >= jumps.min_changes { rates.push(jumps.steady_rate(changes)) }
  }

  rates.sorted().get(rates.size / 2)
}

// Returns the changes from day to day at one hour, beginning at the index `first`.
fn daily_changes(timeline: Timeline, first: Int) -> List<Change> {
  var changes = List<Change>(), previous: (Int, Int)? = none
  for index in first..timeline.peaks.size by hours.per_day {
    peak = timeline.peaks[index] else continue
    if previous is some((earlier, earlier_peak)) and not timeline.is_unusual(earlier, index) {
      changes.push((peak - earlier_peak) / ((index - earlier) / hours.per_day))
    }

    previous = (index, peak)
  }

  changes
}
