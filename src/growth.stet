// Fits a disk's steady growth. Comparing each hour with the same hour of the day before cancels
// the daily cycle, and turns a one-time jump into a few odd changes in a row.
import ./hours { LocalHour }
import ./jumps { Change }
import ./timeline { Timeline }
import ./weekly { Cycle }

// The growth is read from this many hours of the day.
const quiet_hour_count = 6

type Day { start: LocalHour, change: Change }

// Returns the growth in bytes a day, or none if too few days can be compared. If the last week grew
// faster than the whole history, it's the last week's.
pub fn fit(recorded: Timeline, cycle: Cycle) -> Change? {
  timeline = cycle.remove_from(recorded)
  quiet = quiet_hours(timeline)
  overall = try middle_rate(quiet, hour => rate_of(days_from(timeline, hour)))
  max(overall, middle_rate(quiet, hour => last_week_rate(timeline, cycle, hour)) else overall)
}

// Returns the hours of the day at which the disk is usually lowest. They show what the cleanups
// leave behind, while the others also move with how busy the day was.
fn quiet_hours(timeline: Timeline) -> List<Int> {
  var heights = Map<Int, List<Int>>()
  for day in timeline.peaks.chunks(hours.per_day) {
    lowest = day.filter_map(peak => peak).min() else continue
    for hour, peak in day {
      if peak is some(known) { heights.get_or_insert(hour, []).push(known - lowest) }
    }
  }

  heights.retain((_, seen) => seen.size > jumps.min_changes)
  usual = heights.map((hour, seen) => (seen.sorted()[seen.size / 2], hour)).sorted()
  usual.first_items(quiet_hour_count).map(((_, hour)) => hour)
}

// Returns the middle one of the rates at the `quiet` hours.
fn middle_rate(quiet: [Int], rate_at: fn(Int) -> Change?) -> Change? {
  rates = quiet.filter_map(rate_at).sorted()
  try rates.get(rates.size / 2)
}

fn rate_of(days: [Day]) -> Change? {
  if days.size < jumps.min_changes { return none }
  jumps.steady_rate(days.map(day => day.change))
}

fn last_week_rate(timeline: Timeline, cycle: Cycle, hour: Int) -> Change? {
  // If days are missing or marked, it reaches further back, since it takes seven to outvote a jump.
  days = days_from(timeline, hour)
  week = days.last_items(7)
  rate = try rate_of(week)

  // A disk that has sped up may still rest at weekends. Those days aren't jumps, so they count as
  // they were, as far down as the usual change.
  changes = days.map(day => day.change).sorted()
  usual = min(changes[changes.size / 2], rate)
  rested = week.filter(day => cycle.is_rest_day(day.start))
  Change(rate - rested.sum(day => i128(rate - day.change.clamp(usual, rate))) / week.size)
}

// Returns the changes from day to day at one hour, beginning at the index `first`.
fn days_from(timeline: Timeline, first: Int) -> List<Day> {
  var days = List<Day>(), previous: (Int, Int)? = none
  for index in first..timeline.peaks.size by hours.per_day {
    peak = timeline.peaks[index] else continue
    if previous is some((earlier, earlier_peak)) and not timeline.is_unusual(earlier, index) {
      change = (peak - earlier_peak) / ((index - earlier) / hours.per_day)
      days.push(Day { start: timeline.start + earlier, change })
    }

    previous = (index, peak)
  }

  days
}
