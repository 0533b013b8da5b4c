// Fits a disk's steady growth. Comparing each hour with the same hour of the day before cancels
// the daily cycle, and turns a one-time jump into a few odd changes in a row.
part proofs/growth

import ./copies
import ./hours
import ./jumps { Change }
import ./timeline { Timeline }
import ./weekly { Cycle }

// The growth is read from this many hours of the day.
const quiet_hour_count = 6

type HourOfDay = Int where 0 <= it < hours.per_day

// The change in a day, between the peaks at two indexes. They're further apart across a gap.
type DailyChange { from: Int, to: Int, change: Change }

// Whether the disk has gained from `low` to `high` bytes a day, between any two peaks at the same
// hour, but for what's left out and one jump. That jump may be of any size, and may take all of
// the 48 hours that begin in the hour at the index `jump`.
pub spec fn is_steady_but_for(timeline: Timeline, jump: Int, low: Int, high: Int) -> Bool {
  opaque

  every from, earlier in timeline.peaks {
    every to, later in timeline.peaks {
      if from < to
          and (to - from) % 24 == 0
          and (to <= jump or from > jump + 48)
          and not timeline.is_left_out(from, to)
          and earlier is some(before)
          and later is some(after) {
        low * ((to - from) / 24) <= after - before <= high * ((to - from) / 24)
      }
    }
  }
}

// Whether there are eight days in a row with no gap and no mark, which outvote a jump that long.
pub spec fn has_eight_days(timeline: Timeline, first: Int) -> Bool {
  0 <= first <= timeline.peaks.size - 8 * 24
    and every index in first..first + 8 * 24 { timeline.peaks[index] is not none }
    and every index in first..first + 7 * 24 { not timeline.is_left_out(index, index + 24) }
}

// A growth that no one jump has pulled out of the range of the disk's other changes.
pub spec fn resists_jumps(growth: Int, timeline: Timeline) -> Bool {
  opaque

  every first: Int, jump: Int, low: Int, high: Int {
    if has_eight_days(timeline, first) and is_steady_but_for(timeline, jump, low, high) {
      low <= growth <= high
    }
  }
}

// Returns the growth in bytes a day, or none if too few days can be compared. If the last week grew
// faster than the whole history, it's the last week's.
pub fn fit(recorded: Timeline, cycle: Cycle) -> Change? {
  claim if result is some(growth) { resists_jumps(growth, cycle.remove_from(recorded)) }

  timeline = cycle.remove_from(recorded)
  var overall = List<Change>(), last_week = List<Change>()
  for hour in quiet_hours(timeline) {
    invariant every rate in overall { resists_jumps(rate, timeline) }
    invariant every rate in last_week { is_no_faster(rate, timeline) }

    days = days_from(timeline, hour)
    if days.size < jumps.min_changes { continue }
    overall.push(overall_rate(timeline, days))
    last_week.push(last_week_rate(timeline, cycle, days))
  }

  max(try middle(overall), try middle(last_week))
}

// Returns the hours of the day at which the disk is usually lowest. They show what the cleanups
// leave behind, while the others also move with how busy the day was.
fn quiet_hours(timeline: Timeline) -> List<HourOfDay> {
  var heights = Map<Int, List<Int>>()
  for day in timeline.peaks.chunks(hours.per_day) {
    lowest = day.filter_map(peak => peak).min() else continue
    for hour, peak in day {
      if peak is some(known) { heights.get_or_insert(hour, []).push(known - lowest) }
    }
  }

  heights.retain((_, seen) => seen.size > jumps.min_changes)
  usual = heights.map((hour, seen) => (seen.sorted()[seen.size / 2], hour)).sorted()
  usual.first_items(quiet_hour_count).map(((_, hour)) => HourOfDay(hour))
}

fn middle(rates: [Change]) -> Change? {
  claim if result is some(rate) { rates.has(rate) }

  try rates.sorted().get(rates.size / 2)
}

// If the largest changes are the halves of two copies, returns the largest of the others.
fn limit_of_copies(timeline: Timeline, days: [DailyChange]) -> Change? {
  largest = days.sorted_by(day => -day.change)
  limit = (try largest.get(copies.max_days)).change
  halves = largest[..copies.max_days].map(day => day.from)
  if copies.are_two(timeline, halves, F64(limit)) { limit } else { none }
}

// No change counts as more than the `limit`, if there is one.
fn rate_of(timeline: Timeline, days: [DailyChange], limit: Change?) -> Change {
  require days.size >= jumps.min_changes
  proved require are_changes(days, timeline)

  spec is_safe = if limit is some(most) { outlasts_a_jump(days, most) } else { true }
  claim is_no_faster(result, timeline)
  claim if is_safe { resists_jumps(result, timeline) }

  changes: List<Change> = days.map(day => min(day.change, limit else day.change))
  rate = jumps.steady_rate(changes)
  prove every first: Int, jump: Int, low: Int, high: Int {
    if has_eight_days(timeline, first) and is_steady_but_for(timeline, jump, low, high) {
      rate <= high and (low <= rate or not is_safe)
    }
  } by {
    jump_is_in_three(timeline, days, jump, low, high)
    spec touched = days.find_where(day => day.to > jump) else 0

    // So they're the three in a row that `steady_rate` outvotes, whichever way the jump went.
    prove every at, change in changes { change <= high or touched <= at < touched + 3 }

    // The same from below.
    prove if is_safe {
      every at, change in changes { change >= low or touched <= at < touched + 3 }
    }
  }

  rate
}

// Whether the changes that are no more than `limit` are too far apart to be one fall.
fn outlasts_a_jump(days: [DailyChange], limit: Change) -> Bool {
  first = days.find_where(day => day.change <= limit) else return false
  last = days.find_last_where(day => day.change <= limit) else return false
  last - first >= jumps.max_jump_days
}

fn overall_rate(timeline: Timeline, days: [DailyChange]) -> Change {
  require days.size >= jumps.min_changes
  proved require are_changes(days, timeline)

  claim resists_jumps(result, timeline)

  // In a short history, the few days without a copy may be a growing disk's one-time fall.
  limit = limit_of_copies(timeline, days)
  is_sure = limit is some(most) and outlasts_a_jump(days, most)
  rate_of(timeline, days, if is_sure { limit } else { none })
}

fn last_week_rate(timeline: Timeline, cycle: Cycle, days: [DailyChange]) -> Change {
  require days.size >= jumps.min_changes
  proved require are_changes(days, timeline)

  claim is_no_faster(result, timeline)

  // If days are missing or marked, it reaches further back, since it takes seven to outvote a jump.
  week = days.last_items(7)
  rate = rate_of(timeline, week, limit_of_copies(timeline, week))

  // A disk that has sped up may still rest at weekends. Those days aren't jumps, so they count as
  // they were, as far down as the usual change.
  changes = days.map(day => day.change).sorted()
  usual = min(changes[changes.size / 2], rate)
  rested = week.filter(day => cycle.is_rest_day(timeline.start + day.from))
  Change(rate - rested.sum(day => i128(rate - day.change.clamp(usual, rate))) / week.size)
}

// Returns the changes from day to day at one hour.
fn days_from(timeline: Timeline, hour: HourOfDay) -> List<DailyChange> {
  claim are_changes(result, timeline)

  var days = List<DailyChange>(), previous: (Int, Int)? = none
  for day in 0..(timeline.peaks.size + hours.per_day - 1 - hour) / hours.per_day {
    // The changes so far don't overlap, and each is a day or more long.
    invariant are_in_order(days, timeline)
    invariant match previous {
      none => days.is_empty()
      some((earlier, peak)) => 0 <= earlier < hour + day * 24
        and earlier % 24 == hour
        and earlier < timeline.peaks.size
        and timeline.peaks[earlier] == some(peak)
        and every at, known in days { known.to + 24 * (days.size - 1 - at) <= earlier }
    }

    invariant every first: Int {
      if has_eight_days(timeline, first) and hour + day * 24 >= first + 24 {
        days.size >= min((hour + day * 24 - first) / 24 - 1, 7)
          and (hour + day * 24 >= first + 9 * 24
            or (previous is some((earlier, _)) and earlier == hour + day * 24 - 24))
      }
    }

    index = hour + day * hours.per_day
    peak = timeline.peaks[index] else continue
    if previous is some((earlier, earlier_peak)) and not timeline.is_left_out(earlier, index) {
      change = (peak - earlier_peak) / ((index - earlier) / hours.per_day)
      days.push(DailyChange { from: earlier, to: index, change })
    }

    previous = (index, peak)
  }

  days
}
