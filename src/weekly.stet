// Learns how a disk's weekdays differ from one another, as they do if it's purged on Mondays or is
// idle at weekends. With that cycle taken out, all of its days are alike.
import ./hours { LocalHour }
import ./sample { max_bytes }
import ./stats { median }
import ./surge/onset
import ./timeline { Timeline }

// What comes on the same weekday this many times is a habit, and not a one-time jump.
pub const min_repeats = 3

const four_weeks = 4 * hours.per_week

// How far usage has risen since a day began, at each of its hours and at the next day's start.
type DayCurve = [F64; hours.per_day + 1]

// How much the days that begin at some hour differ from a week before, in bytes.
data Mismatch { average: F64, usual: F64 }

pub type Cycle {
  // How many bytes more than on an ordinary day the disk holds, at each hour of the week. They have
  // no growth in them, and they're all zero for a disk that has no weekly habits.
  heights: List<F64> = List.filled(hours.per_week, 0.0),
  // How far the disk has risen above its floor in an ordinary day, and in a usual week.
  daily_swell: F64 = 0.0,
  pub readonly weekly_swell: F64 = 0.0,
  // How many bytes it gains in an ordinary day.
  daily_gain: F64 = 0.0,
  // The hour of the day at which its daily changes are steadiest.
  pub readonly cut: Int = 0,
}

pub fn Cycle.height_at(self, hour: LocalHour) -> F64 { @heights[hours.of_week(hour)] }

// How far apart the heights are, with this much more at each hour of the week. It leaves out the
// swell that all days have.
pub fn Cycle.range_with(self, more: fn(Int) -> F64) -> F64 {
  heights = List.filled_by(hours.per_week, hour => @heights[hour] + more(hour))
  stats.highest(heights) - stats.lowest(heights)
}

// Whether the disk usually changes by much less than an ordinary day's gain, in the day from
// `start`.
pub fn Cycle.is_rest_day(self, start: LocalHour) -> Bool {
  rises = List.filled_by(7, day => {
    from = start + day * hours.per_day
    @height_at(from + hours.per_day) - @height_at(from)
  })

  (@daily_gain + rises[0] - median(rises)).abs() < 0.75 * @daily_gain
}

// Returns the most that a week rises above the floor, now that a day swells by `daily_swell`. A
// cleanup that has been late on Fridays, and lately on most days, is in both this cycle and the
// daily shape, and this keeps it from counting twice.
pub fn Cycle.ceiling(self, daily_swell: F64) -> F64 {
  @weekly_swell + max(daily_swell - @daily_swell, 0.0)
}

// How much is usually purged between these hours, in falls of over a tenth of the week's swell.
pub fn Cycle.purged_between(self, from: LocalHour, to: LocalHour) -> F64 {
  var total = 0.0
  for hour in from..to {
    fall = @height_at(hour) - @height_at(hour + 1)
    if fall > @weekly_swell / 10.0 { total += fall }
  }

  total
}

// Adds `excess` bytes a day, which pile up from the hour `purged_at` and are gone a week later.
pub fn Cycle.pile_up(edit self, excess: F64, purged_at: LocalHour) {
  for hour, edit height in @heights {
    height += excess * hours.in_days(hours.of_week(hour - purged_at))
  }

  @weekly_swell += excess * 7.0
}

// Returns what the disk would have held without this cycle.
pub fn Cycle.remove_from(self, timeline: Timeline) -> Timeline {
  timeline.lowered(hour => @height_at(hour).round().to_int_clamped(-max_bytes, max_bytes))
}

pub fn learn(recorded: Timeline) -> Cycle {
  timeline = onset.without_new_filling(recorded)
  first = steadiest_hour(timeline)
  var weekdays = List.filled(7, List<DayCurve>()), hidden = Set<Int>()
  for start in first..timeline.peaks.size by hours.per_day {
    weekday = start / hours.per_day % 7
    if timeline.has_surge(start, start + hours.per_day) { hidden.add(weekday) }
    weekdays[weekday].push(curve_from(timeline, start) else continue)
  }

  days = weekdays.flat_map(seen => seen)
  if days.is_empty() { return Cycle {} }

  var ordinary: DayCurve = [0.0; hours.per_day + 1]
  for hour, edit rise in ordinary { rise = median(days.map(day => day[hour])) }

  // Each day begins where the one before it ended.
  var surpluses = List<F64>(), carried = 0.0
  for weekday, seen in weekdays {
    // A planned surge says nothing against a habit, so the two weeks that it has left are enough.
    repeats = if hidden.has(weekday) and seen.size < min_repeats { 2 } else { min_repeats }
    for hour in 0..hours.per_day {
      surpluses.push(carried + habit(seen, ordinary, hour, repeats))
    }

    carried += habit(seen, ordinary, hours.per_day, repeats)
  }

  // What's still carried at the end of the week is growth.
  for hour, edit surplus in surpluses { surplus -= carried * F64(hour) / F64(hours.per_week) }

  // Heights are set so that the week's lowest point is on the disk's floor.
  swells = List.filled_by(
    hours.per_day,
    hour => ordinary[hour] - ordinary[hours.per_day] * hours.in_days(hour),
  )
  usual_week = List.filled_by(hours.per_week, hour => swells[hours.of_day(hour)] + surpluses[hour])
  base = stats.lowest(usual_week) - stats.lowest(swells)
  Cycle {
    heights: List.filled_by(hours.per_week, hour => {
      surpluses[hours.of_week(hour - timeline.start - first)] - base
    }),
    daily_swell: stats.highest(swells) - stats.lowest(swells),
    weekly_swell: stats.highest(usual_week) - stats.lowest(usual_week),
    daily_gain: ordinary[hours.per_day],
    cut: first,
  }
}

// Days are cut at the hour whose daily changes differ least from week to week, so that a cleanup
// or a purge that comes a little late doesn't slip into the next one.
fn steadiest_hour(timeline: Timeline) -> Int {
  mismatches = List.filled_by(hours.per_day, hour => mismatch(timeline, hour))

  // Copies can sway the average in favor of an hour in the middle of an uneven swell. So the hours
  // whose days usually differ by far more than another's come last.
  least = stats.lowest(mismatches.map(known => known.usual))
  ranked = List.filled_by(hours.per_day, hour => hour).sorted_by(hour => {
    Mismatch { average, usual } = mismatches[hour]
    (usual > 4.0 * least + average / 100.0, average)
  })

  // Two copies that both fall on a purge's day look steady, but they'd hide how much it frees. So
  // another cut is used if it brings the purges far closer together.
  (spread, fall) = purge_spread(timeline, ranked[0]) else return ranked[0]
  if spread <= fall / 20.0 { return ranked[0] }
  ranked.first_where(hour => {
    purge_spread(timeline, hour) is some((other, _)) and other < spread / 100.0
  }) else ranked[0]
}

fn mismatch(timeline: Timeline, hour: Int) -> Mismatch {
  var differences = List<F64>()
  for start in hour + hours.per_week..timeline.peaks.size by hours.per_day {
    change = timeline.rise(start, start + hours.per_day) else continue
    earlier = start - hours.per_week
    earlier_change = timeline.rise(earlier, earlier + hours.per_day) else continue
    differences.push((change - earlier_change).abs())
  }

  if differences.is_empty() {
    return Mismatch { average: F64.infinity(), usual: F64.infinity() }
  }

  Mismatch { average: differences.sum() / F64(differences.size), usual: median(differences) }
}

// If days begin at `hour`, takes the weekday that has twice fallen furthest. Returns how much less
// its third largest fall was than its second, and that second fall.
fn purge_spread(timeline: Timeline, hour: Int) -> (F64, F64)? {
  var weekdays = List.filled(7, List<F64>())
  for start in hour..timeline.peaks.size by hours.per_day {
    change = timeline.rise(start, start + hours.per_day) else continue
    weekdays[start / hours.per_day % 7].push(change)
  }

  weekdays.retain(seen => seen.size >= min_repeats)
  for edit seen in weekdays { seen.sort_by(change => change) }
  purged = try weekdays.min_by(seen => seen[1])
  if purged[1] < 0.0 { (purged[2] - purged[1], -purged[1]) } else { none }
}

// Returns none unless all of the day's hours are known, and none of them is left out.
fn curve_from(timeline: Timeline, start: Int) -> DayCurve? {
  var rises: DayCurve = [0.0; hours.per_day + 1]
  for hour, edit rise in rises { rise = try wrapped_rise(timeline, start, start + hour) }
  rises
}

// Four weeks of samples begin and end partway through the same weekday. This finishes the last of
// those days with the first, so that the weekday is seen four times like the others. The latest
// hour may not have reached its peak yet, so it's used only if no earlier one will do.
fn wrapped_rise(timeline: Timeline, from: Int, to: Int) -> F64? {
  latest = timeline.peaks.size - 1
  if to < latest { return timeline.rise(from, to) }

  first = try timeline.peaks.find_where(peak => peak is not none)
  seam = min(first + four_weeks, latest)
  if from >= first + four_weeks or seam < first + four_weeks - 1 { return none }
  if to <= seam { return timeline.rise(from, to) }

  // If the samples stop an hour short of the first one's, the day before supplies that hour.
  bridge = try timeline.rise(seam - hours.per_day, first + four_weeks - hours.per_day)
  (try timeline.rise(from, seam)) + bridge + (try timeline.rise(first, to - four_weeks))
}

// Returns how much more, or less, than an ordinary day a weekday has risen by this hour, in at
// least `repeats` of the weeks in which it was `seen`.
fn habit(seen: [DayCurve], ordinary: DayCurve, hour: Int, repeats: Int) -> F64 {
  if seen.size < repeats { return 0.0 }
  surpluses = seen.map(day => day[hour] - ordinary[hour]).sorted_by(surplus => surplus)
  max(surpluses[seen.size - repeats], 0.0) + min(surpluses[repeats - 1], 0.0)
}
