// Learns how far a disk rises above its lowest point at each hour of the day.
import ./copies
import ./hours { LocalHour }
import ./jumps { Change }
import ./stats { median }
import ./timeline { Timeline }

// In fewer whole days than this, one odd day can't be told from the usual ones.
pub const min_days = 4

// The shape comes from this many of the latest days, so that it has each weekday once.
pub const recent_days = 7

// In bytes, for each hour from local midnight.
type Heights = [F64; hours.per_day]

// One step up in the swell shows in seven week-to-week changes. With this many, that's fewer than
// the three quarters that it takes to make a trend.
const min_weekly_changes = 10

pub type Shape {
  // These are the heights on `middle_day`, which counts local days since 1970.
  heights: Heights,
  // The same, with the day's peak in each hour in which it may come.
  reaches: Heights,
  middle_day: Int,
  // How many bytes higher the disk swells each day than the day before.
  pub readonly swell_growth: F64,
  // How far a usual day's lowest sample is below its lowest hourly peak.
  pub readonly dip: F64,
  pub readonly days_learned: Size,
  // Which days those are. This is never stored.
  pub readonly days: ProofOnly<List<Int>>,
}
  // There's no shape without four different days.
  claim @days.size == @days_learned >= 4
  claim every first, day in @days {
    every second, other in @days { first == second or day != other }
  }

// Returns none if the timeline has too few whole days with nothing left out. A disk that
// `piles_up` between purges fills at a pace of its own in each week, so each day's own gain is
// taken out of that day in place of the growth.
pub fn learn(timeline: Timeline, growth: Change, piles_up: Bool = false) -> Shape? {
  claim if result is some(shape) {
    every day in shape.days { is_known(timeline, day) }
  }

  var days = Map<Int, Heights>()
  for index in 0..timeline.peaks.size / hours.per_day {
    (start, end) = (index * hours.per_day, (index + 1) * hours.per_day)
    if timeline.is_left_out(start, end - 1) { continue }
    gain = if piles_up and timeline.rise(start, end) is some(own) { own } else { F64(growth) }
    days[hours.day(timeline.start) + index] =
      heights_of(timeline.peaks[start..end], gain) else continue
  }

  if days.size < min_days { return none }

  copied = days_of_copies(timeline, days, growth)
  recent = days.entry_list().filter(day => not copied.has(day.key)).last_items(recent_days)
  var heights: Heights = [0.0; hours.per_day]
  for hour, edit height in heights { height = median(recent.map(day => day.value[hour])) }

  Shape {
    heights,
    reaches: with_peak(heights, recent.map(day => day.value)),
    middle_day: recent[recent.size / 2].key,
    swell_growth: swell_growth(Map.of_pairs(days.map((day, known) => (day, stats.highest(known))))),
    dip: median(recent.map(day => dip_of(timeline, day.key, day.value))),
    days_learned: days.size,
    days: proof_only(days.keys()),
  }
}

// Returns the recent days that are the highest only because of two copies. They'd be a majority.
fn days_of_copies(timeline: Timeline, days: Map<Int, Heights>, growth: Change) -> List<Int> {
  ranked = days.keys().last_items(recent_days).sorted_by(day => -stats.highest(days[day]))
  if ranked.size <= copies.max_days { return [] }

  suspects = ranked[..copies.max_days]
  starts = suspects.map(day => day * hours.per_day - timeline.start)
  if copies.are_two(timeline, starts, F64(growth)) { suspects } else { [] }
}

// A peak that comes at a different hour each day is in no hour's median, but still has to fit. It's
// expected at its usual hour, if it has one, and wherever one of the `days` had it instead.
fn with_peak(medians: Heights, days: [Heights]) -> Heights {
  (peak, usual_hour) = (median(days.map(day => stats.highest(day))), top_hour(medians))
  nearly = 0.9 * peak
  var reaches = medians
  if medians[usual_hour] >= nearly { reaches[usual_hour] = peak }
  for day in days {
    base = min(day[usual_hour], medians[usual_hour])
    if base < nearly and stats.highest(day) > (base + peak) / 2.0 { reaches[top_hour(day)] = peak }
  }

  reaches
}

fn top_hour(heights: Heights) -> Int {
  heights.find_max_by(height => height) else panic("a day has hours")
}

// Whether the timeline has a peak for every hour of this day.
pub spec fn is_known(timeline: Timeline, day: Int) -> Bool {
  spec start = (day - timeline.start.floor_div(24)) * 24
  0 <= start <= timeline.peaks.size - 24
    and every index in start..start + 24 { timeline.peaks[index] is not none }
}

// A disk's peaks can climb while each cleanup still takes it back to the same floor. This returns
// the rise in a day that three quarters of the days show over the same weekday before them.
pub fn swell_growth(swells: Map<Int, F64>) -> F64 {
  changes = swells.filter_map((day, swell) => swell - (try swells.get(day - 7)))
  if changes.size < min_weekly_changes { return 0.0 }
  max(changes.sorted_by(change => change)[changes.size / 4] / 7.0, 0.0)
}

// Takes the `gain` out of one day. Returns none unless all of its hours are known.
fn heights_of(peaks: [Int?], gain: F64) -> Heights? {
  claim if result is not none {
    every hour in 0..24 { peaks.get(hour) is some(some(_)) }
  }

  var heights: Heights = [0.0; hours.per_day]
  for hour, edit height in heights {
    height = F64(try try peaks.get(hour)) - gain * hours.in_days(hour)
  }

  lowest = stats.lowest(heights)
  for edit height in heights { height -= lowest }
  heights
}

// How far the lowest sample of a day that has these heights was below its lowest peak.
fn dip_of(timeline: Timeline, day: Int, heights: Heights) -> F64 {
  start = day * hours.per_day - timeline.start
  var deepest = 0.0
  for hour, height in heights {
    deepest = max(deepest, F64(timeline.dips[start + hour]) - height)
  }

  deepest
}

// How high the disk usually is in this hour.
pub fn Shape.height_at(self, hour: LocalHour) -> F64 { @grown(@heights[hours.of_day(hour)], hour) }

// The same, or the day's peak if that may come in this hour.
pub fn Shape.reach_at(self, hour: LocalHour) -> F64 { @grown(@reaches[hours.of_day(hour)], hour) }

fn Shape.grown(self, height: F64, hour: LocalHour) -> F64 {
  if @swell_growth == 0.0 or height == 0.0 { return height }
  height + height / @swell() * @swell_growth * F64(hours.day(hour) - @middle_day)
}

// How far the disk rises on the day that has this hour.
pub fn Shape.swell_at(self, hour: LocalHour) -> F64 {
  @swell() + @swell_growth * F64(hours.day(hour) - @middle_day)
}

// How far the disk rises in a usual day.
pub fn Shape.swell(self) -> F64 { stats.highest(@reaches) }

// The same, with this much more at each hour of the day.
pub fn Shape.swell_with(self, more: fn(Int) -> F64) -> F64 {
  var reaches = @reaches
  for hour, edit reach in reaches { reach += more(hour) }
  stats.highest(reaches)
}

// The hours of the day in which the disk is usually no more than `slack` above its lowest.
pub fn Shape.low_hours(self, slack: F64) -> Set<Int> {
  lowest = stats.lowest(@heights)
  var found = Set<Int>()
  for hour, height in @heights {
    if height <= lowest + slack { found.add(hour) }
  }

  found
}

// Heights are measured between hourly peaks. On a disk that starts to fill as soon as it's cleaned,
// a single sample can be below the lowest of those, by up to two hours of filling.
pub fn Shape.early_rise(self) -> F64 {
  lowest = @heights.find_min_by(height => height) else panic("a day has hours")
  2.0 * (@heights[hours.of_day(lowest + 1)] - @heights[lowest])
}
