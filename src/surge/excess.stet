// Compares how far a disk rose in each hour with how far it was expected to.
import zone { Zone }
import ../cleanups
import ../habits { Habits }
import ../history { Usage }
import ../hours { Hour, LocalHour, Span }
import ../jobs { Jobs }
import ../noise { noise_floor }
import ../shape
import ../stats { median }
import ../timeline { Timeline }
import ../weekly { Cycle }
import ./job_allowance

// It takes this many days to say what a disk usually does.
const min_days = 2

// An excess is only noise unless it's this many times the usual wobble of the hours' rises.
const noise_wobbles = 1.5

// An hour that's over, and has a sample, as the one before it does.
pub data Step {
  hour: Hour,
  local: LocalHour,
  // How far its peak is above the previous hour's, and its lowest sample below that.
  rise: F64,
  fall: F64,
  // How far the next hour's lowest sample is above its own. If that hour has none, it's the rise.
  low_change: F64,
  // Whether some of a cleanup came since the previous hour's peak.
  has_cleanup: Bool,
  // A thousandth of the usage.
  least: F64,
}

// What a disk did on the last seven whole days before some time. The forecast's own daily shape
// won't do for this, since it takes in a surge that has lasted some days.
pub data Baseline {
  // How far it rose in each hour of the day, beyond that hour's share of the `daily_gain`.
  rises: List<F64>,
  daily_gain: F64,
}

pub type Hourly {
  pub readonly steps: List<Step>,
  // Any smaller excess or fall is only noise. It's 0 on a disk that changes smoothly.
  pub readonly noise: F64,
  pub readonly usage: read Usage,
  full_hours: read Set<Hour>,
  pub readonly local_zone: read Zone,
  pub readonly jobs: read Jobs,
  // What the disk would have held without its jobs and its weekly cycle.
  timeline: read Timeline,
  cycle: read Cycle,
  // What an ordinary day gains, if the timeline can't show that for all the surges that it has.
  known_gain: F64?,
}

// `timeline` has had the `habits` taken out.
pub fn Hourly.new(
  usage: Usage,
  full_hours: Set<Hour>,
  local_zone: Zone,
  timeline: Timeline,
  habits: Habits,
  known_gain: F64? = none,
) -> Hourly {
  Hourly {
    steps: steps_of(usage, local_zone),
    noise: noise_wobbles * wobble(timeline),
    usage,
    full_hours,
    local_zone,
    jobs: habits.jobs,
    timeline,
    cycle: habits.cycle,
    known_gain,
  }
}

// How much an hour's rise usually differs from the last, in ways that it didn't a day before. A
// steady surge adds nothing to that, and nor does a busy day.
fn wobble(timeline: Timeline) -> F64 {
  bends = List.filled_by(timeline.peaks.size, index => {
    some((try timeline.rise(index - 1, index)) - try timeline.rise(index - 2, index - 1))
  })

  var changes = List<F64>()
  for index in hours.per_day..bends.size {
    changes.push(
      ((bends[index] else continue) - (bends[index - hours.per_day] else continue)).abs()
    )
  }

  if changes.is_empty() { 0.0 } else { median(changes) }
}

fn steps_of(usage: Usage, local_zone: Zone) -> List<Step> {
  peaks = usage.peaks.map((hour, peak) => (hour, peak)).sorted()
  least_fall = F64(cleanups.least_fall(peaks))
  cleaned = Set.of(cleanups.find(usage, []).flat_map(cleanup => hours_of(cleanup.span)))
  var steps = List<Step>()
  for at in 1..peaks.size - 1 {
    ((earlier, before), (hour, peak)) = (peaks[at - 1], peaks[at])
    if hour != earlier + 1 { continue }

    // A fast surge can make up for a cleanup within the hour, so that only the lowest sample shows
    // it. That's so for two hours at most, and a dip that comes in every hour hides nothing.
    fall = F64(before - usage.lows[hour])
    usual_dip = steps.last_items(2).map(step => step.fall).min_by(dip => dip) else 0.0
    steps.push(Step {
      hour,
      local: hours.to_local(hour, local_zone),
      rise: F64(peak - before),
      fall,
      low_change: F64(
        usage.lows.get(hour + 1).map(low => low - usage.lows[hour]) else (peak - before)
      ),
      has_cleanup: cleaned.has(hour) or fall > least_fall + 2.0 * max(usual_dip, 0.0),
      least: noise_floor(peak),
    })
  }

  steps
}

fn hours_of(span: Span) -> List<Hour> {
  List.filled_by(span.to - span.from, passed => span.from + 1 + passed)
}

// Returns none if too few whole days come before this hour.
pub fn Hourly.baseline(self, before: LocalHour) -> Baseline? {
  var seen = List.filled(hours.per_day, List<F64>()), gains = List<F64>()
  for day in reverse 0..(before - @timeline.start).floor_div(hours.per_day) {
    start = day * hours.per_day
    if not @timeline.is_whole(start, start + hours.per_day) { continue }
    gain = gain_of_day(@timeline, start)
    for hour, edit rises in seen {
      rise = @timeline.rise(start + hour - 1, start + hour) else continue
      rises.push(rise - gain * hours.in_days(1))
    }

    gains.push(gain)
    if gains.size == shape.recent_days { break }
  }

  if gains.size < min_days { return none }
  rises = seen.map(days => if days.is_empty() { 0.0 } else { median(days) })

  // The less a day gained, the higher it is in `seen`. So of two middle days, this is the same one.
  Baseline { rises, daily_gain: @known_gain else stats.lower_median(gains) }
}

// It's read from the days' lowest peaks if it can be, since an uneven swell doesn't move those.
fn gain_of_day(timeline: Timeline, start: Int) -> F64 {
  day_before = start - hours.per_day
  if day_before >= 0
      and timeline.is_whole(day_before, start)
      and timeline.lowest_in_day(day_before) is some(earlier)
      and timeline.lowest_in_day(start) is some(later) {
    return F64(later - earlier)
  }

  timeline.rise(start, start + hours.per_day) else 0.0
}

// How far the disk is expected to rise in this hour. It's below zero for a fall.
pub fn Hourly.expected(self, hour: LocalHour, usual: Baseline) -> F64 {
  usual.rises[hours.of_day(hour)] + usual.daily_gain * hours.in_days(1) + @weekly_rise(hour)
}

// How much further than expected the disk rose between the peaks of two hours that have samples.
pub fn Hourly.gain_between(self, from: Hour, to: Hour, usual: Baseline) -> F64 {
  passed = hours_of(Span { from, to }).map(hour => hours.to_local(hour, @local_zone))
  F64(@usage.peaks[to] - @usage.peaks[from]) - passed.sum(hour => @expected(hour, usual))
}

fn Hourly.weekly_rise(self, hour: LocalHour) -> F64 {
  @cycle.height_at(hour) - @cycle.height_at(hour - 1)
}

// How far the disk rose in every hour of the day `before` some time, but for its cleanups, and in
// this `hour` of some earlier week. If its weeks fill at different paces, the cycle may expect less
// than that by chance. A runaway that has come again had stopped in between.
pub fn Hourly.kept_rise(self, hour: LocalHour, before: LocalHour) -> F64 {
  kept = @steps
      .filter(step => before - hours.per_day <= step.local < before and not step.has_cleanup)
      .min_by(step => step.rise)?.rise
    else return 0.0
  index = hour - @timeline.start
  var highest = 0.0
  for earlier in hours.of_week(index)..index by hours.per_week {
    highest =
      max(highest, (@timeline.rise(earlier - 1, earlier) else continue) + @weekly_rise(hour))
  }

  min(highest, kept)
}

// How far the disk has often risen in this hour, as it does where a swell or a job starts early on
// some days and late on others. That's on a quarter of the days `before` it, and on three at least.
// What it gained in all of a day's hours alike doesn't count, since that may have been a surge.
pub fn Hourly.frequent_rise(self, hour: LocalHour, before: LocalHour) -> F64 {
  var rises = List<F64>()
  for index in hours.of_day(hour)..before - @timeline.start by hours.per_day {
    gain = @timeline.rise(index - hours.per_day, index) else continue
    rises.push((@timeline.rise(index - 1, index) else continue) - max(gain, 0.0) * hours.in_days(1))
  }

  rank = max(rises.size / 4, weekly.min_repeats)
  (rises.sorted_by(rise => -rise).get(rank - 1) else return 0.0) + @weekly_rise(hour)
}

// Where this step is in the timeline that the jobs were found in.
pub fn Hourly.index_of(self, step: Step) -> Int { step.local - @timeline.start }

// Whether the disk was full in this hour, and so couldn't show whether the filling had stopped.
pub fn Hourly.was_full(self, hour: Hour) -> Bool { @full_hours.has(hour) }

// Whether either of the peaks that this rise is between stopped at the capacity.
pub fn Hourly.is_clipped(self, step: Step) -> Bool {
  @was_full(step.hour) or @was_full(step.hour - 1)
}

// Returns none if a job, a cleanup or a full disk hid the rise. A surge that's under way gives its
// `recent` excesses.
pub fn Hourly.excess(self, step: Step, usual: Baseline, recent: [F64] = []) -> F64? {
  if job_allowance.hides_rise(self, step) { return none }

  expected = @expected(step.local, usual)
  least = step.least + @noise

  // What the disk had room for may still be enough to begin a surge.
  is_fast = step.rise > 2.0 * max(expected, 0.0) + least
  if @is_clipped(step) and not (is_fast and recent.is_empty()) { return none }
  if step.has_cleanup and step.fall > 2.0 * max(-expected, 0.0) + least { return none }

  // A cleanup that's due may have hidden some of the pace, unless it's too small to explain how
  // little the disk rose. A disk that's steadily shrinking isn't being cleaned.
  due = min(usual.daily_gain * hours.in_days(1), 0.0) - expected
  pace = if recent.is_empty() { 0.0 } else { median(recent) }
  has_slowed = recent.any(excess => excess > due) and step.rise + due < pace / 2.0
  if due > least and step.rise < max(pace, step.least) and not has_slowed { return none }

  step.rise - max(expected, 0.0)
}

// The excess of the latest hour, which isn't over. If that's hidden, it's what the `pace` gives.
pub fn Hourly.excess_so_far(self, usual: Baseline, pace: F64) -> F64 {
  hour = hours.containing(@usage.latest_at)
  share = (@usage.latest_at - hours.start(hour)).float_seconds() / 3600.0
  before = @usage.peaks.get(hour - 1) else return pace * share
  rise = F64(@usage.peaks[hour] - before)
  if rise < 0.0 { return pace * share }
  expected = @expected(hours.to_local(hour, @local_zone), usual)
  rise - if expected > 0.0 { expected * share } else { expected }
}
