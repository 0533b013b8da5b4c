// Compares how far a disk rose in each hour with how far it was expected to.
import zone { Zone }
import ./cleanups
import ./history { Usage }
import ./hours { Hour, LocalHour, Span }
import ./jobs { Jobs }
import ./shape { median }
import ./timeline { Timeline }
import ./weekly { Cycle }

// It takes this many days to say what a disk usually does.
const min_days = 2

// An excess is only noise unless it's this many times the usual wobble of the hours' rises.
const noise_wobbles = 1.5

// An hour that's over, and has a sample, as the one before it does.
pub data Step {
  hour: Hour,
  local: LocalHour,
  // How far its peak is above the previous hour's, and its lowest sample below that.
  rise: F64,
  fall: F64,
  // Whether some of a cleanup came since the previous hour's peak.
  has_cleanup: Bool,
  // A thousandth of the usage.
  least: F64,
}

// A disk is expected to do as it did in the week before this hour, and to gain `extra` bytes an
// hour more. The forecast's own daily shape won't do, since it takes in a surge of some days.
pub data Baseline { before: LocalHour, daily_gain: F64, extra: F64 = 0.0 }

pub type Hourly {
  pub readonly steps: List<Step>,
  // Any smaller excess or fall is only noise. It's 0 on a disk that changes smoothly.
  pub readonly noise: F64,
  pub readonly jobs: read Jobs,
  // What the disk would have held without its jobs and its weekly cycle.
  timeline: read Timeline,
  cycle: read Cycle,
}

// `timeline` has had the `jobs` and the `cycle` taken out.
pub fn Hourly.new(
  usage: Usage,
  local_zone: Zone,
  timeline: Timeline,
  jobs: Jobs,
  cycle: Cycle,
) -> Hourly {
  from timeline, jobs, cycle

  // What else the disk gained can't be told in the hours in which a job came and went.
  steps = steps_of(usage, local_zone).filter(step => {
    index = step.local - timeline.start
    not jobs.ran_at(index) and not jobs.ran_at(index - 1)
  })

  Hourly { steps, noise: noise_wobbles * wobble(timeline), jobs, timeline, cycle }
}

// How much an hour's rise usually differs from the last, in ways that it didn't a day before. A
// steady surge adds nothing to that, and nor does a busy day.
fn wobble(timeline: Timeline) -> F64 {
  bends = List.filled_by(timeline.peaks.size, index => {
    some((try timeline.rise(index - 1, index)) - try timeline.rise(index - 2, index - 1))
  })

  var changes = List<F64>()
  for index in hours.per_day..bends.size {
    changes.push(
      ((bends[index] else continue) - (bends[index - hours.per_day] else continue)).abs()
    )
  }

  if changes.is_empty() { 0.0 } else { median(changes) }
}

fn steps_of(usage: Usage, local_zone: Zone) -> List<Step> {
  peaks = usage.peaks.map((hour, peak) => (hour, peak)).sorted()
  least_fall = F64(cleanups.least_fall(peaks))
  cleaned = Set.of(cleanups.find(usage, []).flat_map(cleanup => hours_of(cleanup.span)))
  var steps = List<Step>()
  for at in 1..peaks.size - 1 {
    ((earlier, before), (hour, peak)) = (peaks[at - 1], peaks[at])
    if hour != earlier + 1 { continue }

    // A fast surge can make up for a cleanup within the hour, so that only the lowest sample shows
    // it. That's so for two hours at most, and a dip that comes in every hour hides nothing.
    fall = F64(before - usage.lows[hour])
    usual_dip = steps.last_items(2).map(step => step.fall).min_by(dip => dip) else 0.0
    steps.push(Step {
      hour,
      local: hours.to_local(hour, local_zone),
      rise: F64(peak - before),
      fall,
      has_cleanup: cleaned.has(hour) or fall > least_fall + 2.0 * max(usual_dip, 0.0),
      least: F64(peak) / 1000.0,
    })
  }

  steps
}

fn hours_of(span: Span) -> List<Hour> {
  List.filled_by(span.to - span.from, passed => span.from + 1 + passed)
}

// Returns none if too few days come before this hour.
pub fn Hourly.baseline(self, before: LocalHour) -> Baseline? {
  // A day's lowest peak has the least of its swell in it.
  var gains = List<F64>(), end = before - @timeline.start
  while end >= min_days * hours.per_day and gains.size < shape.recent_days {
    (start, middle) = (end - 2 * hours.per_day, end - hours.per_day)
    if not @timeline.is_unusual(start, end - 1)
        and @timeline.lowest_in_day(start) is some(earlier)
        and @timeline.lowest_in_day(middle) is some(later) {
      gains.push(F64(later - earlier))
    }

    end = middle
  }

  if gains.is_empty() { none } else { Baseline { before, daily_gain: median(gains) } }
}

// How far the disk is expected to rise in this hour, going by the week `before` some other. It's
// below zero for a fall.
pub fn Hourly.usual_rise(self, hour: LocalHour, before: LocalHour) -> F64? {
  var rises = List<F64>(), index = before - 1 - hours.of_day(before - 1 - hour) - @timeline.start
  while index > 0 and rises.size < shape.recent_days {
    if @timeline.rise(index - 1, index) is some(rise) { rises.push(rise) }
    index -= hours.per_day
  }

  if rises.size < min_days { return none }
  median(rises) + @cycle.height_at(hour) - @cycle.height_at(hour - 1)
}

// How far the disk has often risen in this hour, as it does where a swell or a job starts early on
// some days and late on others. That's on a quarter of the days `before` it, and on three at least.
// What it gained in all of a day's hours alike doesn't count, since that may have been a surge.
pub fn Hourly.frequent_rise(self, hour: LocalHour, before: LocalHour) -> F64 {
  var rises = List<F64>()
  for index in hours.of_day(hour)..before - @timeline.start by hours.per_day {
    gain = @timeline.rise(index - hours.per_day, index) else continue
    rises.push((@timeline.rise(index - 1, index) else continue) - max(gain, 0.0) * hours.in_days(1))
  }

  rises.sorted_by(rise => -rise).get(max(rises.size / 4, weekly.min_repeats) - 1) else 0.0
}

// Returns none if a cleanup hid the rise. A surge that's under way gives its `recent` excesses.
pub fn Hourly.excess(self, step: Step, baseline: Baseline, recent: [F64] = []) -> F64? {
  expected = (try @usual_rise(step.local, baseline.before)) + baseline.extra
  least = step.least + @noise
  if step.has_cleanup and step.fall > 2.0 * max(-expected, 0.0) + least { return none }

  // A cleanup that's due may have hidden some of the pace, unless it's too small to explain how
  // little the disk rose. A disk that's steadily shrinking isn't being cleaned.
  due = min(baseline.daily_gain * hours.in_days(1), 0.0) - expected
  pace = if recent.is_empty() { 0.0 } else { median(recent) }
  has_slowed = recent.any(excess => excess > due) and step.rise + due < pace / 2.0
  if due > least and step.rise < max(pace, step.least) and not has_slowed { return none }

  step.rise - max(expected, 0.0)
}
