// Puts a disk's forecast together from its trend, its pattern and any surge. AGENTS.md has a map of
// the modules that find those.
import zone { Zone }
import ./growth
import ./habits { Habits }
import ./history { Usage }
import ./hours { Hour, Span }
import ./jobs
import ./jumps { Change }
import ./level
import ./pattern { Pattern }
import ./pile_pace
import ./purges
import ./refills
import ./shape
import ./surge/excess { Hourly }
import ./surge/plans { Plan }
import ./surge/surges { Surge }
import ./timeline { Timeline }
import ./weekly

// The screen draws a week of this. The rest is for ranking the disks that get through that week.
pub const horizon_days = 90

// The steady part of the usage, without the daily and weekly cycles.
pub type Trend {
  pub readonly growth: Change,
  // The hour of the latest sample, and what the disk would hold then if it had just been cleaned.
  origin: Hour,
  floor: F64,
}

pub fn Trend.floor_at(self, hour: Hour) -> F64 {
  @floor + F64(@growth) * hours.in_days(hour - @origin)
}

pub type Forecast {
  pub readonly trend: Trend,
  pub readonly pattern: Pattern,
  pub readonly surge: Surge?,
  // The highest usage that's expected in each hour of the horizon, beginning with `start`.
  pub readonly start: Hour,
  pub readonly peaks: List<Int>,
  // What has to fit in each of those hours: its peak, or a little more if the disk keeps reaching
  // that. Samples stop at the capacity, so the peaks of a disk that keeps filling up are too low.
  pub readonly needs: List<Int>,
  // The same two, if the surge were to add nothing more.
  calm_peaks: List<Int>,
  calm_needs: List<Int>,
}

// There's no forecast unless the days that its shape came from, which are four or more, were each
// watched from one local midnight to the next.
pub spec fn has_enough_history(projection: Forecast?, usage: Usage, local_zone: Zone) -> Bool {
  opaque

  known = projection else return true
  every day in known.pattern.shape.days {
    every hour in day * 24..day * 24 + 24 { timeline.is_watched(usage, local_zone, hour) }
  }
}

// Whether each hour needs at least what it would without the surge.
pub spec fn covers_calm(projection: Forecast?) -> Bool {
  opaque

  known = projection else return true
  known.calm_needs.size == known.needs.size
    and every ahead, need in known.calm_needs { need <= known.needs[ahead] }
}

// Returns none if there's too little history. Nothing is learned from an `unusual` cleanup or a
// `marked` surge, but the space that they freed or took counts. In its `full_hours`, the disk may
// have wanted more than it held.
pub fn fit(
  usage: Usage,
  local_zone: Zone,
  now: Hour,
  unusual: [Span] = [],
  marked: [Plan] = [],
  full_hours: Set<Hour> = Set(),
) -> Forecast? {
  claim has_enough_history(result, usage, local_zone)

  // Every peak that's projected has to fit.
  claim if result is some(known) {
    known.needs.size == known.peaks.size
      and every ahead, peak in known.peaks { peak <= known.needs[ahead] }
  }

  // A surge puts no need off, and each peak has its pace in it, for as long as that's projected.
  claim covers_calm(result)
  claim if result is some(known) {
    every ahead, peak in known.peaks {
      surges.is_raised(
        peak,
        known.calm_peaks[ahead],
        known.surge,
        known.start + ahead,
        usage.latest_at,
      )
    }
  }

  // No more than that has to, unless the disk is likely to reach it again in the coming week.
  spec followed = plans.follow(usage, local_zone, unusual, marked, full_hours)
  spec laid_out = Timeline.new(usage, local_zone, unusual).leaving_out(followed.spans, local_zone)
  spec filled = laid_out.only(full_hours, local_zone)
  claim if result is some(known) {
    every ahead, need in known.needs {
      spec hour = hours.to_local(known.start + ahead, local_zone)
      spec calm = known.calm_peaks[ahead]
      need == known.peaks[ahead]
        or (ahead < 168
          and refills.is_likely_again(need, calm, hour, known.pattern, laid_out, filled))
    }
  }

  // With the jobs and the weekly cycle taken out, no one jump moves the growth that's shown. On a
  // disk with a weekly purge, it goes no further than it must to agree with what the purges leave.
  // If planned surges leave too few days, it's what the disk gained before them.
  spec jobless = jobs.find(laid_out, usage.latest).remove_from(laid_out)
  claim if result is some(known) {
    any fitted: Change {
      growth.resists_jumps(fitted, weekly.learn(jobless).remove_from(jobless))
        and known.trend.growth
          == if followed.growth is some(before) {
            before
          } else if purges.latest(laid_out) is some(purge) {
            max(purge.least_gain.ceil_div(7), min(fitted, purge.most_gain.ceil_div(7)))
          } else {
            fitted
          }
    }
  }

  // Nothing is learned from a planned surge, so those are found before anything else.
  planned = plans.follow(usage, local_zone, unusual, marked, full_hours)
  recorded = Timeline.new(usage, local_zone, unusual).leaving_out(planned.spans, local_zone)

  // The habits come next, since days can't be compared until those are taken out.
  var habits = Habits.learn(recorded, usage.latest)
  without_jobs = habits.jobs.remove_from(recorded)
  fitted = try growth.fit(without_jobs, habits.cycle)

  // This is the growth that the claim about jumps speaks of.
  prove growth.resists_jumps(fitted, weekly.learn(jobless).remove_from(jobless))

  // What the purges take isn't growth. It piles up in between, and so is part of the weekly cycle.
  latest_purge = purges.latest(recorded)
  if latest_purge is some(purge) {
    habits.cycle.pile_up(try pile_pace.find(without_jobs, habits.cycle, purge, fitted), purge.hour)
  }

  daily_growth = planned.growth else (latest_purge?.bound(fitted) else fitted)

  // With the growth and the habits settled, what's left is the daily shape and any surge.
  steady = habits.remove_from(recorded)
  piles_up = latest_purge is not none or planned.growth is not none
  var daily_shape = try shape.learn(steady, daily_growth, piles_up)
  known_gain = planned.growth.map(before => F64(before))
  hourly = Hourly.new(usage, full_hours, local_zone, steady, habits, known_gain)
  surge = planned.surge else surges.find(hourly, daily_growth, after: planned.end)

  // A surge of some days gets into the shape, where it would count a second time. So that's learned
  // from the days before it, or if those are too few, with each day's own gain taken out.
  origin = hours.containing(usage.latest_at)
  if surge is some(found) {
    before = steady.leaving_out([found.span(origin)], local_zone)
    daily_shape = shape.learn(before, found.usual_gain, piles_up)
      else try shape.learn(steady, daily_growth, piles_up: true)
  }

  // This is why there's enough history.
  prove every day in daily_shape.days { shape.is_known(steady, day) }
  proof known_days_were_watched(daily_shape.days, steady, usage, local_zone)

  // The floor is what all of that leaves unexplained, so it's the last thing to be learned.
  usual = Pattern.new(daily_shape, habits)
  levels = if surge is some(found) { found.backdated(steady) } else { steady }
  floor = level.present_floor(levels, usual, daily_growth, usage.latest)
  trend = Trend { growth: daily_growth, origin, floor }

  // A collector's clock may be a little ahead of ours.
  start = max(now, origin)

  // Whether the disk keeps filling up is judged without the surge, which can then only add to it.
  calm_peaks = project(trend, usual, start, usage, local_zone)
  full = recorded.only(full_hours, local_zone)
  calm_needs = refills.needs(calm_peaks, start, local_zone, usual, recorded, full)
  peaks = add_surge(calm_peaks, start, surge, usage.latest_at)
  needs = List.filled_by(peaks.size, ahead => max(peaks[ahead], calm_needs[ahead]))
  Forecast { trend, pattern: usual, surge, start, peaks, needs, calm_peaks, calm_needs }
}

proof fn known_days_were_watched(days: [Int], laid_out: Timeline, usage: Usage, local_zone: Zone) {
  require hours.of_day(laid_out.start) == 0
  require every day in days { shape.is_known(laid_out, day) }
  require every index, peak in laid_out.peaks {
    peak is none or timeline.is_watched(usage, local_zone, laid_out.start + index)
  }

  claim every day in days {
    every hour in day * 24..day * 24 + 24 { timeline.is_watched(usage, local_zone, hour) }
  }
}

// What it would be if the surge added nothing more. What that has added so far still counts.
pub fn Forecast.without_surge(self) -> Forecast {
  Forecast { ..self, surge: none, peaks: @calm_peaks, needs: @calm_needs }
}

// Returns the peak of each hour of the horizon, from `start`.
fn project(trend: Trend, usual: Pattern, start: Hour, usage: Usage, local_zone: Zone) -> List<Int> {
  // A disk that's shrinking stops at empty, and no disk can hold the largest Int.
  var peaks = List.filled_by(horizon_days * hours.per_day, ahead => {
    height = usual.height_at(hours.to_local(start + ahead, local_zone))
    (max(trend.floor_at(start + ahead), 0.0) + height).round().to_int_clamped(0, Int.max_value())
  })

  // If the cleanup has come partway through this hour, the hour's peak is no longer ahead.
  if start == trend.origin {
    (expected_fall, fall) = (peaks[0] - peaks[1], usage.peaks[start] - usage.latest)
    if expected_fall > 0 and fall > expected_fall / 2 { peaks[0] = max(usage.latest, peaks[1]) }
  }

  peaks
}

fn add_surge(calm_peaks: [Int], start: Hour, surge: Surge?, latest_at: Moment) -> List<Int> {
  claim result.size == calm_peaks.size and every ahead, peak in result {
    surges.is_raised(peak, calm_peaks[ahead], surge, start + ahead, latest_at)
  }

  List.filled_by(calm_peaks.size, ahead => {
    peak = calm_peaks[ahead]
    if surge is some(found) { found.raise(peak, start + ahead, latest_at) } else { peak }
  })
}
