// Projects a disk's usage from its growth, its weekly cycle, its daily shape, its jobs, its
// present level and any surge.
import zone { Zone }
import ./excess { Hourly }
import ./growth
import ./habits { Habits }
import ./history { Usage }
import ./hours { Hour, LocalHour, Span }
import ./jobs
import ./jumps { Change }
import ./pattern { Pattern }
import ./pile_pace
import ./plans { Plan }
import ./purges
import ./refills
import ./shape
import ./stats { median }
import ./surges { Surge }
import ./timeline { Timeline }
import ./weekly

// The screen draws a week of this. The rest is for ranking the disks that get through that week.
pub const horizon_days = 90

// The level is read from this many of the latest hours, so that one late cleanup doesn't raise it.
const level_hours = 3

// A weekly purge may come this many hours early.
const early_purge_hours = 12

pub type Forecast {
  pub readonly growth: Change,
  pub readonly pattern: Pattern,
  pub readonly surge: Surge?,
  // The hour of the latest sample, and what the disk would hold then if it had just been cleaned.
  origin: Hour,
  floor: F64,
  // The highest usage that's expected in each hour of the horizon, beginning with `start`.
  pub readonly start: Hour,
  pub readonly peaks: List<Int>,
  // What has to fit in each of those hours: its peak, or a little more if the disk keeps reaching
  // that. Samples stop at the capacity, so the peaks of a disk that keeps filling up are too low.
  pub readonly needs: List<Int>,
  // The same two, if the surge were to add nothing more.
  calm_peaks: List<Int>,
  calm_needs: List<Int>,
}

// There's no forecast unless the days that its shape came from, which are four or more, were each
// watched from one local midnight to the next.
pub spec fn has_enough_history(projection: Forecast?, usage: Usage, local_zone: Zone) -> Bool {
  opaque

  known = projection else return true
  every day in known.pattern.shape.days {
    every hour in day * 24..day * 24 + 24 { timeline.is_watched(usage, local_zone, hour) }
  }
}

// Whether each hour needs at least what it would without the surge.
pub spec fn covers_calm(projection: Forecast?) -> Bool {
  opaque

  known = projection else return true
  known.calm_needs.size == known.needs.size
    and every ahead, need in known.calm_needs { need <= known.needs[ahead] }
}

// Returns none if there's too little history. Nothing is learned from an `unusual` cleanup or a
// `marked` surge, but the space that they freed or took counts. In its `full_hours`, the disk may
// have wanted more than it held.
pub fn fit(
  usage: Usage,
  local_zone: Zone,
  now: Hour,
  unusual: [Span] = [],
  marked: [Plan] = [],
  full_hours: Set<Hour> = Set(),
) -> Forecast? {
  claim has_enough_history(result, usage, local_zone)

  // Every peak that's projected has to fit.
  claim if result is some(known) {
    known.needs.size == known.peaks.size
      and every ahead, peak in known.peaks { peak <= known.needs[ahead] }
  }

  // A surge puts no need off, and each peak has its pace in it, for as long as that's projected.
  claim covers_calm(result)
  claim if result is some(known) {
    every ahead, peak in known.peaks {
      surges.is_raised(
        peak,
        known.calm_peaks[ahead],
        known.surge,
        known.start + ahead,
        usage.latest_at,
      )
    }
  }

  // No more than that has to, unless the disk is likely to reach it again in the coming week.
  spec followed = plans.follow(usage, local_zone, unusual, marked, full_hours)
  spec laid_out = Timeline.new(usage, local_zone, unusual).leaving_out(followed.spans, local_zone)
  spec filled = laid_out.only(full_hours, local_zone)
  claim if result is some(known) {
    every ahead, need in known.needs {
      spec hour = hours.to_local(known.start + ahead, local_zone)
      spec calm = known.calm_peaks[ahead]
      need == known.peaks[ahead]
        or (ahead < 168
          and refills.is_likely_again(need, calm, hour, known.pattern, laid_out, filled))
    }
  }

  // With the jobs and the weekly cycle taken out, no one jump moves the growth that's shown. On a
  // disk with a weekly purge, it goes no further than it must to agree with what the purges leave.
  // If planned surges leave too few days, it's what the disk gained before them.
  spec jobless = jobs.find(laid_out, usage.latest).remove_from(laid_out)
  claim if result is some(known) {
    any fitted: Change {
      growth.resists_jumps(fitted, weekly.learn(jobless).remove_from(jobless))
        and known.growth
          == if followed.growth is some(before) {
            before
          } else if purges.latest(laid_out) is some(purge) {
            max(purge.least_gain.ceil_div(7), min(fitted, purge.most_gain.ceil_div(7)))
          } else {
            fitted
          }
    }
  }

  planned = plans.follow(usage, local_zone, unusual, marked, full_hours)
  recorded = Timeline.new(usage, local_zone, unusual).leaving_out(planned.spans, local_zone)
  var habits = Habits.learn(recorded, usage.latest)
  rest = habits.jobs.remove_from(recorded)
  fitted = try growth.fit(rest, habits.cycle)

  // This is the growth that the claim about jumps speaks of.
  prove growth.resists_jumps(fitted, weekly.learn(jobless).remove_from(jobless))

  // What the purges take isn't growth. It piles up in between, and so is part of the weekly cycle.
  latest_purge = purges.latest(recorded)
  if latest_purge is some(purge) {
    habits.cycle.pile_up(try pile_pace.find(rest, habits.cycle, purge, fitted), purge.hour)
  }

  daily_growth = planned.growth else (latest_purge?.bound(fitted) else fitted)

  timeline = habits.remove_from(recorded)
  piles_up = latest_purge is not none or planned.growth is not none
  var daily_shape = try shape.learn(timeline, daily_growth, piles_up)

  // A collector's clock may be a little ahead of ours.
  origin = hours.containing(usage.latest_at)

  known_gain = planned.growth.map(before => F64(before))
  hourly = Hourly.new(usage, full_hours, local_zone, timeline, habits, known_gain)
  surge = planned.surge else surges.find(hourly, daily_growth, after: planned.end)

  // A surge of some days gets into the shape, where it would count a second time. So that's learned
  // from the days before it, or if those are too few, with each day's own gain taken out.
  if surge is some(found) {
    before = timeline.leaving_out([found.span(origin)], local_zone)
    daily_shape = shape.learn(before, found.usual_gain, piles_up)
      else try shape.learn(timeline, daily_growth, piles_up: true)
  }

  var forecast = Forecast {
    growth: daily_growth,
    pattern: Pattern.new(daily_shape, habits),
    surge,
    origin,
    floor: 0.0,
    start: max(now, origin),
    peaks: [],
    needs: [],
    calm_peaks: [],
    calm_needs: [],
  }

  level = if surge is some(found) { found.backdated(timeline) } else { timeline }
  forecast.floor = forecast.present_floor(level, usage.latest)
  forecast.allow_for_early_purge(level)
  forecast.calm_peaks = List.filled_by(horizon_days * hours.per_day, ahead => {
    forecast.expected_at(forecast.start + ahead, local_zone)
  })

  if forecast.start == origin { forecast.drop_past_peak(usage) }
  forecast.add_surge(usage.latest_at)
  full = recorded.only(full_hours, local_zone)
  forecast.calm_needs =
    refills.needs(forecast.calm_peaks, forecast.start, local_zone, forecast.pattern, recorded, full)
  forecast.needs = List.filled_by(forecast.peaks.size, ahead => {
    max(forecast.peaks[ahead], forecast.calm_needs[ahead])
  })

  forecast
}

// What it would be if the surge added nothing more. What that has added so far still counts.
pub fn Forecast.without_surge(self) -> Forecast {
  Forecast { ..self, surge: none, peaks: @calm_peaks, needs: @calm_needs }
}

// The floor comes from the latest day and not from the trend's line, which is how a jump that
// wasn't growth still takes up its space. Usage above the usual shape may be a jump or a busy day,
// and it's taken to stay until a cleanup shows otherwise. A quiet day lowers nothing.
fn Forecast.present_floor(self, timeline: Timeline, latest: Int) -> F64 {
  now: LocalHour = timeline.start + timeline.peaks.size - 1
  var lowest_peak = F64.infinity(), lowest_height = F64.infinity(), floors = List<F64>()
  for age, known in timeline.peaks.last_items(hours.per_day).reversed() {
    peak = F64(known else continue) + F64(@growth) * hours.in_days(age)
    height = @pattern.shape.height_at(now - age)
    (lowest_peak, lowest_height) = (min(lowest_peak, peak), min(lowest_height, height))
    if age < level_hours { floors.push(peak - height) }
  }

  // If the samples missed the quiet hours, the lowest of them still has some swell in it.
  last_low = lowest_peak - lowest_height
  just_now =
    F64(latest) - max(@pattern.height_without_jobs(now), @pattern.height_without_jobs(now - 1))
  var lately = median(floors)

  // What those hours held is no longer there, if the disk has since fallen by more than it usually
  // dips, and by a hundredth.
  left = F64(latest)
    - @pattern.height_without_jobs(now)
    + max(usual_dip(timeline), 2.0 * @pattern.shape.dip)
  if left < lately - F64(latest) / 100.0 { lately = left }
  lately = max(lately, just_now)

  // What a job may be holding now isn't a jump, unless it was there before the job could begin.
  (running, length) = @pattern.jobs.may_be_running(now)
  if @floor_between(timeline, length, length + level_hours) is some(before) {
    lately = min(lately, max(lately - running, before))
  }

  floor = max(last_low, lately)

  // The floor can't be above what the disk holds, so a purge counts at once, but a usual dip
  // doesn't. This sample may be nearer the bottom of that dip than the earlier ones were.
  dip = max(deepest_dip(timeline) + @pattern.shape.early_rise(), 2.0 * @pattern.shape.dip)
  min(floor, F64(latest) - @pattern.cycle.height_at(now) + dip)
}

// A fall of about the weekly purge's size, when that's nearly due, is the purge itself. It leaves
// the floor where it was, or else its space would be freed twice.
fn Forecast.allow_for_early_purge(edit self, timeline: Timeline) {
  now: LocalHour = timeline.start + timeline.peaks.size - 1
  before = @floor_between(timeline, early_purge_hours + level_hours, hours.per_day) else return
  due = @pattern.cycle.purged_between(now - level_hours, now + early_purge_hours)
  if (before - @floor - due).abs() < due / 4.0 { @floor = before }
}

// What the floor would be now, going by the hours from `newest` up to `oldest` hours ago.
fn Forecast.floor_between(self, timeline: Timeline, newest: Int, oldest: Int) -> F64? {
  now: LocalHour = timeline.start + timeline.peaks.size - 1
  var floors = List<F64>()
  for age in newest..oldest {
    peak = timeline.peaks[timeline.peaks.size - 1 - age] else continue
    floors.push(F64(peak) + F64(@growth) * hours.in_days(age) - @pattern.shape.height_at(now - age))
  }

  if floors.is_empty() { none } else { median(floors) }
}

// Returns how far below the hour's peak the disk has been, at this hour of earlier weeks. A sample
// that's as low as that, as just after the weekly purge, says nothing new about the floor.
fn deepest_dip(timeline: Timeline) -> F64 {
  stats.highest_or_zero(earlier_dips(timeline, hours.per_week))
}

// The same, for most days or for every week.
fn usual_dip(timeline: Timeline) -> F64 {
  weekly_dip = earlier_dips(timeline, hours.per_week).min_by(dip => dip) else 0.0
  max(median(earlier_dips(timeline, hours.per_day)), weekly_dip)
}

// The dips of the hours that were some `period`s before the latest.
fn earlier_dips(timeline: Timeline, period: Int) -> List<F64> {
  latest = timeline.dips.size - 1
  List.filled_by(latest / period, back => F64(timeline.dips[latest - (back + 1) * period]))
}

// The steady part of the usage, without the daily and weekly cycles.
pub fn Forecast.floor_at(self, hour: Hour) -> F64 {
  @floor + F64(@growth) * hours.in_days(hour - @origin)
}

// A disk that's shrinking stops at empty, and no disk can hold the largest Int.
fn Forecast.expected_at(self, hour: Hour, local_zone: Zone) -> Int {
  height = @pattern.height_at(hours.to_local(hour, local_zone))
  (max(@floor_at(hour), 0.0) + height).round().to_int_clamped(0, Int.max_value())
}

// If the cleanup has come partway through this hour, the hour's peak is no longer ahead.
fn Forecast.drop_past_peak(edit self, usage: Usage) {
  expected_fall = @calm_peaks[0] - @calm_peaks[1]
  fall = usage.peaks[@origin] - usage.latest
  if expected_fall > 0 and fall > expected_fall / 2 {
    @calm_peaks[0] = max(usage.latest, @calm_peaks[1])
  }
}

fn Forecast.add_surge(edit self, latest_at: Moment) {
  claim @peaks.size == @calm_peaks.size and every ahead, peak in @peaks {
    surges.is_raised(peak, @calm_peaks[ahead], @surge, @start + ahead, latest_at)
  }

  @peaks = List.filled_by(@calm_peaks.size, ahead => {
    peak = @calm_peaks[ahead]
    if @surge is some(surge) { surge.raise(peak, @start + ahead, latest_at) } else { peak }
  })
}
