// Projects a disk's usage from its growth, its weekly cycle, its daily shape, its jobs, its
// present level and any surge.
import zone { Zone }
import ./excess { Hourly }
import ./growth
import ./habits { Habits }
import ./history { Usage }
import ./hours { Hour, LocalHour, Span }
import ./jobs { Shift }
import ./jumps { Change }
import ./pattern { Pattern }
import ./pile_pace
import ./plans { Plan }
import ./purges
import ./shape
import ./stats { median }
import ./surges { Surge }
import ./timeline { Timeline }
import ./weekly

// The screen draws a week of this. The rest is for ranking the disks that get through that week.
pub const horizon_days = 90

// The level is read from this many of the latest hours, so that one late cleanup doesn't raise it.
const level_hours = 3

// A weekly purge may come this many hours early.
const early_purge_hours = 12

// A disk that fills up this many hours earlier or later has done so on the same night.
const night_shift = 11

// How many hours either side of a time are looked at, and how long ago that time has to be.
type Reach = Int where 0 <= it <= night_shift
type Wait = Int where -night_shift <= it <= night_shift

pub type Forecast {
  pub readonly growth: Change,
  pub readonly pattern: Pattern,
  pub readonly surge: Surge?,
  // The hour of the latest sample, and what the disk would hold then if it had just been cleaned.
  origin: Hour,
  floor: F64,
  // The highest usage that's expected in each hour of the horizon, beginning with `start`.
  pub readonly start: Hour,
  pub readonly peaks: List<Int>,
  // What has to fit in each of those hours: its peak, or a little more if the disk keeps reaching
  // that. Samples stop at the capacity, so the peaks of a disk that keeps filling up are too low.
  pub readonly needs: List<Int>,
  // The same two, if the surge were to add nothing more.
  calm_peaks: List<Int>,
  calm_needs: List<Int>,
}

// There's no forecast unless the days that its shape came from, which are four or more, were each
// watched from one local midnight to the next.
pub spec fn has_enough_history(projection: Forecast?, usage: Usage, local_zone: Zone) -> Bool {
  opaque

  known = projection else return true
  every day in known.pattern.shape.days {
    every hour in day * 24..day * 24 + 24 { timeline.is_watched(usage, local_zone, hour) }
  }
}

// Whether each hour needs at least what it would without the surge.
pub spec fn covers_calm(projection: Forecast?) -> Bool {
  opaque

  known = projection else return true
  known.calm_needs.size == known.needs.size
    and every ahead, need in known.calm_needs { need <= known.needs[ahead] }
}

// Whether this `amount` is one that the disk has kept reaching at this `hour` of the day or week,
// and is less than a quarter of that day's or week's swell above the `peak` that's projected. A
// weekly peak may have been up to six hours away. In the hours when it was `filled`, the same night
// will do.
spec fn Forecast.is_likely_again(
  self,
  amount: Int,
  peak: Int,
  hour: Int,
  recorded: Timeline,
  filled: Timeline,
) -> Bool {
  opaque

  spec (lack, shift) = (F64(amount - peak), @pattern.jobs.shift_at(hour))
  (has_kept_reaching(recorded, hour, 24, 0, 0, amount) and lack < @pattern.daily_swell / 4.0)
    or (has_kept_reaching(recorded, hour, 168, shift, shift, amount)
      and lack < @pattern.weekly_swell / 4.0)
    or (has_kept_filling(filled, hour, 24, amount) and lack < @night_swell(hour, 24) / 4.0)
    or (has_kept_filling(filled, hour, 168, amount) and lack < @night_swell(hour, 168) / 4.0)
}

// The last of those nights may be going on, or be the one before that.
spec fn has_kept_filling(filled: Timeline, hour: Int, period: Int, amount: Int) -> Bool {
  opaque

  any wait in -11..=11 { has_kept_reaching(filled, hour, period, 11, wait, amount) }
}

// Whether the disk held this `amount` or more within `shift` hours of each of the last three times
// that were some `period`s before `hour`, and that are over by `wait` hours.
spec fn has_kept_reaching(
  recorded: Timeline,
  hour: Int,
  period: Int,
  shift: Int,
  wait: Int,
  amount: Int,
) -> Bool {
  opaque

  period > 0 and any latest: Int {
    recorded.peaks.size - 1 - period <= latest + wait < recorded.peaks.size - 1
      and (recorded.start + latest - hour).floor_mod(period) == 0
      and has_reached(recorded, latest, shift, amount)
      and has_reached(recorded, latest - period, shift, amount)
      and has_reached(recorded, latest - 2 * period, shift, amount)
  }
}

spec fn has_reached(recorded: Timeline, around: Int, shift: Int, amount: Int) -> Bool {
  any index in around - shift..=around + shift {
    0 <= index < recorded.peaks.size and recorded.peaks[index] is some(peak) and amount <= peak
  }
}

// Returns none if there's too little history. Nothing is learned from an `unusual` cleanup or a
// `marked` surge, but the space that they freed or took counts. In its `full_hours`, the disk may
// have wanted more than it held.
pub fn fit(
  usage: Usage,
  local_zone: Zone,
  now: Hour,
  unusual: [Span] = [],
  marked: [Plan] = [],
  full_hours: Set<Hour> = Set(),
) -> Forecast? {
  claim has_enough_history(result, usage, local_zone)

  // Every peak that's projected has to fit.
  claim if result is some(known) {
    known.needs.size == known.peaks.size
      and every ahead, peak in known.peaks { peak <= known.needs[ahead] }
  }

  // A surge puts no need off, and each peak has its pace in it, for as long as that's projected.
  claim covers_calm(result)
  claim if result is some(known) {
    every ahead, peak in known.peaks {
      surges.is_raised(
        peak,
        known.calm_peaks[ahead],
        known.surge,
        known.start + ahead,
        usage.latest_at,
      )
    }
  }

  // No more than that has to, unless the disk is likely to reach it again in the coming week.
  spec followed = plans.follow(usage, local_zone, unusual, marked, full_hours)
  spec laid_out = Timeline.new(usage, local_zone, unusual).leaving_out(followed.spans, local_zone)
  spec filled = laid_out.only(full_hours, local_zone)
  claim if result is some(known) {
    every ahead, need in known.needs {
      spec hour = hours.to_local(known.start + ahead, local_zone)
      need == known.peaks[ahead]
        or (ahead < 168
          and known.is_likely_again(need, known.calm_peaks[ahead], hour, laid_out, filled))
    }
  }

  // With the jobs and the weekly cycle taken out, no one jump moves the growth that's shown. On a
  // disk with a weekly purge, it goes no further than it must to agree with what the purges leave.
  // If planned surges leave too few days, it's what the disk gained before them.
  spec jobless = jobs.find(laid_out, usage.latest).remove_from(laid_out)
  claim if result is some(known) {
    any fitted: Change {
      growth.resists_jumps(fitted, weekly.learn(jobless).remove_from(jobless))
        and known.growth
          == if followed.growth is some(before) {
            before
          } else if purges.latest(laid_out) is some(purge) {
            max(purge.least_gain.ceil_div(7), min(fitted, purge.most_gain.ceil_div(7)))
          } else {
            fitted
          }
    }
  }

  planned = plans.follow(usage, local_zone, unusual, marked, full_hours)
  recorded = Timeline.new(usage, local_zone, unusual).leaving_out(planned.spans, local_zone)
  var habits = Habits.learn(recorded, usage.latest)
  rest = habits.jobs.remove_from(recorded)
  fitted = try growth.fit(rest, habits.cycle)

  // This is the growth that the claim about jumps speaks of.
  prove growth.resists_jumps(fitted, weekly.learn(jobless).remove_from(jobless))

  // What the purges take isn't growth. It piles up in between, and so is part of the weekly cycle.
  latest_purge = purges.latest(recorded)
  if latest_purge is some(purge) {
    habits.cycle.pile_up(try pile_pace.find(rest, habits.cycle, purge, fitted), purge.hour)
  }

  daily_growth = planned.growth else (latest_purge?.bound(fitted) else fitted)

  timeline = habits.remove_from(recorded)
  piles_up = latest_purge is not none or planned.growth is not none
  var daily_shape = try shape.learn(timeline, daily_growth, piles_up)

  // A collector's clock may be a little ahead of ours.
  origin = hours.containing(usage.latest_at)

  known_gain = planned.growth.map(before => F64(before))
  hourly = Hourly.new(usage, full_hours, local_zone, timeline, habits, known_gain)
  surge = planned.surge else surges.find(hourly, daily_growth, after: planned.end)

  // A surge of some days gets into the shape, where it would count a second time. So that's learned
  // from the days before it, or if those are too few, with each day's own gain taken out.
  if surge is some(found) {
    before = timeline.leaving_out([found.span(origin)], local_zone)
    daily_shape = shape.learn(before, found.usual_gain, piles_up)
      else try shape.learn(timeline, daily_growth, piles_up: true)
  }

  var forecast = Forecast {
    growth: daily_growth,
    pattern: Pattern.new(daily_shape, habits),
    surge,
    origin,
    floor: 0.0,
    start: max(now, origin),
    peaks: [],
    needs: [],
    calm_peaks: [],
    calm_needs: [],
  }

  level = if surge is some(found) { found.backdated(timeline) } else { timeline }
  forecast.floor = forecast.present_floor(level, usage.latest)
  forecast.allow_for_early_purge(level)
  forecast.calm_peaks = List.filled_by(horizon_days * hours.per_day, ahead => {
    forecast.expected_at(forecast.start + ahead, local_zone)
  })

  if forecast.start == origin { forecast.drop_past_peak(usage) }
  forecast.add_surge(usage.latest_at)
  forecast.set_needs(recorded, recorded.only(full_hours, local_zone), local_zone)
  forecast
}

// What it would be if the surge added nothing more. What that has added so far still counts.
pub fn Forecast.without_surge(self) -> Forecast {
  Forecast { ..self, surge: none, peaks: @calm_peaks, needs: @calm_needs }
}

// The floor comes from the latest day and not from the trend's line, which is how a jump that
// wasn't growth still takes up its space. Usage above the usual shape may be a jump or a busy day,
// and it's taken to stay until a cleanup shows otherwise. A quiet day lowers nothing.
fn Forecast.present_floor(self, timeline: Timeline, latest: Int) -> F64 {
  now: LocalHour = timeline.start + timeline.peaks.size - 1
  var lowest_peak = F64.infinity(), lowest_height = F64.infinity(), floors = List<F64>()
  for age, known in timeline.peaks.last_items(hours.per_day).reversed() {
    peak = F64(known else continue) + F64(@growth) * hours.in_days(age)
    height = @pattern.shape.height_at(now - age)
    (lowest_peak, lowest_height) = (min(lowest_peak, peak), min(lowest_height, height))
    if age < level_hours { floors.push(peak - height) }
  }

  // If the samples missed the quiet hours, the lowest of them still has some swell in it.
  last_low = lowest_peak - lowest_height
  just_now =
    F64(latest) - max(@pattern.height_without_jobs(now), @pattern.height_without_jobs(now - 1))
  var lately = median(floors)

  // What those hours held is no longer there, if the disk has since fallen by more than it usually
  // dips, and by a hundredth.
  left = F64(latest)
    - @pattern.height_without_jobs(now)
    + max(usual_dip(timeline), 2.0 * @pattern.shape.dip)
  if left < lately - F64(latest) / 100.0 { lately = left }
  lately = max(lately, just_now)

  // What a job may be holding now isn't a jump, unless it was there before the job could begin.
  (running, length) = @pattern.jobs.may_be_running(now)
  if @floor_between(timeline, length, length + level_hours) is some(before) {
    lately = min(lately, max(lately - running, before))
  }

  floor = max(last_low, lately)

  // The floor can't be above what the disk holds, so a purge counts at once, but a usual dip
  // doesn't. This sample may be nearer the bottom of that dip than the earlier ones were.
  dip = max(deepest_dip(timeline) + @pattern.shape.early_rise(), 2.0 * @pattern.shape.dip)
  min(floor, F64(latest) - @pattern.cycle.height_at(now) + dip)
}

// A fall of about the weekly purge's size, when that's nearly due, is the purge itself. It leaves
// the floor where it was, or else its space would be freed twice.
fn Forecast.allow_for_early_purge(edit self, timeline: Timeline) {
  now: LocalHour = timeline.start + timeline.peaks.size - 1
  before = @floor_between(timeline, early_purge_hours + level_hours, hours.per_day) else return
  due = @pattern.cycle.purged_between(now - level_hours, now + early_purge_hours)
  if (before - @floor - due).abs() < due / 4.0 { @floor = before }
}

// What the floor would be now, going by the hours from `newest` up to `oldest` hours ago.
fn Forecast.floor_between(self, timeline: Timeline, newest: Int, oldest: Int) -> F64? {
  now: LocalHour = timeline.start + timeline.peaks.size - 1
  var floors = List<F64>()
  for age in newest..oldest {
    peak = timeline.peaks[timeline.peaks.size - 1 - age] else continue
    floors.push(F64(peak) + F64(@growth) * hours.in_days(age) - @pattern.shape.height_at(now - age))
  }

  if floors.is_empty() { none } else { median(floors) }
}

// Returns how far below the hour's peak the disk has been, at this hour of earlier weeks. A sample
// that's as low as that, as just after the weekly purge, says nothing new about the floor.
fn deepest_dip(timeline: Timeline) -> F64 {
  stats.highest_or_zero(earlier_dips(timeline, hours.per_week))
}

// The same, for most days or for every week.
fn usual_dip(timeline: Timeline) -> F64 {
  weekly_dip = earlier_dips(timeline, hours.per_week).min_by(dip => dip) else 0.0
  max(median(earlier_dips(timeline, hours.per_day)), weekly_dip)
}

// The dips of the hours that were some `period`s before the latest.
fn earlier_dips(timeline: Timeline, period: Int) -> List<F64> {
  latest = timeline.dips.size - 1
  List.filled_by(latest / period, back => F64(timeline.dips[latest - (back + 1) * period]))
}

// The steady part of the usage, without the daily and weekly cycles.
pub fn Forecast.floor_at(self, hour: Hour) -> F64 {
  @floor + F64(@growth) * hours.in_days(hour - @origin)
}

// A disk that's shrinking stops at empty, and no disk can hold the largest Int.
fn Forecast.expected_at(self, hour: Hour, local_zone: Zone) -> Int {
  height = @pattern.height_at(hours.to_local(hour, local_zone))
  (max(@floor_at(hour), 0.0) + height).round().to_int_clamped(0, Int.max_value())
}

// If the cleanup has come partway through this hour, the hour's peak is no longer ahead.
fn Forecast.drop_past_peak(edit self, usage: Usage) {
  expected_fall = @calm_peaks[0] - @calm_peaks[1]
  fall = usage.peaks[@origin] - usage.latest
  if expected_fall > 0 and fall > expected_fall / 2 {
    @calm_peaks[0] = max(usage.latest, @calm_peaks[1])
  }
}

fn Forecast.add_surge(edit self, latest_at: Moment) {
  claim @peaks.size == @calm_peaks.size and every ahead, peak in @peaks {
    surges.is_raised(peak, @calm_peaks[ahead], @surge, @start + ahead, latest_at)
  }

  @peaks = List.filled_by(@calm_peaks.size, ahead => {
    peak = @calm_peaks[ahead]
    if @surge is some(surge) { surge.raise(peak, @start + ahead, latest_at) } else { peak }
  })
}

fn Forecast.set_needs(edit self, recorded: Timeline, filled: Timeline, local_zone: Zone) {
  proved require @peaks.size == @calm_peaks.size
  proved require every ahead, peak in @peaks { @calm_peaks[ahead] <= peak }

  claim covers_calm(self)
  claim @needs.size == @peaks.size and every ahead, peak in @peaks { peak <= @needs[ahead] }
  claim every ahead, need in @needs {
    spec hour = hours.to_local(@start + ahead, local_zone)
    need == @peaks[ahead]
      or (ahead < 168 and @is_likely_again(need, @calm_peaks[ahead], hour, recorded, filled))
  }

  @calm_needs = List.filled_by(@calm_peaks.size, ahead => {
    @need_at(recorded, filled, ahead, hours.to_local(@start + ahead, local_zone))
  })

  @needs = List.filled_by(@peaks.size, ahead => max(@peaks[ahead], @calm_needs[ahead]))
}

// Returns the hour's peak, or what the disk has reached at this hour of each of the last three days
// or weeks if that's more. It's expected again in the coming week, unless the projection is a
// quarter of a swell short of it. So is what `filled` it on those nights, at whatever hour.
fn Forecast.need_at(
  self,
  recorded: Timeline,
  filled: Timeline,
  ahead: Int,
  hour: LocalHour,
) -> Int {
  claim result >= @calm_peaks[ahead]
  claim result == @calm_peaks[ahead]
    or (ahead < 168 and @is_likely_again(result, @calm_peaks[ahead], hour, recorded, filled))

  if ahead >= hours.per_week { return @calm_peaks[ahead] }

  var highest = @calm_peaks[ahead]
  cycles: [(Int, Shift, F64); 2] = [
    (hours.per_day, 0, @pattern.daily_swell),
    (hours.per_week, @pattern.jobs.shift_at(hour), @pattern.weekly_swell),
  ]
  for (period, shift, swell) in cycles {
    reached = always_reached(recorded, hour, period, shift, wait: shift) else continue
    if F64(reached - @calm_peaks[ahead]) < swell / 4.0 { highest = max(highest, reached) }
  }

  for period in [hours.per_day, hours.per_week] {
    reached = @always_filled(filled, hour, period) else continue
    if F64(reached - @calm_peaks[ahead]) < @night_swell(hour, period) / 4.0 {
      highest = max(highest, reached)
    }
  }

  highest
}

// How far the disk rises to its peak, if that may come in this hour of the night, or else 0. From
// week to week it's how far the nights differ, and counts only in the hours of a queued job.
fn Forecast.night_swell(self, hour: LocalHour, period: Int) -> F64 {
  peak = @pattern.height_at(hour)
  var swell = @pattern.daily_swell, top = peak
  for shift in 1..=night_shift {
    (before, after) = (@pattern.height_at(hour - shift), @pattern.height_at(hour + shift))
    (swell, top) = (max(swell, peak - before), max(top, max(before, after)))
  }

  if top - peak > swell / 20.0 { return 0.0 }
  if period == hours.per_day { return swell }
  if @pattern.jobs.usual_at(hour) == 0.0 { return 0.0 }

  var range = 0.0
  for days in 1..7 {
    range = max(range, peak - @pattern.height_at(hour + days * hours.per_day))
  }

  range
}

// Returns the least that filled the disk on the last three nights that were some `period`s before
// `hour`. It's none unless the disk filled on all of them.
fn Forecast.always_filled(self, filled: Timeline, hour: LocalHour, period: Int) -> Int? {
  require period == hours.per_day or period == hours.per_week

  claim if result is some(amount) { has_kept_filling(filled, hour, period, amount) }

  // A night counts as soon as the disk has filled, and is missed only once its job is overdue.
  overdue = min(@pattern.jobs.latest_after(hour, night_shift), night_shift)
  always_reached(filled, hour, period, night_shift, wait: -night_shift)
    else always_reached(filled, hour, period, night_shift, wait: overdue)
}

// Returns the lowest of the last three peaks that were some `period`s before `hour`, give or take
// `shift` hours. The latest of those times has to be over by `wait` hours, or as near as that if
// it's below zero.
fn always_reached(
  recorded: Timeline,
  hour: LocalHour,
  period: Int,
  shift: Reach,
  wait: Wait,
) -> Int? {
  require period == hours.per_day or period == hours.per_week

  claim if result is some(amount) {
    has_kept_reaching(recorded, hour, period, shift, wait, amount)
  }

  last_whole = recorded.peaks.size - 2 - wait
  latest = last_whole - (recorded.start + last_whole - hour).floor_mod(period)
  var lowest = Int.max_value()
  for repeat in 0..weekly.min_repeats {
    lowest = min(lowest, try highest_around(recorded, latest - repeat * period, shift))
  }

  lowest
}

// Returns the highest peak that's known within `shift` hours of the index `around`.
fn highest_around(recorded: Timeline, around: Int, shift: Reach) -> Int? {
  claim if result is some(amount) { has_reached(recorded, around, shift, amount) }

  var highest: Int? = none
  for index in around - shift..=around + shift {
    if recorded.peaks.get(index) is some(some(peak)) { highest = max(highest else peak, peak) }
  }

  highest
}
