// Finds a disk's floor: what it would hold now if it had just been cleaned. That comes from the
// latest day and not from a fitted line, which is how a jump that wasn't growth still takes up its
// space.
import ./hours { LocalHour }
import ./jumps { Change }
import ./pattern { Pattern }
import ./stats { median }
import ./timeline { Timeline }

// The level is read from this many of the latest hours, so that one late cleanup doesn't raise it.
const level_hours = 3

// A weekly purge may come this many hours early.
const early_purge_hours = 12

// What the floor is read from. `now` is the hour of the `latest` sample.
type Readings {
  timeline: read Timeline,
  usual: read Pattern,
  growth: Change,
  now: LocalHour,
  latest: F64,
}

// `timeline` has had the habits taken out, and `latest` is the latest sample's usage.
pub fn present_floor(timeline: Timeline, usual: Pattern, growth: Change, latest: Int) -> F64 {
  now = timeline.start + timeline.peaks.size - 1
  readings = Readings { timeline, usual, growth, now, latest: F64(latest) }

  // Usage above the usual shape may be a jump or a busy day, and it's taken to stay until a cleanup
  // shows otherwise. A quiet day lowers nothing.
  floor = min(max(readings.last_low(), readings.lately()), readings.highest_possible())
  readings.before_early_purge(floor) else floor
}

// The peak of `age` hours ago, with the growth since then.
fn Readings.grown_peak(self, age: Int) -> F64? {
  F64(try @timeline.peaks[@timeline.peaks.size - 1 - age]) + F64(@growth) * hours.in_days(age)
}

// What the floor would be now, going by the hours from `newest` up to `oldest` hours ago.
fn Readings.floor_between(self, newest: Int, oldest: Int) -> F64? {
  stats.median_of_known(List.filled_by(oldest - newest, at => {
    age = newest + at
    some((try @grown_peak(age)) - @usual.shape.height_at(@now - age))
  }))
}

// The floor by the lowest hour of the last day. If the samples missed the quiet hours, that still
// has some swell in it.
fn Readings.last_low(self) -> F64 {
  var lowest_peak = F64.infinity(), lowest_height = F64.infinity()
  for age in 0..hours.per_day {
    lowest_peak = min(lowest_peak, @grown_peak(age) else continue)
    lowest_height = min(lowest_height, @usual.shape.height_at(@now - age))
  }

  lowest_peak - lowest_height
}

// The floor by the last few hours, and by the latest sample.
fn Readings.lately(self) -> F64 {
  var floor = @floor_between(0, level_hours) else panic("the latest hour is known")
  height = @usual.height_without_jobs(@now)

  // What those hours held is no longer there, if the disk has since fallen by more than it usually
  // dips, and by a hundredth.
  left = @latest - height + max(usual_dip(@timeline), 2.0 * @usual.shape.dip)
  if left < floor - @latest / 100.0 { floor = left }

  // A rise counts from the sample that shows it.
  floor = max(floor, @latest - max(height, @usual.height_without_jobs(@now - 1)))

  // What a job may be holding now isn't a jump, unless it was there before the job could begin.
  run = @usual.jobs.possible_run(@now)
  before = @floor_between(run.max_age, run.max_age + level_hours) else return floor
  min(floor, max(floor - run.size, before))
}

// The floor can't be above what the disk holds, so a purge counts at once, but a usual dip doesn't.
// The latest sample may be nearer the bottom of that dip than the earlier ones were.
fn Readings.highest_possible(self) -> F64 {
  dip = max(deepest_dip(@timeline) + @usual.shape.early_rise(), 2.0 * @usual.shape.dip)
  @latest - @usual.cycle.height_at(@now) + dip
}

// A fall of about the weekly purge's size, when that's nearly due, is the purge itself. If that's
// what led to this `floor`, returns the one before it, or else its space would be freed twice.
fn Readings.before_early_purge(self, floor: F64) -> F64? {
  before = try @floor_between(early_purge_hours + level_hours, hours.per_day)
  due = @usual.cycle.purged_between(@now - level_hours, @now + early_purge_hours)
  if (before - floor - due).abs() < due / 4.0 { before } else { none }
}

// Returns how far below the hour's peak the disk has been, at this hour of earlier weeks. A sample
// that's as low as that, as just after the weekly purge, says nothing new about the floor.
fn deepest_dip(timeline: Timeline) -> F64 {
  stats.highest_or_zero(earlier_dips(timeline, hours.per_week))
}

// The same, for most days or for every week.
fn usual_dip(timeline: Timeline) -> F64 {
  weekly_dip = earlier_dips(timeline, hours.per_week).min_by(dip => dip) else 0.0
  max(median(earlier_dips(timeline, hours.per_day)), weekly_dip)
}

// The dips of the hours that were some `period`s before the latest.
fn earlier_dips(timeline: Timeline, period: Int) -> List<F64> {
  latest = timeline.dips.size - 1
  List.filled_by(latest / period, back => F64(timeline.dips[latest - (back + 1) * period]))
}
