// Finds filling that's far faster than usual, within hours, and long before it can be told from a
// one-time jump. This follows a surge, gives its pace and projects it. Its other rules are in:
// - excess.stet: how much further than expected an hour rose, and which hours can't say
// - onset.stet: when a surge begins
// - progress.stet: when its filling has stopped
// - job_allowance.stet: how each of those allows for jobs
// - plans.stet: what a planned mark covers
import ../hours { Hour, LocalHour, Span }
import ../jumps { Change }
import ../sample { ByteCount, max_bytes }
import ../stats { median }
import ../timeline { Timeline }
import ./excess { Baseline, Hourly, Step }
import ./job_allowance
import ./onset
import ./progress { Progress }

// It's expected to go on for this many hours after the latest sample.
const unplanned_hours = 72
const planned_hours = 3

pub type Surge {
  pub readonly since: Hour,
  // In bytes an hour, beyond the growth and the cycles.
  pub readonly pace: ByteCount,
  pub readonly is_planned: Bool,
  // How many bytes the disk gained on an ordinary day before it.
  pub readonly usual_gain: Change,
  // What it added in each hour of the last day, as far as the latest sample.
  gains: List<(LocalHour, F64)>,
}

// The excesses of a surge's hours that count, which hours those are, and the one in which it ended.
pub type Course {
  excesses: List<F64> = [],
  counted: List<Hour> = [],
  pub readonly end: Hour? = none,
}

// The excesses that give its pace. There are none until it has enough.
fn Course.recent(self) -> [F64] {
  @excesses.last_items(if @excesses.size < onset.min_hours { 0 } else { onset.min_hours })
}

fn Course.pace(self) -> F64? {
  if @recent().is_empty() { none } else { median(@recent()) }
}

// Returns the surge that began `after` this hour and is still going on, if there is one. What's in
// the `growth` isn't part of it.
pub fn find(hourly: Hourly, growth: Change, after: Hour) -> Surge? {
  var ended = after, day: Int? = none, baseline: Baseline? = none
  for first, step in hourly.steps {
    if step.hour <= ended or step.rise <= step.least { continue }
    if day != hours.day(step.local) {
      (day, baseline) = (hours.day(step.local), hourly.baseline(step.local))
    }

    // It began by what was expected then, but goes on only beyond what has since become growth.
    usual = baseline else continue
    if not onset.begins(hourly, hourly.steps[first..], usual) { continue }
    grown = Baseline { rises: copy usual.rises, daily_gain: max(usual.daily_gain, F64(growth)) }
    course = follow(hourly, hourly.steps[first..], grown)
    ended = course.end else return course.to_surge(step.hour, hourly, grown, usual.daily_gain)
  }

  none
}

// Follows a surge from the first of these `steps` to its end, or to theirs. It's known not to
// have ended before the hour that it was `seen_until`.
pub fn follow(
  hourly: Hourly,
  steps: [Step],
  usual: Baseline,
  seen_until: Hour = Int.min_value(),
) -> Course {
  var course = Course {}, filling = Progress.new(), fast_hours = 0
  for step in steps {
    filling.add(hourly, step, usual, course.pace() else (course.excesses.last() else 0.0))
    if step.hour >= seen_until and filling.has_stopped() {
      course.end = step.hour
      break
    }

    var excess = hourly.excess(step, usual, course.recent()) else continue
    if hourly.is_clipped(step) { excess = max(excess, course.excesses.last() else excess) }
    excess =
      job_allowance.excess_for_pace(hourly.jobs, step.local, excess, course.pace(), edit fast_hours)

    course.excesses.push(excess)
    course.counted.push(step.hour)
    if step.hour >= seen_until and course.pace() is some(pace) and pace <= step.least {
      course.end = step.hour
      break
    }
  }

  course
}

// Whether it went on beyond the first hours that gave it a pace.
pub fn Course.has_lasted(self) -> Bool { @excesses.size > onset.min_hours }

// About how many bytes it brought. The hours that didn't count are taken to be like the others,
// unless the disk was full.
pub fn Course.total(self, hourly: Hourly) -> F64 {
  [first, .., last] = @counted else return 0.0
  filling =
    List.filled_by(last - first + 1, at => first + at).count(hour => not hourly.was_full(hour))
  @excesses.sum() * F64(filling) / F64(@counted.size)
}

// Returns none if it's over, or too few of its hours count. `gain` is what an ordinary day gained
// before it.
pub fn Course.to_surge(
  self,
  since: Hour,
  hourly: Hourly,
  usual: Baseline,
  gain: F64,
  is_planned: Bool = false,
) -> Surge? {
  pace = try @pace()
  if @end is not none or pace <= 0.0 { return none }
  latest = hours.containing(hourly.usage.latest_at)

  // It's taken to have kept its pace, unless the hour shows that it didn't, or had no room. More
  // may be a job's.
  var gains = List<(LocalHour, F64)>()
  for hour in max(since, latest - hours.per_day)..=latest {
    excess = if hourly.was_full(hour) {
      0.0
    } else if hour == latest {
      hourly.excess_so_far(usual, pace)
    } else {
      @counted.find(hour).map(at => @excesses[at]) else pace
    }

    gains.push((hours.to_local(hour, hourly.local_zone), max(min(excess, pace), 0.0)))
  }

  Surge {
    since,
    pace: pace.round().to_int_clamped(0, max_bytes),
    is_planned,
    usual_gain: gain.round().to_int_clamped(-max_bytes, max_bytes),
    gains,
  }
}

// From the last peak before it to the peak of the `latest` hour.
pub fn Surge.span(self, latest: Hour) -> Span { Span { from: @since - 1, to: latest } }

// Returns the timeline as if all that the surge added in the last day had been there throughout, so
// that any of those hours shows the disk's present level.
pub fn Surge.backdated(self, timeline: Timeline) -> Timeline {
  timeline.lowered(hour => {
    later = @gains.sum(((at, gain)) => if at > hour { gain } else { 0.0 })
    -later.round().to_int_clamped(0, max_bytes)
  })
}

// Whether this hour's `peak` is the `calm` one, with the surge's pace added from the latest sample
// to the end of the hour, but for at most 72 hours, or three if it's planned.
pub spec fn is_raised(peak: Int, calm: Int, surge: Surge?, hour: Int, latest_at: Moment) -> Bool {
  opaque

  known = surge else return peak == calm
  spec limit = if known.is_planned { 3 } else { 72 }
  spec ms = max(min((hour + 1) * 3_600_000 - latest_at.ms(), limit * 3_600_000), 0)
  calm <= peak and peak == min(calm + known.pace * ms / 3_600_000, Int.max_value())
}

// Adds what it will have brought by the end of this `hour`, which no cleanup is expected to free.
pub fn Surge.raise(self, peak: Int, hour: Hour, latest_at: Moment) -> Int {
  claim is_raised(result, peak, self, hour, latest_at)

  elapsed = (hour + 1) * hours.ms_per_hour - latest_at.ms()
  projected_hours = if @is_planned { planned_hours } else { unplanned_hours }
  added = i128(@pace) * elapsed.clamp(0, projected_hours * hours.ms_per_hour) / hours.ms_per_hour

  // No disk can hold the largest Int.
  Int(min(added + peak, i128(Int.max_value())))
}
