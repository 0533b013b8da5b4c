// Follows the surges that the user has marked as planned, so that nothing is learned from them.
import zone { Zone }
import ../growth
import ../habits { Habits }
import ../history { Usage }
import ../hours { Hour, Span }
import ../jumps { Change }
import ../noise
import ../sample { ByteCount }
import ../shape
import ../timeline { Timeline }
import ../weekly
import ./excess { Baseline, Hourly }
import ./job_allowance
import ./surges { Course, Surge }

// A surge can't outlast this at a steady pace, since that has to be over a thousandth of the usage.
const max_unseen_hours = noise.parts_of_usage

// Leaving out this many hours still leaves two of each weekday in four weeks.
const suspect_hours = 13 * hours.per_day - 1

// A mark is made while its surge is going on, so how far that went is worked out from the samples.
pub data Plan {
  // From the surge's first hour to the one in which it was marked.
  span: Span,
  // What an ordinary day gained before it, for when too few of those days are remembered.
  usual_gain: Change,
  // Its pace and the disk's floor when it was marked, for when that hour has been forgotten too.
  pace: ByteCount,
  floor: ByteCount,
}

pub data Planned {
  // What isn't to be learned from.
  spans: List<Span> = [],
  // The last hour of the last of them, and its surge if that's still going on.
  end: Hour = Int.min_value(),
  surge: Surge? = none,
  // If they leave too few days for a forecast, there are no `spans`, and this is the growth.
  growth: Change? = none,
}

pub fn follow(
  usage: Usage,
  local_zone: Zone,
  unusual: [Span],
  plans: [Plan],
  full_hours: Set<Hour>,
) -> Planned {
  if plans.is_empty() { return Planned {} }

  recorded = Timeline.new(usage, local_zone, unusual)
  latest = hours.containing(usage.latest_at)
  earliest = usage.peaks.keys().min() else latest

  // Of the marks that are older than the samples, only the last can cover any of them.
  oldest = plans.map(plan => plan.span.to).filter(to => to < earliest).max() else earliest
  var found = Planned {}, usual_gain: Change? = none
  for plan in plans.sorted_by(next => next.span.from) {
    // In a replay, it may not have begun yet.
    if plan.span.from > latest or found.end == latest { break }
    if plan.span.to < oldest or plan.span.to <= found.end { continue }

    // Its end isn't known yet, so the habits come from outside the hours that it may have.
    known = recorded.leaving_out(found.spans, local_zone)
    start = max(plan.span.from, earliest)
    suspect = plans.map(other => other.span) + [Span { from: start - 1, to: start + suspect_hours }]
    habits = Habits.learn(known.leaving_out(suspect, local_zone), usage.latest)
    timeline = habits.remove_from(known)
    hourly = Hourly.new(usage, full_hours, local_zone, timeline, habits)

    usual = baseline_of(plan, hourly) else continue
    steps = hourly.steps[hourly.steps.partition_point(step => step.hour < start)..]
    course = surges.follow(hourly, steps, usual, seen_until: plan.span.to)
    if plan.span.to < earliest and not is_same_surge(plan, course, timeline, earliest, latest) {
      continue
    }

    found.end = course.end else latest
    found.spans.push(Span { from: start - 1, to: found.end })
    found.surge = course.to_surge(plan.span.from, hourly, usual, usual.daily_gain, is_planned: true)
    if removal(hourly, usual, found.end, course.total(hourly)) is some(span) {
      found.spans.push(span)
    }

    usual_gain = plan.usual_gain
  }

  rest = recorded.leaving_out(found.spans, local_zone)
  if shape.learn(rest, 0) is none or growth.fit(rest, weekly.learn(rest)) is none {
    (found.spans, found.growth) = ([], usual_gain)
  }

  found
}

// Whether the filling that the samples begin in, at the hour `earliest`, is a surge that was marked
// before then. It is if it has that pace, and has brought what that would have, to within a day.
fn is_same_surge(
  plan: Plan,
  course: Course,
  timeline: Timeline,
  earliest: Hour,
  latest: Hour,
) -> Bool {
  if not course.has_lasted() { return false }

  // It needn't have kept its pace if it's been over for a week, which shows how the disk grows now.
  age = earliest - plan.span.to
  if course.end is some(end) and latest - end > hours.per_week and age < max_unseen_hours {
    return true
  }

  first = timeline.peaks.find_where(peak => peak is not none) else panic("it has samples")
  held = timeline.lowest_in_day(first) else panic("that hour is known")
  next = timeline.lowest_in_day(first + hours.per_day) else return false
  daily = F64(plan.pace) * F64(hours.per_day) + F64(plan.usual_gain)
  expected = F64(plan.floor) + daily * hours.in_days(age + hours.per_day / 2)
  slack = F64(plan.pace) * F64(hours.per_day)
  (F64(held) - expected).abs() <= slack and (F64(next - held) - daily).abs() <= slack / 20.0
}

// If the days before it have been forgotten, the latest will do, unless they have its filling too.
// Then they show only the shape of a day.
fn baseline_of(plan: Plan, hourly: Hourly) -> Baseline? {
  hourly.baseline(hours.to_local(plan.span.from, hourly.local_zone)) else {
    now = hours.to_local(hours.containing(hourly.usage.latest_at), hourly.local_zone)
    var lately = try hourly.baseline(now)
    more = (lately.daily_gain - F64(plan.usual_gain)) * hours.in_days(1)
    if more > F64(plan.pace) / 2.0 { lately.daily_gain = F64(plan.usual_gain) }
    lately
  }
}

// Finds the first cleanup `after` a surge that freed about its `size` more than was expected. With
// the copies left out, deleting them would otherwise look like shrinking, or like a weekly purge.
fn removal(hourly: Hourly, usual: Baseline, after: Hour, size: F64) -> Span? {
  steps = hourly.steps.filter(step => not job_allowance.hides_rise(hourly, step))
  for run in steps.chunks_by(step => step.rise < 0.0) {
    (first, last) = (run[0], run[run.size - 1])
    freed = run.sum(step => hourly.expected(step.local, usual) - step.rise)
    if last.hour > after and first.rise < 0.0 and (freed - size).abs() < size / 4.0 {
      return Span { from: first.hour - 1, to: last.hour }
    }
  }

  none
}
