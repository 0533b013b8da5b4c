// Finds filling that's far faster than usual, within hours, and long before it can be told from a
// one-time jump.
import ./excess { Baseline, Hourly, Step }
import ./hours { Hour, LocalHour }
import ./jumps { Change }
import ./sample { ByteCount, max_bytes }
import ./shape { median }

// It takes this many hours to begin a surge, and to give its pace.
const min_hours = 3

pub data Surge {
  since: Hour,
  // In bytes an hour, beyond the growth and the cycles.
  pace: ByteCount,
}

// The excesses of a surge's hours, and the hour in which it ended.
type Course { excesses: List<F64> = [], end: Hour? = none }

// The excesses that give its pace. There are none until it has enough.
fn Course.recent(self) -> [F64] {
  @excesses.last_items(if @excesses.size < min_hours { 0 } else { min_hours })
}

fn Course.pace(self) -> F64? {
  if @recent().is_empty() { none } else { median(@recent()) }
}

// Returns the surge that's still going on, if any. What's in the `growth` isn't part of it.
pub fn find(hourly: Hourly, growth: Change) -> Surge? {
  var from = Int.min_value()
  for first, step in hourly.steps {
    if step.hour < from { continue }
    usual = beginning(hourly, hourly.steps[first..]) else continue
    extra = max(F64(growth) - usual.daily_gain, 0.0) * hours.in_days(1)
    course = follow(hourly, hourly.steps[first..], Baseline { ..usual, extra })
    if course.end is some(end) {
      from = end + 1
    } else if course.pace() is some(pace) {
      return Surge { since: step.hour, pace: pace.round().to_int_clamped(0, max_bytes) }
    }
  }

  none
}

// If a surge begins with the first of these `steps`, returns what was usual until then.
fn beginning(hourly: Hourly, steps: [Step]) -> Baseline? {
  before = steps[0].local
  if not is_surging(hourly, steps[0], before) { return none }
  usual = try hourly.baseline(before)
  if hourly.excess(steps[0], usual) is none { return none }

  var count = 0, total = 0.0, job_size = 0.0
  for step in steps {
    total += (hourly.excess(step, usual) else continue)
    if not is_surging(hourly, step, before) { return none }
    count += 1

    // It may be a job that's running, until it has outlasted that or has taken twice as much.
    job_size = max(job_size, hourly.jobs.may_be_running(step.local).0)
    is_job = count <= hourly.jobs.rising_hours and total <= 2.0 * job_size
    if count >= min_hours and not is_job { return usual }
  }

  none
}

fn is_surging(hourly: Hourly, step: Step, before: LocalHour) -> Bool {
  if step.rise <= step.least { return false }
  expected = max(hourly.usual_rise(step.local, before) else return false, 0.0)
  excess = step.rise - expected
  if excess <= expected or excess <= step.least { return false }

  // Nor is it a surge if the disk often does much the same.
  excess > hourly.noise and step.rise > 1.5 * hourly.frequent_rise(step.local, before)
}

// Follows a surge from the first of these `steps` to its end, or to theirs.
fn follow(hourly: Hourly, steps: [Step], usual: Baseline) -> Course {
  var course = Course {}, job_hours = 0
  for step in steps {
    var excess = hourly.excess(step, usual, course.recent()) else continue

    // If it's suddenly faster while a job may be running, that's the job, for as long as one rises.
    (job_size, _) = hourly.jobs.may_be_running(step.local)
    if job_size > 0.0
        and course.pace() is some(pace)
        and excess - pace > job_size / F64(2 * hourly.jobs.rising_hours) {
      job_hours += 1
      if job_hours <= hourly.jobs.rising_hours { excess = max(excess - job_size, pace) }
    } else {
      job_hours = 0
    }

    course.excesses.push(excess)
    if course.pace() is some(pace) and pace <= step.least {
      course.end = step.hour
      break
    }
  }

  course
}
