// When filling counts as a runaway: after three hours in a row that are each far faster than usual.
//
// That's asked twice. `begins` decides whether there's a surge, by all that's expected of the disk,
// which includes its weekly cycle. So that cycle has to be learned first, and yet mustn't learn
// from the runaway. `without_new_filling` serves it, with a rougher idea of what's usual.
import ../hours { LocalHour }
import ../noise { noise_floor }
import ../sample { max_bytes }
import ../stats { median }
import ../timeline { Timeline }
import ../weekly
import ./excess { Baseline, Hourly, Step }
import ./job_allowance

// It takes this many hours to begin a surge, and to give its pace.
pub const min_hours = 3

// Whether an hour that rose by this `excess` rose over twice as far as was `expected`, and by more
// than the `least` that isn't noise.
fn is_far_faster(excess: F64, expected: F64, least: F64) -> Bool { excess > max(expected, least) }

// Whether a surge begins with the first of these `steps`.
pub fn begins(hourly: Hourly, steps: [Step], usual: Baseline) -> Bool {
  if hourly.excess(steps[0], usual) is none { return false }

  var climb = List<LocalHour>(), total = 0.0
  for step in steps {
    excess = hourly.excess(step, usual) else continue
    if not is_far_faster(excess, hourly.expected(step.local, usual), step.least) { return false }

    // Nor is it a surge if the disk often does much the same.
    first = steps[0].local
    often = max(hourly.frequent_rise(step.local, first), hourly.kept_rise(step.local, first))
    if excess <= hourly.noise or step.rise <= 1.5 * often { return false }

    climb.push(step.local)
    total += excess
    if climb.size >= min_hours and not job_allowance.may_be_one_run(hourly.jobs, climb, total) {
      return true
    }
  }

  false
}

// Takes out any filling that has gone on for the last three whole hours or more, and that isn't a
// habit yet. It may be a runaway, which would otherwise make itself one by coming a third time.
pub fn without_new_filling(timeline: Timeline) -> Timeline {
  var excesses = List<F64>()
  for index in reverse 1..timeline.peaks.size - 1 {
    excesses.push(new_filling_at(timeline, index) else break)
  }

  if excesses.size < min_hours { return timeline }
  latest = timeline.start + timeline.peaks.size - 1
  timeline.lowered(hour => {
    so_far = excesses[(latest - 1 - hour).clamp(0, excesses.size)..].sum()
    so_far.round().to_int_clamped(0, max_bytes)
  })
}

// How much further the disk rose in this hour than it does on most days, or did in three earlier
// weeks. It's none unless that's far faster.
fn new_filling_at(timeline: Timeline, index: Int) -> F64? {
  earlier = List.filled_by(index / hours.per_day, days => index - (days + 1) * hours.per_day)
  rises = earlier.map(at => timeline.rise(at - 1, at))
  weeks = rises.chunks(7).filter_map(week => try week.get(6)).sorted_by(rise => -rise)
  usual = max(try weeks.get(weekly.min_repeats - 1), median(rises.filter_map(rise => rise)))
  excess = (try timeline.rise(index - 1, index)) - usual
  if is_far_faster(excess, usual, noise_floor(try timeline.peaks[index])) { excess } else { none }
}
