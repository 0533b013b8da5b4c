// Keeps a job from passing for a surge. There are four allowances, because what can be known of the
// job differs, and so does the harm of being wrong.
//
// - `hides_rise`: A run that's over shows in the samples, so its hours can just be passed over. The
//   other three are for a run that may be going on, which looks like any other filling.
// - `may_be_one_run`: Before a surge has begun there's no pace to compare with. So the whole climb
//   is set against the job, and the surge waits until the job can't explain it.
// - `excess_for_pace`: Once there's a pace, only a sudden rise above it can be the job. It's never
//   taken below that pace, so a job that didn't come can't slow the surge or end it.
// - `part_of_gain`: The hours that end a surge can't be passed over or held at the pace, or a job
//   would keep a finished surge going. So each is put down to whichever it's more like.
import ../hours { LocalHour }
import ../jobs { Jobs }
import ../stats
import ./excess { Hourly, Step }

// Whether a job came or went in this hour, so that what else the disk gained can't be told. A run
// that went on to fill the disk may have been a runaway, and someone making room.
pub fn hides_rise(hourly: Hourly, step: Step) -> Bool {
  index = hourly.index_of(step)
  var ahead = 0
  while hourly.jobs.ran_at(index + ahead) {
    if hourly.was_full(step.hour + ahead) { return false }
    ahead += 1
  }

  ahead > 0 or hourly.jobs.ran_at(index - 1)
}

// Whether a climb that brought a `total` excess in these hours may be a job that's running. It may,
// until it has outlasted that job or has taken twice as much.
pub fn may_be_one_run(usual: Jobs, climb: [LocalHour], total: F64) -> Bool {
  size = stats.highest(climb.map(hour => usual.possible_run(hour).size))
  climb.size <= usual.rising_hours and total <= 2.0 * size
}

// If a surge is suddenly faster than its `pace` while a job may be running, that's the job, for as
// long as one rises. `fast_hours` counts such hours in a row. Returns the rest of this `excess`.
pub fn excess_for_pace(
  usual: Jobs,
  hour: LocalHour,
  excess: F64,
  pace: F64?,
  edit fast_hours: Int,
) -> F64 {
  size = usual.possible_run(hour).size
  if size > 0.0 and pace is some(before) and excess - before > size / F64(2 * usual.rising_hours) {
    fast_hours += 1
    return if fast_hours <= usual.rising_hours { max(excess - size, before) } else { excess }
  }

  fast_hours = 0
  excess
}

// How much of this hour's `gain` is taken for a job: all of a run, if it's nearer to that than to
// the surge's `pace` or to nothing.
pub fn part_of_gain(usual: Jobs, hour: LocalHour, gain: F64, pace: F64) -> F64 {
  size = usual.possible_run(hour).size
  if (gain - size).abs() < min((gain - pace).abs(), gain) { size } else { 0.0 }
}
