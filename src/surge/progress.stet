// Tells whether a surge's filling has stopped. Its pace can't, since that passes over every hour
// with a fall in it, and a disk may flicker or fall for days.
import ../hours { Hour }
import ./excess { Baseline, Hourly, Step }
import ./job_allowance

// It takes this many whole hours. With the one in which the filling ended, that's six at most.
const window = 5

// How far the disk rose in one hour, beyond what was expected.
type Gain {
  size: F64,
  // The same between the lows, if the peaks fell.
  rebound: F64 = 0.0,
  // A thousandth of the usage, and how far out an uneven day or noise may put the `size`.
  least: F64,
  doubt: F64,
  // The surge's pace before this hour.
  pace: F64,
}

// A surge's gains, up to its `latest` step.
pub type Progress { gains: List<Gain> = [], latest: Hour? = none }

pub fn Progress.new() -> Progress { Progress {} }

// Takes in this step, and any hours before it that a gap has hidden.
pub fn Progress.add(edit self, hourly: Hourly, step: Step, usual: Baseline, pace: F64) {
  // A full disk shows nothing, and nor does a gap next to one, so the hours begin again.
  if hourly.was_full(step.hour) {
    self = Progress {}
    return
  }

  previous = replace(edit @latest, step.hour)
  if previous is some(from) and from < step.hour - 1 and not hourly.was_full(step.hour - 1) {
    count = step.hour - 1 - from
    size = hourly.gain_between(from, step.hour - 1, usual) / F64(count)
    hidden = Gain { size, least: step.least, doubt: F64.infinity(), pace }

    // If the disk was rising shortly before, a fall may be one cleanup, however long the gap.
    was_rising = @gains.last_items(window - 1).any(gain => gain.surplus(pace) > 0.0)
    is_cleanup = was_rising and size < -step.least
    @gains.append(List.filled(if is_cleanup { 1 } else { min(count, window) }, hidden))

    // What comes after a gap that shows the end is some later filling.
    if @has_stopped() { return }
  }

  @gains.push(Gain.new(hourly, step, usual, pace))
}

fn Gain.new(hourly: Hourly, step: Step, usual: Baseline, pace: F64) -> Gain {
  // A cleanup that's due isn't counted if the rise is nearer the pace without it.
  usually = hourly.expected(step.local, usual)
  expected = if step.rise - usually / 2.0 > pace { max(usually, 0.0) } else { usually }

  extra = step.rise - expected
  job = job_allowance.part_of_gain(hourly.jobs, step.local, extra, pace)

  // A file that comes and goes within the hour moves the peaks, but not the lows.
  size = min(extra - job, step.low_change.abs() - expected)

  // The peaks show a cleanup an hour after the lows do, and those may be rising again by then.
  rebound = if extra < -pace / 2.0 { step.low_change - max(expected, 0.0) } else { 0.0 }

  // A swell may be half as large again, and a cleanup may not come at all.
  doubt = max(expected / 2.0, -expected) + hourly.noise
  Gain { size, rebound, least: step.least, doubt, pace }
}

// How much of it was surely filling. A quarter of this `pace` always is.
fn Gain.surplus(self, pace: F64) -> F64 { @size - max(@least, min(@doubt, pace / 4.0)) }

// Whether the last five hours show no filling.
pub fn Progress.has_stopped(self) -> Bool {
  if @gains.size < window { return false }
  recent = @gains.last_items(window)
  pace = recent[0].pace
  surpluses = recent.map(gain => gain.surplus(pace))
  rising = List.filled_by(window, at => at).filter(at => surpluses[at] > 0.0)

  // It goes on if one rise led higher than the one before it, as no file that comes and goes does.
  for next in 1..rising.size {
    if surpluses[rising[next - 1] + 1..=rising[next]].sum() > 0.0 { return false }
  }

  // Cleanups may have hidden the other hours, so one at about its pace will do, unless it's a file
  // of that size which is there in every other hour.
  has_kept_pace = recent.any(gain => is_about(gain.size, pace) or is_about(gain.rebound, pace))
  not has_kept_pace or comes_and_goes(recent.last_items(4))
}

// Whether the disk rose and fell by turns, each time about as far as the first.
fn comes_and_goes(gains: [Gain]) -> Bool {
  for next in 1..gains.size {
    has_turned = gains[next].size * gains[next - 1].size < 0.0
    if not has_turned or not is_about(gains[next].size.abs(), gains[0].size.abs()) { return false }
  }

  true
}

fn is_about(size: F64, other: F64) -> Bool { other / 2.0 < size < 2.0 * other }
