// Decides whether a disk keeps filling up. Samples stop at the capacity, so the projected peaks of
// such a disk are too low, and what it has kept reaching has to fit in their place.
import zone { Zone }
import ./hours { Hour, LocalHour }
import ./jobs { Jobs }
import ./pattern { Pattern }
import ./timeline { Timeline }
import ./weekly

// A disk that fills up this many hours earlier or later has done so on the same night.
const night_shift = 11

// How many hours either side of a time are looked at.
type Reach = Int where 0 <= it <= night_shift

// The ways in which a disk may have come back to some amount, three times running.
type Repeat =
  | daily_peak    // It held that much at this hour of each day.
  | weekly_peak   // It did at this hour of each week, or as near as its weekly peak keeps to that.
  | nightly_fill  // It was full on each night, at whatever hour.
  | weekly_fill   // It was full on this night of each week, at whatever hour.

// Whether this `amount` is one that the disk has kept reaching at this `hour` of the day or week,
// and is less than a quarter of that day's or week's swell above the `peak` that's projected. A
// weekly peak may have been up to six hours away. In the hours when it was `filled`, the same night
// will do.
pub spec fn is_likely_again(
  amount: Int,
  peak: Int,
  hour: Int,
  usual: Pattern,
  recorded: Timeline,
  filled: Timeline,
) -> Bool {
  opaque

  spec (lack, shift) = (F64(amount - peak), usual.jobs.shift_at(hour))
  spec last_whole = recorded.peaks.size - 2
  (has_kept_reaching(recorded, hour, 24, 0, last_whole, amount) and lack < usual.daily_swell / 4.0)
    or (has_kept_reaching(recorded, hour, 168, shift, last_whole - shift, amount)
      and lack < usual.weekly_swell / 4.0)
    or (has_kept_filling(filled, hour, 24, amount)
      and rise_to_peak(usual, hour) is some(rise)
      and lack < rise / 4.0)
    or (has_kept_filling(filled, hour, 168, amount)
      and lead_over_other_nights(usual, hour) is some(lead)
      and lack < lead / 4.0)
}

// The last of those nights may be going on, or be the one before that.
spec fn has_kept_filling(filled: Timeline, hour: Int, period: Int, amount: Int) -> Bool {
  opaque

  spec last_whole = filled.peaks.size - 2
  any until in last_whole - 11..=last_whole + 11 {
    has_kept_reaching(filled, hour, period, 11, until, amount)
  }
}

// Whether the disk held this `amount` or more within `shift` hours of each of the last three times
// that were some `period`s before `hour`, and no later than the index `until`.
spec fn has_kept_reaching(
  recorded: Timeline,
  hour: Int,
  period: Int,
  shift: Int,
  until: Int,
  amount: Int,
) -> Bool {
  opaque

  period > 0 and any latest: Int {
    until - period < latest <= until
      and (recorded.start + latest - hour).floor_mod(period) == 0
      and has_reached(recorded, latest, shift, amount)
      and has_reached(recorded, latest - period, shift, amount)
      and has_reached(recorded, latest - 2 * period, shift, amount)
  }
}

spec fn has_reached(recorded: Timeline, around: Int, shift: Int, amount: Int) -> Bool {
  any index in around - shift..=around + shift {
    0 <= index < recorded.peaks.size and recorded.peaks[index] is some(peak) and amount <= peak
  }
}

// Returns what has to fit in each hour from `start`: its projected peak, or in the coming week, any
// more that the disk is likely to reach again. `filled` has only the hours in which it was full.
pub fn needs(
  peaks: [Int],
  start: Hour,
  local_zone: Zone,
  usual: Pattern,
  recorded: Timeline,
  filled: Timeline,
) -> List<Int> {
  claim result.size == peaks.size and every ahead, need in result { peaks[ahead] <= need }
  claim every ahead, need in result {
    spec hour = hours.to_local(start + ahead, local_zone)
    need == peaks[ahead]
      or (ahead < 168 and is_likely_again(need, peaks[ahead], hour, usual, recorded, filled))
  }

  List.filled_by(peaks.size, ahead => {
    if ahead >= hours.per_week { return peaks[ahead] }
    need_at(peaks[ahead], hours.to_local(start + ahead, local_zone), usual, recorded, filled)
  })
}

// What the disk has kept reaching is expected again, unless the projected `peak` is a quarter of a
// swell short of it. That much must have been freed since.
fn need_at(
  peak: Int,
  hour: LocalHour,
  usual: Pattern,
  recorded: Timeline,
  filled: Timeline,
) -> Int {
  claim result >= peak
  claim result == peak or is_likely_again(result, peak, hour, usual, recorded, filled)

  var need = peak
  for repeat in Repeat.all {
    reached = repeat.amount(hour, usual.jobs, recorded, filled) else continue
    swell = repeat.swell(usual, hour) else continue
    if F64(reached - peak) < swell / 4.0 { need = max(need, reached) }
  }

  need
}

// The least that the disk held on those three times. It's none if it missed one of them.
fn Repeat.amount(
  self,
  hour: LocalHour,
  queued: Jobs,
  recorded: Timeline,
  filled: Timeline,
) -> Int? {
  match self {
    :daily_peak => always_reached(recorded, hour, hours.per_day, 0)
    :weekly_peak => always_reached(recorded, hour, hours.per_week, queued.shift_at(hour))
    :nightly_fill => always_filled(filled, hour, hours.per_day, queued)
    :weekly_fill => always_filled(filled, hour, hours.per_week, queued)
  }
}

// How far the disk rises to what it repeats. It's none if that can't come in this hour.
fn Repeat.swell(self, usual: Pattern, hour: LocalHour) -> F64? {
  match self {
    :daily_peak => usual.daily_swell
    :weekly_peak => usual.weekly_swell
    :nightly_fill => rise_to_peak(usual, hour)
    :weekly_fill => lead_over_other_nights(usual, hour)
  }
}

// How far the disk rises to the night's peak. It's none unless that peak may come in this hour.
fn rise_to_peak(usual: Pattern, hour: LocalHour) -> F64? {
  height = usual.height_at(hour)
  var rise = usual.daily_swell, top = height
  for shift in 1..=night_shift {
    (before, after) = (usual.height_at(hour - shift), usual.height_at(hour + shift))
    (rise, top) = (max(rise, height - before), max(top, max(before, after)))
  }

  if top - height > rise / 20.0 { none } else { rise }
}

// How much higher the disk is in this hour than on the week's lowest night. It's none unless a
// queued job may bring the night's peak then.
fn lead_over_other_nights(usual: Pattern, hour: LocalHour) -> F64? {
  if usual.jobs.usual_at(hour) == 0.0 or rise_to_peak(usual, hour) is none { return none }

  height = usual.height_at(hour)
  var lead = 0.0
  for days in 1..7 {
    lead = max(lead, height - usual.height_at(hour + days * hours.per_day))
  }

  lead
}

// Returns the least that the disk held on the last three times that were some `period`s before
// `hour`, give or take `shift` hours. A time counts once all of its hours are over.
fn always_reached(recorded: Timeline, hour: LocalHour, period: Int, shift: Reach) -> Int? {
  require period == hours.per_day or period == hours.per_week

  spec until = recorded.peaks.size - 2 - shift
  claim if result is some(amount) {
    has_kept_reaching(recorded, hour, period, shift, until, amount)
  }

  least_of_last_three(recorded, hour, period, shift, until: last_whole_hour(recorded) - shift)
}

// Returns the least that filled the disk on the last three nights that were some `period`s before
// `hour`. It's none unless the disk filled on all of them.
fn always_filled(filled: Timeline, hour: LocalHour, period: Int, queued: Jobs) -> Int? {
  require period == hours.per_day or period == hours.per_week

  claim if result is some(amount) { has_kept_filling(filled, hour, period, amount) }

  // A night counts as soon as it has begun, if the disk has filled in it. Otherwise it's missed
  // only once its job is overdue.
  delay: Reach = min(queued.latest_after(hour, night_shift), night_shift)
  (begun, overdue) = (last_whole_hour(filled) + night_shift, last_whole_hour(filled) - delay)
  least_of_last_three(filled, hour, period, night_shift, until: begun)
    else least_of_last_three(filled, hour, period, night_shift, until: overdue)
}

// The index of the hour before the latest, since the latest may not have reached its peak yet.
fn last_whole_hour(recorded: Timeline) -> Int { recorded.peaks.size - 2 }

// Returns the lowest of the last three peaks that were some `period`s before `hour`, and no later
// than the index `until`. Each may have come `shift` hours from its time.
fn least_of_last_three(
  recorded: Timeline,
  hour: LocalHour,
  period: Int,
  shift: Reach,
  until: Int,
) -> Int? {
  require period == hours.per_day or period == hours.per_week

  claim if result is some(amount) {
    has_kept_reaching(recorded, hour, period, shift, until, amount)
  }

  latest = until - (recorded.start + until - hour).floor_mod(period)
  var lowest = Int.max_value()
  for back in 0..weekly.min_repeats {
    lowest = min(lowest, try highest_around(recorded, latest - back * period, shift))
  }

  lowest
}

// Returns the highest peak that's known within `shift` hours of the index `around`.
fn highest_around(recorded: Timeline, around: Int, shift: Reach) -> Int? {
  claim if result is some(amount) { has_reached(recorded, around, shift, amount) }

  var highest: Int? = none
  for index in around - shift..=around + shift {
    if recorded.peaks.get(index) is some(some(peak)) { highest = max(highest else peak, peak) }
  }

  highest
}
