// A job holds some space for a few hours, and then frees it. One that doesn't keep to its hour is
// taken out before the rest of the forecast is fitted, and is put back once.
import ./hours { LocalHour }
import ./nightly { Nightly }
import ./rises { Rises }
import ./timeline { Timeline }
import ./weekly_peaks

// How many hours a weekly peak has moved.
pub type Shift = Int where 0 <= it <= 6

// There are none on a disk whose jobs all keep to their hours.
pub type Jobs {
  // What they held at each index of the timeline, in runs that are over.
  held: List<F64> = [],
  nightly: Nightly? = none,
  // What they may hold at each hour of the week, where that's more than on other days.
  weekly: List<F64> = List.filled(hours.per_week, 0.0),
  // In how many hours in a row one run may go on rising.
  pub readonly rising_hours: Int = 0,
}

// `latest` is the latest sample's usage.
pub fn find(timeline: Timeline, latest: Int) -> Jobs {
  found = Rises.new(timeline, latest) else return Jobs {}
  daily = nightly.learn(timeline, found)
  longest = found.lasting(rises.max_hours)
  var held = found.lasting(daily?.length else 0)
  unsteady = weekly_peaks.learn(found, rises.unmarked(timeline, longest)).unsteady_hours(held)
  if daily is none and unsteady.is_empty() { return Jobs {} }

  // A weekly peak may take longer than the nightly job, and all of it moves.
  for index, edit rise in held {
    if unsteady.has(hours.of_week(index)) { rise = longest[index] }
  }

  peaks = weekly_peaks.learn(found, rises.unmarked(timeline, held))
  weekly = List.filled_by(hours.per_week, local => {
    hour = hours.of_week(local - timeline.start)
    max(peaks.height_at(hour), if unsteady.has(hour) { peaks.habit_at(hour) } else { 0.0 })
  })

  // The last day's run may have been a runaway, which mustn't excuse itself.
  over = found.freed(held)
  climb = longest_climb(over[..over.size - hours.per_day], found.least)
  Jobs { rising_hours: climb + 1, held: over, nightly: daily, weekly }
}

// The most hours in a row in which what was `held` rose by more than noise.
fn longest_climb(held: [F64], least: F64) -> Int {
  var longest = 0, length = 0
  for index in 1..held.size {
    length = if held[index] - held[index - 1] > least { length + 1 } else { 0 }
    longest = max(longest, length)
  }

  longest
}

// Whether a run that's over was in the hour at this index of the timeline.
pub fn Jobs.ran_at(self, index: Int) -> Bool { @held.get(index) is some(size) and size > 0.0 }

// Returns what the disk would have held without them.
pub fn Jobs.remove_from(self, timeline: Timeline) -> Timeline {
  claim result.start == timeline.start and result.peaks.size == timeline.peaks.size
  claim every index, peak in result.peaks { (peak is none) == (timeline.peaks[index] is none) }

  timeline.without_tops(@held)
}

// What they may hold in this hour. A weekly peak has that night's job in it, so they aren't added.
pub fn Jobs.height_at(self, hour: LocalHour) -> F64 {
  max(@nightly?.height_at(hour) else 0.0, @weekly[hours.of_week(hour)])
}

// The same on an ordinary day.
pub fn Jobs.usual_at(self, hour: LocalHour) -> F64 { @nightly?.usual_at(hour) else 0.0 }

// How much more than that a weekly peak may hold.
pub fn Jobs.surplus_at(self, hour: LocalHour) -> F64 {
  max(@weekly[hours.of_week(hour)] - @usual_at(hour), 0.0)
}

// How many hours away the weekly peak that's expected in this hour may have been in other weeks.
pub fn Jobs.shift_at(self, hour: LocalHour) -> Shift {
  if @weekly[hours.of_week(hour)] > 0.0 { weekly_peaks.max_shift } else { 0 }
}

// How many hours after this one the nightly job may yet come, going by no more than `limit` of
// them.
pub fn Jobs.latest_after(self, hour: LocalHour, limit: Int) -> Int {
  for later in reverse 0..=limit {
    if @usual_at(hour + later) > 0.0 { return later + weekly_peaks.max_shift }
  }

  0
}

// The most that a job may hold, if it's running in some hour, and the most hours ago that it may
// have begun. The size is 0 in an hour when none runs.
pub data PossibleRun { size: F64, max_age: Int }

pub fn Jobs.possible_run(self, now: LocalHour) -> PossibleRun {
  var size = max(@height_at(now), max(@height_at(now - 1), @height_at(now + 1)))
  var max_age = @nightly?.length else 0

  // A month has only a few of a weekly peak's hours, so those near them are usual too.
  for age in -rises.near_hours..=rises.max_hours {
    peak = @weekly[hours.of_week(now - age)]
    if age <= rises.near_hours { size = max(size, peak) }
    if peak > 0.0 { max_age = max(max_age, age + rises.near_hours + 1) }
  }

  PossibleRun { size, max_age }
}
