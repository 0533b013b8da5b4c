// Learns the rises that are larger on one weekday than on the others, as a full backup is. Hours of
// the week count from the start of the timeline here.
import ./hours
import ./rises { Rises, third_largest }
import ./stats { highest_or_zero, median }

// A weekly peak may move by this many hours.
pub const max_shift = 6

// Times that are that close are all within this many hours in a row.
const window = max_shift + 1

// This much of a peak's size is as good as all of it.
const nearly = 0.9

pub type WeeklyPeaks {
  // The rises that they're learned from, at each index of the timeline.
  held: List<F64>,
  // The latest hour's rise, even if it isn't over.
  latest: F64,
  // The size of the peak in the window from each hour of the week, or else 0.
  sizes: List<F64>,
  // How far a usual day rises, and how large a rise has to be not to be noise.
  daily_range: F64,
  least: F64,
}

pub fn learn(found: Rises, take so_far: List<F64>) -> WeeklyPeaks {
  // A rise that's still going on may be a jump, or the start of a swell.
  latest = so_far.last() else panic("there's a latest hour")
  held = found.freed(found.seen_coming(so_far))

  // Some of a nightly job may be in what every day holds, and a larger night has to beat all of it.
  every_day = found.every_day(rises.max_hours)
  whole = List.filled_by(held.size, index => held[index] + every_day[hours.of_day(index)])
  sizes = List.filled_by(hours.per_week, first => {
    var tops = List<F64>()
    for start in starts_of(first, held) {
      top = top_of(held, start)
      if top > 0.0 and top_of(whole, start) > usual_top(whole, start) + found.least {
        tops.push(top)
      }
    }

    third_largest(tops)
  })

  WeeklyPeaks { held, latest, sizes, daily_range: found.range, least: found.least }
}

// A peak has its full size in each hour of the week in which it has come.
pub fn WeeklyPeaks.height_at(self, hour: Int) -> F64 {
  size = highest_or_zero(List.filled_by(window, back => @sizes[hours.of_week(hour - back)]))
  min(size, highest_or_zero(@each_week(hour)))
}

// What three weeks have held at this very hour, whether or not other days do too.
pub fn WeeklyPeaks.habit_at(self, hour: Int) -> F64 { third_largest(@each_week(hour)) }

// Returns the hours of the week that may have some of a peak that the weekly cycle can't be left to
// learn. It doesn't keep to its hour, or in some week it's among the rises that are `taken` out.
pub fn WeeklyPeaks.unsteady_hours(self, taken: [F64]) -> Set<Int> {
  var found = Set<Int>()
  for first, size in @sizes {
    if size == 0.0 { continue }
    is_taken = starts_of(first, taken).any(start => top_of(taken, start) >= nearly * size)
    if not is_taken and @keeps_to_its_hour(first, size) { continue }
    for hour in first - rises.max_hours..first + window + rises.max_hours {
      found.add(hours.of_week(hour))
    }
  }

  found
}

// Whether the peak in the window from `first` has had its `size` at one hour in three weeks, has
// always been freed at the same hour, and isn't late now. A small one may be the top of a swell,
// and then today is only quiet.
fn WeeklyPeaks.keeps_to_its_hour(self, first: Int, size: F64) -> Bool {
  now = @held.size - 1
  var is_habit = false, ends = Set<Int>()
  for hour in first..first + window {
    habit = @habit_at(hour)
    is_late = hours.of_week(hour - now) == 0 and @latest < nearly * habit
    if is_late and size > @daily_range / 2.0 { return false }
    if habit >= nearly * size { is_habit = true }
    for index in hours.of_week(hour)..now by hours.per_week {
      is_freed = @held[index] - @held[index + 1] > max(@held[index] / 2.0, 2.0 * @least)
      if is_freed and @held[index] >= nearly * size { ends.add(hour) }
    }
  }

  is_habit and ends.size < 2
}

fn WeeklyPeaks.each_week(self, hour: Int) -> List<F64> {
  @held.chunks(hours.per_week).filter_map(week => try week.get(hours.of_week(hour)))
}

// The index at which the window from the hour `first` begins in each week, or would have.
fn starts_of(first: Int, held: [F64]) -> List<Int> {
  count = (held.size - first).ceil_div(hours.per_week) + 1
  List.filled_by(count, week => first + (week - 1) * hours.per_week)
}

// The largest rise in as much of the window from the index `start` as there is.
fn top_of(held: [F64], start: Int) -> F64 {
  highest_or_zero(held[max(start, 0)..(start + window).clamp(0, held.size)])
}

// The largest rise near that window, on a usual one of the seven days around it.
fn usual_top(held: [F64], start: Int) -> F64 {
  var tops = List<F64>()
  for days in -3..=3 {
    from = start + days * hours.per_day
    if -window < from < held.size { tops.push(rises.largest_near(held, from, from + window)) }
  }

  median(tops)
}
