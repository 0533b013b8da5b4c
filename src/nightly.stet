// Learns a job that runs once a day, but not always at the same hour. Hour by hour, it would look
// like a weekly habit wherever three weeks agreed by chance, and then be expected twice.
import ./hours { LocalHour }
import ./rises { Rises }
import ./shape
import ./stats { highest_or_zero, median }
import ./timeline { Timeline }
import ./weekly

// The top of a swell lasts longer than this many hours.
const brief_hours = 3

// The 24 hours from the index `start`, and their largest rise.
type Night { start: Int, top: F64 }

pub type Nightly {
  // How many hours one run may show in.
  pub readonly length: Int,
  // What it may hold at each hour from local midnight, and the most of those, on `middle_day`.
  heights: List<F64>,
  size: F64,
  middle_day: Int,
  // How many bytes more it takes each day than the day before.
  growth: F64,
  // How much of its size it takes at each hour of the week. It may rest on some nights.
  shares: List<F64>,
}

// Returns none unless most of the last seven nights had such a job.
pub fn learn(timeline: Timeline, found: Rises) -> Nightly? {
  longest = found.lasting(rises.max_hours)
  cut = best_cut(longest)
  length = try length_of(found, longest, nights_of(timeline, tops_of(longest), cut))
  held = found.lasting(length)
  nights = nights_of(timeline, tops_of(held), cut)
  recent = nights.last_items(shape.recent_days)
  size = median(recent.map(night => night.top))
  if size == 0.0 or not wanders(found, held, nights, length, size) { return none }

  reached = heights_of(held, recent, size)
  every_day = found.every_day(length)
  day_of = hours.day(timeline.start)
  Nightly {
    length,
    heights: List.filled_by(
      hours.per_day,
      hour => min(reached[hour], most_at(hour, every_day, held, size)),
    ),
    size,
    middle_day: day_of + (recent[recent.size / 2].start + hours.per_day / 2) / hours.per_day,
    growth: shape.swell_growth(Map.of(nights, night => (night.start / hours.per_day, night.top))),
    shares: List.filled_by(hours.per_week, hour => {
      share_of(nights, hours.of_week(hour - timeline.start - cut) / hours.per_day)
    }),
  }
}

// What the job may hold in this hour.
pub fn Nightly.height_at(self, hour: LocalHour) -> F64 {
  grown = 1.0 + @growth / @size * F64(hours.day(hour) - @middle_day)
  min(@heights[hours.of_day(hour)], @size * @shares[hours.of_week(hour)]) * grown
}

// The same on an ordinary night of the last seven.
pub fn Nightly.usual_at(self, hour: LocalHour) -> F64 { @heights[hours.of_day(hour)] }

// Keeps only the highest hour of each rise, so that no rise is in two nights.
fn tops_of(held: [F64]) -> List<F64> {
  held.chunks_by(size => size > 0.0).flat_map(run => {
    top = run.find_max_by(size => size)
    List.filled_by(run.size, at => if top == some(at) { run[at] } else { 0.0 })
  })
}

// Nights begin at the hour that best gives each run a night of its own, and that runs least reach.
fn best_cut(held: [F64]) -> Int {
  tops = tops_of(held)
  scores = List.filled_by(hours.per_day, cut => {
    nights = tops[cut..].chunks(hours.per_day).map(night => highest_or_zero(night))
    at_cut = held[cut..].chunks(hours.per_day).map(night => night[0])
    (([highest_or_zero(tops[..cut])] + nights).sum(), -at_cut.sum())
  })

  scores.find_max_by(score => score) else panic("a day has hours")
}

// Returns the nights that are whole, and have nothing left out.
fn nights_of(timeline: Timeline, tops: [F64], cut: Int) -> List<Night> {
  var nights = List<Night>()
  for start in cut..=tops.size - hours.per_day by hours.per_day {
    end = start + hours.per_day
    if timeline.is_whole(start, end) {
      nights.push(Night { start, top: highest_or_zero(tops[start..end]) })
    }
  }

  nights
}

// Returns the fewest hours that hold nearly all of most nights' rises, and one more, since a run
// may begin late in an hour. What lasts longer, such as a second job, isn't part of it. It's none
// if there's no end to them, as with the top of a swell.
fn length_of(found: Rises, longest: [F64], nights: [Night]) -> Int? {
  recent = nights.last_items(shape.recent_days)
  if recent.size < shape.min_days or median(recent.map(night => night.top)) == 0.0 { return none }
  for length in 1..rises.max_hours - 1 {
    held = found.lasting(length)
    longer = nights.count(night => is_cut_short(night, held, longest))
    if 5 * longer < nights.size { return length + 1 }
  }

  none
}

// Whether `held` leaves out over a tenth of one of the night's highest hours.
fn is_cut_short(night: Night, held: [F64], whole: [F64]) -> Bool {
  for index in night.start..night.start + hours.per_day {
    if whole[index] > 0.75 * night.top and held[index] < 0.9 * whole[index] { return true }
  }

  false
}

fn Night.hours_in(self, held: [F64]) -> [F64] { held[@start..@start + hours.per_day] }

// Whether rises of about this `size`, and up to `length` hours long, move from week to week.
fn wanders(found: Rises, held: [F64], nights: [Night], length: Int, size: F64) -> Bool {
  alike = nights.map(night => is_like_last_week(held, night, size))
  if not alike.last_items(shape.recent_days).has(false) { return false }

  // The top of a swell can look like a long job, and changes a little with a jump or an uneven day.
  if length > brief_hours {
    return 2 * alike.count(is_alike => is_alike) < alike.size and not ends_on_time(held, size)
  }

  // A job that only changes its size adds a little to the hours in which it always runs.
  every_day = found.every_day(length)
  for index, rise in held {
    if rise > size / 2.0 and rise > every_day[hours.of_day(index)] { return true }
  }

  not ends_on_time(held, size)
}

// A job that has its own hour on each weekday is part of the weekly cycle.
fn is_like_last_week(held: [F64], night: Night, size: F64) -> Bool {
  if night.start < hours.per_week { return false }
  for index in night.start..night.start + hours.per_day {
    if (held[index] - held[index - hours.per_week]).abs() > size / 4.0 { return false }
  }

  true
}

// Whether two thirds of the rises of about this `size` were freed at the same hour of the day, and
// it isn't a habit for the others to be over an hour from that.
fn ends_on_time(held: [F64], size: F64) -> Bool {
  var ends = List.filled(hours.per_day, 0), end = 0
  for run in held.chunks_by(rise => rise > 0.0) {
    end += run.size
    if highest_or_zero(run) > size / 2.0 { ends[end % hours.per_day] += 1 }
  }

  usual = ends.find_max_by(count => count) else panic("a day has hours")
  near = [-1, 0, 1].sum(offset => ends[hours.of_day(usual + offset)])
  3 * ends[usual] >= 2 * ends.sum() and ends.sum() - near < weekly.min_repeats
}

// The job is expected in each hour in which it came on a `recent` night, at no more than its usual
// size. A rise that's far from its usual hours counts only if it came in the job's place.
fn heights_of(held: [F64], recent: [Night], size: F64) -> List<F64> {
  var heights = List.filled(hours.per_day, 0.0)
  for night in recent {
    runs = tops_of(night.hours_in(held)).count(top => top > size / 2.0)
    is_in_its_place = runs == 1 and night.top < 1.5 * size
    for offset, rise in night.hours_in(held) {
      usual = median(recent.map(other => {
        rises.largest_near(held, other.start + offset, other.start + offset + 1)
      }))

      edit height = heights[(night.start + offset) % hours.per_day]
      height = max(height, min(rise, if is_in_its_place { size } else { usual }))
    }
  }

  heights
}

// Returns the most that the job can add at this hour. If every run reaches into it, the daily shape
// has that much of the job. A rise on top of that is only a larger run, unless it comes on three
// weekdays, as it does if what's always there is a second job.
fn most_at(hour: Int, every_day: [F64], held: [F64], size: F64) -> F64 {
  if every_day[hour] < size / 4.0 { return size }
  var weekdays = List.filled(7, 0.0)
  for index in hour..held.size by hours.per_day {
    edit most = weekdays[index / hours.per_day % 7]
    most = max(most, held[index])
  }

  rises.third_largest(weekdays)
}

// How much of the size that it had on the nights around them, it has taken on this `weekday`. It's
// all, unless three of them took less.
fn share_of(nights: [Night], weekday: Int) -> F64 {
  var shares = List<F64>()
  for index, night in nights {
    if night.start / hours.per_day % 7 != weekday { continue }
    first = max(min(index - 3, nights.size - 7), 0)
    usual = median(nights[first..].first_items(7).map(other => other.top))
    if night.top < usual { shares.push(night.top / usual) }
  }

  shares.sorted_by(share => share).get(weekly.min_repeats - 1) else 1.0
}
