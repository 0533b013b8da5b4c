// Finds the swell that's missing on the days when a disk rests, as at weekends. Next to those days,
// the top of every other day's swell would look like a job, and would run into a real one.
part of rises

// A day rests if it has less than this much of a usual day's height, in most of its hours.
const busy_share = 0.75

// A swell shows in at least this many hours of the day, which is more than most jobs do.
const min_swell_hours = 5

// A job may be running in this many hours of every day, wherever in its queue it starts.
const max_common_hours = 8

// The hour at this index of the timeline. Its peak was `height` above what the disk kept up for
// two days, and that level was `drift` higher or lower 12 hours before or after.
type Point { index: Int, height: F64, drift: F64 }

// The known hours from one day's lowest to the next's.
type Day { points: [Point], is_steady: Bool = true }

// Returns how much higher each of the `peaks` would have been, if the disk had swelled on the days
// when it rested. The usual daily `pace` has been taken out of them.
fn missing_on_rests(peaks: [F64?], pace: F64) -> List<F64> {
  heights = above_surroundings(peaks, 2 * hours.per_day)
  kept = List.filled_by(peaks.size, index => some((try peaks[index]) - try heights[index]))
  points = List.filled_by(peaks.size, index => index).filter_map(index => {
    level = try kept[index]
    near = [index - hours.per_day / 2, index + hours.per_day / 2].filter_map(at => try kept.get(at))
    Point {
      index,
      height: try heights[index],
      drift: highest_or_zero(near.map(other => (other - level).abs())),
    }
  })

  var missing = List.filled(peaks.size, 0.0)
  for (index, size) in missing_swells(points, pace) else [] { missing[index] = size }
  missing
}

// Returns how much is missing at each index, unless no days rested or all did.
fn missing_swells(points: [Point], pace: F64) -> List<(Int, F64)>? {
  typical = (try by_hour([Day { points }])).map(seen => median(seen))
  cut = typical.find_min_by(height => height) else panic("a day has hours")
  least = highest_or_zero(typical) / 20.0

  // Heights are too low next to a jump, or where the pace has changed. Growth may rest too, though.
  max_drift = min(2.0 * least + 1.5 * pace.abs(), highest_or_zero(typical) / 2.0)
  days = points.chunks_by(point => hours.day(point.index - cut)).map(run => {
    Day { points: run, is_steady: run.all(point => point.drift <= max_drift) }
  })

  shares = days.filter_map(day => (try day.share_of(typical, least), day))

  // Saturdays may be half days, so the swell is measured against the quietest days alone.
  low_shares = shares.map(((share, _)) => share).filter(share => share < busy_share)
  quietest = try low_shares.sorted_by(share => share).get(low_shares.size / 4)
  quiet_share = min(quietest + 0.1, busy_share)
  quiet = try by_hour(shares.filter(((share, _)) => share < quiet_share).map(((_, day)) => day))
  busy = try by_hour(shares.filter(((share, _)) => share >= busy_share).map(((_, day)) => day))
  (busy_floor, swell) = (busy.map(seen => stats.lowest(seen)), swell_between(quiet, busy))
  days.flat_map(day => {
    lack = median(day.stand_ins(days).map(other => other.lack_of(swell, busy_floor, least)))
    day.points.map(point => (point.index, lack * swell[hours.of_day(point.index)]))
  })
}

// A day that isn't steady goes by the same weekday in other weeks, if it can.
fn Day.stand_ins(self, days: [Day]) -> List<Day> {
  alike = days.filter(other => {
    other.is_steady and hours.of_week(other.points[0].index - @points[0].index) == 0
  })

  if @is_steady or alike.is_empty() { [self] } else { alike }
}

// Returns the heights that these days had at each hour of the day, unless some hour has none.
fn by_hour(days: [Day]) -> List<List<F64>>? {
  var seen = List.filled(hours.per_day, List<F64>())
  for day in days {
    for point in day.points { seen[hours.of_day(point.index)].push(point.height) }
  }

  if seen.any(known => known.is_empty()) { none } else { seen }
}

// How much of the `typical` heights it had, in most of the hours in which those are over `least`.
// It's none if that can't be told, or the disk has no swell.
fn Day.share_of(self, typical: [F64], least: F64) -> F64? {
  if @points.size < hours.per_day or not @is_steady { return none }

  var shares = List<F64>(), higher_hours = 0
  for Point { index, height, .. } in @points {
    expected = typical[hours.of_day(index)]
    if expected > least { shares.push(height / expected) }
    if height > 1.5 * expected + least { higher_hours += 1 }
  }

  if shares.size < min_swell_hours { return none }

  // A long job that has only moved fills as many hours as it leaves, give or take one.
  if shares.count(share => share < busy_share) <= higher_hours + 1 { 1.0 } else { median(shares) }
}

// How much more every `busy` day holds at each hour than a `quiet` one, leaving out their jobs.
fn swell_between(quiet: [List<F64>], busy: [List<F64>]) -> List<F64> {
  (quiet_day, busy_floor) = (quiet.map(seen => median(seen)), busy.map(seen => stats.lowest(seen)))
  quiet_jobs = brief_part(quiet_day, max_common_hours)
  busy_jobs = brief_part(busy_floor, max_common_hours)
  List.filled_by(hours.per_day, hour => {
    // There are so few quiet days that all of them may have had the job at this hour by chance. It
    // cancels out only if all of the busy ones had it too.
    job = quiet_jobs[hour]
    is_on_both =
      busy_jobs[hour] > job / 2.0 and highest_or_zero(busy[hour]) - busy_floor[hour] < job / 2.0
    base = if is_on_both {
      quiet_day[hour]
    } else {
      min(quiet_day[hour] - job, stats.lowest(quiet[hour]))
    }

    max(busy_floor[hour] - base, 0.0)
  })
}

// How many times the `swell` it was below the `busy_floor`. A job hides that in some of its hours.
fn Day.lack_of(self, swell: [F64], busy_floor: [F64], least: F64) -> F64 {
  lacks = @points.filter_map(point => {
    hour = hours.of_day(point.index)
    if swell[hour] <= least { return none }
    (busy_floor[hour] - point.height) / swell[hour]
  })

  max(lacks.sorted_by(lack => -lack).get(lacks.size / 4) else 0.0, 0.0)
}
