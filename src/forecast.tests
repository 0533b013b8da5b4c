import random
import zone
import ./testing/disks { at, gib, history_of, monday, step, swell, usual, utc }

fn forecast_of(hour_count: Int, used: fn(Int) -> Int) -> Forecast? {
  fit(history_of(hour_count, used).usage, utc(), monday + hour_count - 1)
}

// The most by which the projection from the first `hour_count` hours of `past` misses `future`, in
// the following week.
fn worst_miss(hour_count: Int, past: fn(Int) -> Int, future: fn(Int) -> Int) -> Int {
  forecast = forecast_of(hour_count, past) else panic("there's enough history")
  var worst = 0
  for ahead in 1..=168 {
    worst = max(worst, (forecast.peaks[ahead] - future(hour_count - 1 + ahead)).abs())
  }

  worst
}

fn usual_by_minute(minute: Int) -> Int { 100 * gib + (minute + 1440 - 150) % 1440 * gib / 16 }

// Fills all day, is cleaned at 02:30, and is sampled every five minutes.
fn usage_until(last_minute: Int) -> Usage {
  var usage = Usage.new(at(0), usual_by_minute(0))
  for minute in 5..=last_minute by 5 { usage.add(at(0) + 1m * minute, usual_by_minute(minute)) }
  usage
}

test "a regular disk is projected exactly, from any hour of the day" {
  expect worst_miss(each(96..120), usual, usual) == 0
}

test "less than four days gives no forecast" { expect forecast_of(each(1..96), usual) is none }

test "a sample a day gives no forecast, and nor do two samples a month apart" {
  var usage = Usage.new(at(0), gib)
  for day in each(1, 28)..=28 { usage.add(at(day * 24), gib) }
  expect fit(usage, utc(), monday + 28 * 24) is none
}

test "a sample every six hours is enough for a forecast" {
  var usage = Usage.new(at(0), usual(0))
  for hour in 6..=96 by 6 { usage.add(at(hour), usual(hour)) }
  expect fit(usage, utc(), monday + 96)?.trend.growth == 3 * gib
}

test "a jump takes up its space from the next sample on, and only once" {
  from = each(100, 230, 238, 239)
  expect worst_miss(
    240,
    hour => usual(hour) + step(hour, from, 200 * gib),
    hour => { usual(hour) + 200 * gib },
  ) == 0
}

test "a purge frees its space at once" {
  expect worst_miss(
    222,
    hour => usual(hour) + step(hour, 221, -50 * gib),
    hour => { usual(hour) - 50 * gib },
  ) == 0
}

test "samples that resume at the day's peak aren't taken for its floor" {
  var usage = history_of(200, usual).usage
  usage.add(at(238), usual(238))
  expect fit(usage, utc(), monday + 238)?.peaks[100] == usual(338)
}

test "a quiet day doesn't lower the peaks ahead" {
  expect worst_miss(238, hour => usual(hour) - step(hour, 220, swell(hour)), usual) == 0
}

test "a cleanup that's an hour late changes nothing, but one that's missed does" {
  expect worst_miss(219, hour => usual(hour) + step(hour, 218, 60 * gib), usual) == 0
  expect worst_miss(
    220,
    hour => usual(hour) + step(hour, 218, 60 * gib),
    hour => { usual(hour) + 60 * gib },
  ) == 0
}

// Swells by 1.2 GiB more each day.
fn ever_busier(hour: Int) -> Int { usual(hour) + swell(hour) * (hour / 24) / 50 }

test "peaks that climb faster than the floor go on climbing" {
  expect worst_miss(each(600..624), ever_busier, ever_busier) < gib / 2
}

test "a swell that stepped up once doesn't go on climbing" {
  from = each(1..14) * 24
  expect worst_miss(
    each(17, 20) * 24,
    hour => usual(hour) - swell(hour) / 2 + step(hour, from, swell(hour) / 2),
    usual,
  ) == 0
}

fn purged_three_times(hour: Int) -> Int {
  usual(hour) + [94, 142, 190].sum(from => step(hour, from, -20 * gib))
}

test "purges that recur hide the growth, until they're marked as unusual" {
  usage = history_of(240, purged_three_times).usage
  expect fit(usage, utc(), monday + 239) is some(fooled) and fooled.trend.growth < 0

  from = monday + each(93, 141, 189)
  marked = fit(usage, utc(), monday + 239, [Span { from, to: from + 1 }]) else panic("it has days")
  expect marked.trend.growth == 3 * gib and marked.peaks[100] == purged_three_times(339)
}

test "a day with an unusual cleanup isn't history to learn from" {
  mark = Span { from: monday + 49, to: monday + 50 }
  expect fit(history_of(96, usual).usage, utc(), monday + 95, [mark]) is none
  expect fit(history_of(120, usual).usage, utc(), monday + 119, [mark])?.pattern.shape.days_learned
    == 4
}

test "noise of a GiB moves the projection by only a few" {
  var rng = random.new(each(0..20))
  noise = List.filled_by(600, _ => rng.between(-gib, gib))
  expect worst_miss(600, hour => usual(hour) + noise[hour], usual) < 6 * gib
}

test "tomorrow's peak is the same just before, during and after a cleanup" {
  minute = 5 * 1440 + 5 * each(12..60)
  forecast = fit(usage_until(minute), utc(), monday + minute / 60) else panic("it has five days")
  expect forecast.peaks[1..27].max() == usual_by_minute(145)
}

test "a peak is no longer ahead once its cleanup has come" {
  before = fit(usage_until(5 * 1440 + 125), utc(), monday + 122) else panic("it has five days")
  after = fit(usage_until(5 * 1440 + 155), utc(), monday + 122) else panic("it has five days")
  expect before.peaks[0] == usual_by_minute(145) and after.peaks[0] < 110 * gib
}

test "the projection starts now, however old the latest sample is" {
  forecast = fit(history_of(120, usual).usage, utc(), monday + 200) else panic("it has five days")
  expect forecast.start == monday + 200 and forecast.peaks[0] == usual(200)
}

test "the cleanup moves with the local clock" {
  // Summer time starts here on Monday 14 December, at 12:00.
  summer = zone.parse_posix("AAA0BBB,M12.2.1/12,M3.1.0") else panic("that's a zone")
  forecast = fit(history_of(120, usual).usage, summer, monday + 120) else panic("it has five days")
  expect forecast.peaks[2 * 24 + 1] > forecast.peaks[2 * 24 + 2]
  expect forecast.peaks[3 * 24] > forecast.peaks[3 * 24 + 1]
}

test "any sizes at all can be forecast" (sizes: [u8; 7]) {
  used = sizes.map(size => Int(size) * (1_000_000_000_000_000_000 / 255))
  expect forecast_of(200, hour => used[hour * hour / 31 % 7]) is not none
}

// Gains 2 GiB an hour, and is purged at 03:00 on Mondays.
fn purged_weekly(hour: Int) -> Int { 100 * gib + (hour + 165) % 168 * 2 * gib + swell(hour) }

test "a weekly purge is projected exactly, though a day's samples are missing" {
  lost = each(1..27)
  var usage = Usage.new(at(0), purged_weekly(0))
  for hour in 1..696 {
    if hour / 24 != lost { usage.add(at(hour), purged_weekly(hour)) }
  }

  forecast = fit(usage, utc(), monday + 695) else panic("it has a month")
  expect forecast.trend.growth == 0
  for ahead in 1..=336 { expect forecast.peaks[ahead] == purged_weekly(695 + ahead) }
}

test "the weekly purge moves with the local clock" {
  // Summer time starts here on Sunday 20 December, at 12:00.
  summer = zone.parse_posix("AAA0BBB,M12.3.0/12,M3.1.0") else panic("that's a zone")
  usage = history_of(696, hour => purged_weekly(hour + step(hour, 13 * 24 + 12, 1))).usage
  forecast = fit(usage, summer, monday + 695) else panic("it has a month")
  expect forecast.trend.growth == 0
  for ahead in 1..=336 { expect forecast.peaks[ahead] == purged_weekly(696 + ahead) }
}

test "any sizes at all can be forecast from a month" (sizes: [u8; 7], stride: u8) {
  used = sizes.map(size => Int(size) * (1_000_000_000_000_000_000 / 255))
  expect forecast_of(
    696,
    hour => used[(hour * hour / 31 * (stride % 3) + hour / (1 + Int(stride))) % 7],
  ) is not none
}

type HourOfMonth = Int where 0 <= it < 696
type Lapses = List<(HourOfMonth, u8)> where it.size <= 2

test "a purged disk of any size can be forecast, whatever gaps and marks it has" (
  gaps: Lapses,
  marked: Lapses,
  paces: [u8; 6],
  purged_at: u8,
  is_huge: Bool,
) {
  unit = if is_huge { 1_000_000_000_000_000_000 / (255 * 168) } else { 1 }
  var usage = Usage.new(at(0), 0)
  for hour in 1..696 {
    if gaps.any(((from, length)) => from <= hour < from + length / 4) { continue }
    since = hour + purged_at
    usage.add(at(hour), since % 168 * paces[since / 168] * unit)
  }

  marks = marked.map(((from, length)) => {
    Span { from: monday + from, to: monday + from + 1 + length / 64 }
  })

  expect fit(usage, utc(), monday + 695, marks) is not none
}
