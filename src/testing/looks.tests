// Samples a made-up disk, and reads what's said of it. Times are in minutes from `disks.monday`.
import ../history { History }
import ../hours { Span }
import ../outlook { Outlook }
import ../sample { Sample }
import ../surge/plans { Plan }
import ./disks { gib, monday, utc }
import ./minutes { hour_of, moment }

// What a disk has `used` at every fifth minute, from `first` to `last`.
pub fn samples_between(
  first: Int,
  last: Int,
  used: fn(Int) -> Int,
  capacity: Int = 1000 * gib,
  disk: Str = "a",
) -> List<Sample> {
  var samples = List<Sample>()
  for minute in first..=last by 5 {
    samples.push(Sample { disk, used: used(minute), capacity, at: moment(minute) })
  }

  samples
}

pub fn look_at(samples: [Sample], now: Int, unusual: [Span] = [], plans: [Plan] = []) -> Outlook {
  var history = History.new(samples[0])
  for next in samples { history.add(next) }
  Outlook.new("a", history, utc(), hour_of(now), unusual, plans)
}

// The disk has no samples `after` one minute and `before` another.
pub data Gap { after: Int = 0, before: Int = 0 }

// Looks at a disk that has been sampled in each of its last `hour_count` hours, but for any `gap`.
pub fn look(
  now: Int,
  used: fn(Int) -> Int,
  capacity: Int = 1000 * gib,
  unusual: [Span] = [],
  hour_count: Int = 29 * 24,
  plans: [Plan] = [],
  gap: Gap = Gap {},
) -> Outlook {
  var samples = samples_between((now / 60 - hour_count + 1) * 60, now, used, capacity)
  (after, before) = (moment(gap.after), moment(gap.before))
  samples.retain(next => not (after < next.at < before))
  look_at(samples, now, unusual, plans)
}

// In GiB a day, to one decimal place.
pub fn growth_of(disk: Outlook) -> F64 {
  known = disk.forecast else panic("a month is enough history")
  (F64(known.trend.growth) / F64(gib) * 10.0).round() / 10.0
}

pub fn overflows_between(disk: Outlook, earliest: Int, latest: Int) -> Bool {
  disk.verdict is :overflows(hour) and earliest <= (hour - monday) * 60 <= latest
}

// Whether it has a surge of this many GiB an hour, to within a twentieth.
pub fn surges_at(disk: Outlook, pace: Int) -> Bool {
  disk.surge() is some(surge) and (surge.pace - pace * gib).abs() <= pace * gib / 20
}

pub fn grows_by_week(disk: Outlook, gain: Int) -> Bool {
  (growth_of(disk) - F64(gain) / 7.0).abs() < 0.1
}

// A rise is a surge while it's going on, and for at most this long after.
pub const time_to_clear = 6 * 60

// A disk that `may_surge` only has to fit without that.
pub fn fits(disk: Outlook, may_surge: Bool) -> Bool {
  (if may_surge { disk.verdict_without_surge() } else { disk.verdict }) is :fits(_)
}

pub fn highest_between(from: Int, to: Int, used: fn(Int) -> Int) -> Int {
  var highest = 0
  for minute in from..to by 5 { highest = max(highest, used(minute)) }
  highest
}
