// Made-up disks for the tests. Their hours count from a Monday's midnight in UTC.
import zone { Zone }
import ../history { History }
import ../hours
import ../sample { Sample }

pub const gib = 1 << 30

// 7 December 2026.
pub const monday = 20_794 * 24

pub fn at(hour: Int) -> Moment { hours.start(monday + hour) }

pub fn utc() -> Zone { Zone.new_utc() }

// Fills by 5 GiB an hour from 08:00 to 20:00, and is cleaned at 02:00.
pub fn swell(hour: Int) -> Int {
  of_day = hour % 24
  if of_day < 2 { 60 * gib } else { (of_day - 8).clamp(0, 12) * 5 * gib }
}

// Starts at 100 GiB, grows by 3 GiB a day, and swells by 60 GiB.
pub fn usual(hour: Int) -> Int { 100 * gib + hour * 3 * gib / 24 + swell(hour) }

pub fn step(hour: Int, from: Int, size: Int) -> Int {
  if hour >= from { size } else { 0 }
}

pub fn sample_at(hour: Int, used: Int, capacity: Int = 1000 * gib, disk: Str = "a") -> Sample {
  Sample { disk, used, capacity, at: at(hour) }
}

// Has a sample for each of the first `count` hours.
pub fn history_of(count: Int, used: fn(Int) -> Int) -> History {
  var history = History.new(sample_at(0, used(0)))
  for hour in 1..count { history.add(sample_at(hour, used(hour))) }
  history
}
