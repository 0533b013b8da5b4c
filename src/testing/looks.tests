// Samples a made-up disk, and reads what's said of it. Times are in minutes from `disks.monday`.
import ../history { History }
import ../hours { Span }
import ../outlook { Outlook }
import ../plans { Plan }
import ../sample { Sample }
import ./disks { at, gib, monday, sample_at, utc }

// Looks at a disk that has a sample every five minutes, in each of its last `hour_count` hours.
pub fn look(
  now: Int,
  used: fn(Int) -> Int,
  capacity: Int = 1000 * gib,
  unusual: [Span] = [],
  hour_count: Int = 29 * 24,
  plans: [Plan] = [],
) -> Outlook {
  first = (now / 60 - hour_count + 1) * 60
  earliest = Sample { ..sample_at(0, used(first), capacity), at: at(0) + 1m * first }
  var history = History.new(earliest)
  for minute in first..=now by 5 {
    history.add(Sample { ..earliest, used: used(minute), at: at(0) + 1m * minute })
  }

  Outlook.new("a", history, utc(), monday + now / 60, unusual, plans)
}

// In GiB a day, to one decimal place.
pub fn growth_of(disk: Outlook) -> F64 {
  known = disk.forecast else panic("a month is enough history")
  (F64(known.growth) / F64(gib) * 10.0).round() / 10.0
}

pub fn overflows_between(disk: Outlook, earliest: Int, latest: Int) -> Bool {
  disk.verdict is :overflows(hour) and earliest <= (hour - monday) * 60 <= latest
}

// Whether it has a surge of this many GiB an hour, to within a twentieth.
pub fn surges_at(disk: Outlook, pace: Int) -> Bool {
  disk.surge() is some(surge) and (surge.pace - pace * gib).abs() <= pace * gib / 20
}
