// What's remembered of one disk's samples. They may come in any order, and more than once.
import ./hours { Hour }
import ./sample { ByteCount, Capacity, Sample }

// How many bytes were in use. It has no capacity in it, so a disk that's enlarged can't look
// emptier. All that a forecast is told of capacity is the `full_hours` of the disk's History.
pub type Usage {
  // The highest usage in each hour, since it's the peaks that have to fit.
  pub readonly peaks: Map<Hour, ByteCount>,
  // The lowest in each hour, which shows how far below its peak a single sample can be.
  pub readonly lows: Map<Hour, ByteCount>,
  pub readonly latest: ByteCount,
  pub readonly latest_at: Moment,
}

pub fn Usage.new(at: Moment, used: ByteCount) -> Usage {
  first = Map.of_pairs([(hours.containing(at), used)])
  Usage { peaks: first, lows: first, latest: used, latest_at: at }
}

pub fn Usage.add(edit self, at: Moment, used: ByteCount) {
  edit peak = @peaks.get_or_insert(hours.containing(at), used)
  peak = max(peak, used)
  edit low = @lows.get_or_insert(hours.containing(at), used)
  low = min(low, used)
  if at >= @latest_at { (@latest, @latest_at) = (used, at) }
}

fn Usage.forget_before(edit self, oldest: Hour) {
  @peaks.retain((hour, _) => hour >= oldest)
  @lows.retain((hour, _) => hour >= oldest)
}

pub type History {
  pub readonly usage: Usage,
  // As of the latest sample.
  pub readonly capacity: Capacity,
  // The largest in each hour. These are only drawn.
  pub readonly capacities: Map<Hour, Capacity>,
  // The hours in which a sample had no room left, and so couldn't show how much was wanted.
  pub readonly full_hours: Set<Hour>,
  // Every sample that it has been given, in that order, and the hour before which it may have
  // forgotten them. These are never stored.
  pub readonly samples: ProofOnly<List<Sample>>,
  kept_from: ProofOnly<Hour>,
}
  claim shows_latest(@samples, @usage, @capacity)
  claim has_real_peaks(@samples, @usage)
  claim misses_no_peak(@samples, @usage, @kept_from)

// The capacity and the latest usage are the newest sample's. Of two as new, it's the later one.
spec fn shows_latest(samples: [Sample], usage: Usage, capacity: Capacity) -> Bool {
  opaque

  any index, latest in samples {
    latest.capacity == capacity
      and latest.used == usage.latest
      and latest.at == usage.latest_at
      and every other, next in samples {
        next.at < latest.at or (next.at == latest.at and other <= index)
      }
  }
}

// Each hour's peak is one of its samples.
spec fn has_real_peaks(samples: [Sample], usage: Usage) -> Bool {
  opaque

  every hour, peak in usage.peaks {
    any next in samples { hours.containing(next.at) == hour and next.used == peak }
  }
}

// No sample is above its hour's peak, unless that hour has been forgotten.
spec fn misses_no_peak(samples: [Sample], usage: Usage, kept_from: Hour) -> Bool {
  opaque

  every next in samples {
    hours.containing(next.at) < kept_from
      or (usage.peaks.get(hours.containing(next.at)) is some(peak) and next.used <= peak)
  }
}

pub fn History.new(first: Sample) -> History {
  claim result.samples == [first]

  History {
    usage: Usage.new(first.at, first.used),
    capacity: first.capacity,
    capacities: Map.of_pairs([(hours.containing(first.at), first.capacity)]),
    full_hours: if first.used >= first.capacity {
      Set.of([hours.containing(first.at)])
    } else {
      Set()
    },
    samples: proof_only([first]),
    kept_from: proof_only(Int.min_value()),
  }
}

pub fn History.add(edit self, next: Sample) {
  claim @samples == old @samples + [next] and @kept_from == old @kept_from

  @samples = proof_only(@samples + [next])
  if next.at >= @usage.latest_at { @capacity = next.capacity }
  @usage.add(next.at, next.used)
  edit largest = @capacities.get_or_insert(hours.containing(next.at), next.capacity)
  largest = max(largest, next.capacity)
  if next.used >= next.capacity { @full_hours.add(hours.containing(next.at)) }
}

pub fn History.forget_before(edit self, oldest: Hour) {
  claim @samples == old @samples and @kept_from == max(old @kept_from, oldest)

  @kept_from = proof_only(max(@kept_from, oldest))
  @usage.forget_before(oldest)
  @capacities.retain((hour, _) => hour >= oldest)
  @full_hours.retain(hour => hour >= oldest)
}

// Adding capacity never counts as a fall in usage: whatever capacity a sample reports, it leaves
// the same usage behind.
pub fn capacity_leaves_usage_alone(
  history: History,
  next: Sample,
  other: Capacity,
) -> ProofOnly<Bool> {
  claim result

  var as_reported = history, resized = history
  as_reported.add(next)
  resized.add(Sample { ..next, capacity: other })
  proof_only(
    identical(as_reported.usage, resized.usage)
      and identical(History.new(next).usage, History.new(Sample { ..next, capacity: other }).usage),
  )
}
