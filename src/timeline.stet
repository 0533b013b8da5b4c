// Lays a disk's hourly peaks out by the local clock, so that days can be compared hour by hour.
// Nightly jobs keep to the local clock, and move when it's changed for the summer.
import zone { Zone }
import ./history { Usage }
import ./hours { Hour, LocalHour, Span }
import ./sample { ByteCount }

// A gap of up to this many hours between samples is filled with a straight line.
const max_gap_hours = 6

pub type Timeline {
  // This is a local midnight.
  pub readonly start: LocalHour,
  // The peak of each hour from `start`, as far as the latest sample. Where it's none, it's unknown.
  pub readonly peaks: List<Int?>,
  // How far below its peak each hour's lowest sample was.
  pub readonly dips: List<Int> = [],
  // What's left out of all learning, in local hours: the cleanups that are marked as unusual, and
  // the surges that `leaving_out` was given.
  cleanups: List<Span> = [],
  surges: List<Span> = [],
}

// Whether this hour has a sample, or lies between two that are at most six hours apart.
pub spec fn is_watched(usage: Usage, local_zone: Zone, hour: Int) -> Bool {
  any before: Int, after: Int {
    before <= hour <= after <= before + 6
      and has_sample(usage, local_zone, before)
      and has_sample(usage, local_zone, after)
  }
}

spec fn has_sample(usage: Usage, local_zone: Zone, hour: Int) -> Bool {
  opaque

  any sampled, _ in usage.peaks { hours.to_local(sampled, local_zone) == hour }
}

pub fn Timeline.new(usage: Usage, local_zone: Zone, unusual: [Span] = []) -> Timeline {
  claim hours.of_day(result.start) == 0
  claim every index, peak in result.peaks {
    peak is none or is_watched(usage, local_zone, result.start + index)
  }

  measured = usage.peaks
    .map((hour, peak) => (hours.to_local(hour, local_zone), peak, peak - usage.lows[hour]))
    .sorted()
  (first, _, _) = measured.first() else return Timeline { start: 0, peaks: [] }
  var timeline = Timeline { start: first - hours.of_day(first), peaks: [] }
  prove every each in measured { has_sample(usage, local_zone, each.0) }
  for (hour, peak, dip) in measured {
    invariant timeline.start == first - hours.of_day(first)
    invariant timeline.peaks.is_empty()
      or has_sample(usage, local_zone, timeline.start + timeline.peaks.size - 1)
    invariant every index, known in timeline.peaks {
      known is none or is_watched(usage, local_zone, timeline.start + index)
    }

    timeline.push(hour - timeline.start, peak, dip)
  }

  timeline.cleanups = unusual.map(span => to_local(span, local_zone))
  timeline
}

fn to_local(span: Span, local_zone: Zone) -> Span {
  // If the clock went back during it, it still has to take some time.
  from = hours.to_local(span.from, local_zone)
  Span { from, to: max(hours.to_local(span.to, local_zone), from + 1) }
}

// Nothing is learned from these `surges`, just as from an unusual cleanup. Deleting what a planned
// one brought is given as a surge too.
pub fn Timeline.leaving_out(self, surges: [Span], local_zone: Zone) -> Timeline {
  claim result.start == @start and result.peaks == @peaks

  local = surges.map(span => to_local(span, local_zone))
  Timeline { ..self, surges: @surges + local }
}

// Returns the timeline with the peaks of just these hours.
pub fn Timeline.only(self, kept: Set<Hour>, local_zone: Zone) -> Timeline {
  claim result.start == @start and result.peaks.size == @peaks.size
  claim every index, peak in result.peaks { peak is none or peak == @peaks[index] }

  local = Set.of(kept.map(hour => hours.to_local(hour, local_zone)))
  peaks = List.filled_by(@peaks.size, index => if local.has(@start + index) {
    @peaks[index]
  } else {
    none
  })

  Timeline { ..self, peaks }
}

// Whether a surge that's left out was going on between the peaks at these two indexes.
pub fn Timeline.has_surge(self, from: Int, to: Int) -> Bool {
  @surges.any(span => span.overlaps(Span { from: @start + from, to: @start + to }))
}

// Whether one was going on throughout.
pub fn Timeline.is_amid_surge(self, from: Int, to: Int) -> Bool {
  @surges.any(span => span.from <= @start + from and @start + to <= span.to)
}

// Whether there was an unusual cleanup, or a surge that's left out, between the peaks at these two
// indexes.
pub fn Timeline.is_left_out(self, from: Int, to: Int) -> Bool {
  between = Span { from: @start + from, to: @start + to }
  @cleanups.any(span => span.overlaps(between)) or @has_surge(from, to)
}

// Whether the hours from `start` up to `end` are all known, and none of them is left out.
pub fn Timeline.is_whole(self, start: Int, end: Int) -> Bool {
  not @is_left_out(start, end) and @peaks[start..end].all(peak => peak is not none)
}

// The lowest usage in the hour at this index, if it's known.
pub fn Timeline.low(self, index: Int) -> Int? { (try try @peaks.get(index)) - @dips[index] }

// The lowest peak that's known in the 24 hours from the index `start`.
pub fn Timeline.lowest_in_day(self, start: Int) -> Int? {
  List
    .filled_by(hours.per_day, hour => @peaks.get(start + hour) else none)
    .filter_map(peak => peak)
    .min()
}

// The lowest and the highest of the last week's peaks.
pub fn Timeline.last_week_bounds(self) -> (Int, Int)? {
  known = @peaks.last_items(hours.per_week).filter_map(peak => peak)
  (try known.min(), try known.max())
}

// How far usage rose between two indexes. It's none if either is unknown, or if anything that's
// left out came between them.
pub fn Timeline.rise(self, from: Int, to: Int) -> F64? {
  if @is_left_out(from, to) { return none }
  F64((try try @peaks.get(to)) - (try try @peaks.get(from)))
}

// Takes the amount for each hour off its peak, which may then be below zero.
pub fn Timeline.lowered(self, amount: fn(LocalHour) -> Int) -> Timeline {
  claim result.start == @start and result.peaks.size == @peaks.size
  claim every index, peak in result.peaks { (peak is none) == (@peaks[index] is none) }

  peaks =
    List.filled_by(@peaks.size, index => @peaks[index].map(peak => peak - amount(@start + index)))
  Timeline { start: @start, peaks, dips: @dips, cleanups: @cleanups, surges: @surges }
}

// Takes these amounts off the first hours' peaks. Their lows come down only if they have to.
pub fn Timeline.without_tops(self, amounts: [F64]) -> Timeline {
  claim result.start == @start and result.peaks.size == @peaks.size
  claim every index, peak in result.peaks { (peak is none) == (@peaks[index] is none) }

  tops = List.filled_by(@peaks.size, index => {
    (amounts.get(index) else 0.0).round().to_int_clamped(0, @peaks[index] else 0)
  })

  dips = List.filled_by(@dips.size, index => max(@dips[index] - tops[index], 0))
  Timeline { ..@lowered(hour => tops[hour - @start]), dips }
}

// An hour that the clock repeats comes twice, and keeps the second peak, which is the higher.
fn Timeline.push(edit self, index: Int, peak: ByteCount, dip: Int) {
  // The only hours that become known are this one, and a short gap before it.
  claim @start == old @start and @peaks.size == index + 1
  claim every at, known in @peaks {
    known is none
      or at == index
      or (at < (old @peaks).size and (old @peaks)[at] is not none)
      or (0 < (old @peaks).size <= at and index - (old @peaks).size < 6)
  }

  @peaks.truncate(index)
  gap = index - @peaks.size + 1
  before = @peaks.last() else none
  for step in 1..gap {
    @peaks.push(
      if before is some(from) and gap <= max_gap_hours {
        some(from + (peak - from) * step / gap)
      } else {
        none
      }
    )
  }

  @peaks.push(peak)
  @dips.grow_to(index + 1, 0)
  @dips[index] = dip
}
