// Finds the falls in a disk's usage, so that the user can point at one.
import ./history { Usage }
import ./hours { Hour, Span }
import ./sample { ByteCount }

// `freed` is measured between hourly peaks, so it leaves out what filled up again within the hour.
pub data Cleanup { span: Span, freed: Int, is_unusual: Bool }

// Returns the cleanups, oldest first. Falls that follow one another are one cleanup. A fall that's
// in an `unusual` span is found however small it is, so that its mark can be taken off again.
pub fn find(usage: Usage, unusual: [Span]) -> List<Cleanup> {
  peaks = usage.peaks.map((hour, peak) => (hour, peak)).sorted()
  threshold = least_fall(peaks)
  var found = List<Cleanup>()
  for index in 1..peaks.size {
    ((from, before), (to, after)) = (peaks[index - 1], peaks[index])
    fall = Cleanup {
      span: Span { from, to },
      freed: before - after,
      is_unusual: unusual.any(span => span.overlaps(Span { from, to })),
    }

    if fall.freed <= threshold and not fall.is_unusual { continue }
    if edit found.last() is some(last) and last.span.to == from {
      last.span.to = to
      last.freed += fall.freed
      last.is_unusual = last.is_unusual or fall.is_unusual
    } else {
      found.push(fall)
    }
  }

  found
}

// These may be longer than their marks, since a cleanup can be marked before it's over.
pub fn unusual_spans(found: [Cleanup]) -> List<Span> {
  found.filter(cleanup => cleanup.is_unusual).map(cleanup => cleanup.span)
}

// A fall is only noise unless it's over a tenth of a usual day's range, and a thousandth of the
// usage.
fn least_fall(peaks: [(Hour, ByteCount)]) -> Int {
  falls = peaks.chunks(hours.per_day).map(day => {
    sizes = day.map(((_, peak)) => peak).sorted()
    highest = sizes[sizes.size - 1]
    max((highest - sizes[0]) / 10, highest / 1000)
  })

  falls.sorted()[(falls.size - 1) / 2]
}
