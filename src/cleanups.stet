// Finds the falls in a disk's usage, so that the user can point at one.
import ./history { Usage }
import ./hours { Hour, Span }
import ./noise { whole_noise_floor }
import ./sample { ByteCount }

// `freed` is measured between hourly peaks, so it leaves out what filled up again within the hour.
pub data Cleanup { span: Span, freed: Int, is_unusual: Bool }

// A sharp fall is more than noise within an hour. A slow one may add up to more.
type Pace = sharp | slow | no_fall

// Returns the cleanups, oldest first. Falls that follow one another at the same pace are one
// cleanup, so a sharp one stands apart on a disk that's slowly shrinking. A fall that's in an
// `unusual` span is found however small it is, so that its mark can be taken off again.
pub fn find(usage: Usage, unusual: [Span]) -> List<Cleanup> {
  peaks = usage.peaks.map((hour, peak) => (hour, peak)).sorted()
  threshold = least_fall(peaks)
  steps = List.filled_by(peaks.size - 1, index => {
    ((from, before), (to, after)) = (peaks[index], peaks[index + 1])
    span = Span { from, to }
    Cleanup { span, freed: before - after, is_unusual: unusual.any(mark => mark.overlaps(span)) }
  })

  steps
    .chunks_by(step => pace_of(step, threshold))
    .map(run => joined(run))
    .filter(cleanup => cleanup.freed > threshold or cleanup.is_unusual)
}

fn pace_of(step: Cleanup, threshold: Int) -> Pace {
  if step.freed > threshold { return :sharp }
  if step.freed > 0 or step.is_unusual { :slow } else { :no_fall }
}

fn joined(steps: [Cleanup]) -> Cleanup {
  Cleanup {
    span: Span { from: steps[0].span.from, to: steps[steps.size - 1].span.to },
    freed: steps.sum(step => step.freed),
    is_unusual: steps.any(step => step.is_unusual),
  }
}

// These may be longer than their marks, since a cleanup can be marked before it's over.
pub fn unusual_spans(found: [Cleanup]) -> List<Span> {
  found.filter(cleanup => cleanup.is_unusual).map(cleanup => cleanup.span)
}

// A fall is only noise unless it's over a tenth of a usual day's range, and a thousandth of the
// usage.
pub fn least_fall(peaks: [(Hour, ByteCount)]) -> Int {
  falls = peaks.chunks(hours.per_day).map(day => {
    sizes = day.map(((_, peak)) => peak).sorted()
    highest = sizes[sizes.size - 1]
    max((highest - sizes[0]) / 10, whole_noise_floor(highest))
  })

  falls.sorted()[(falls.size - 1) / 2]
}
