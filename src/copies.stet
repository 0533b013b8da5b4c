// Recognizes copies, which are rises that are over within 12 hours. One that's going on at the hour
// where the days are cut shows in two of them, so two copies can be in most of a week's days.
import ./hours
import ./timeline { Timeline }

const max_hours = 12

// Two copies can be in this many days.
pub const max_days = 4

// Whether the days that begin at these indexes are the halves of two copies, on a disk that
// otherwise gains `usual` bytes a day.
pub fn are_two(timeline: Timeline, starts: [Int], usual: F64) -> Bool {
  [first, second, third, fourth] = starts.sorted() else return false
  if second - first != hours.per_day or fourth - third != hours.per_day { return false }

  // How far the disk rose in the two hours around the cut, on the nearby days that had no copy.
  var others = List<F64>()
  for cut in first - 2 * hours.per_day..=fourth + 3 * hours.per_day by hours.per_day {
    if cut != second and cut != fourth { others.push(rise_around(timeline, cut, 1) else continue) }
  }

  busiest = others.max_by(rise => rise) else return false
  [second, fourth].all(cut => is_under_way(timeline, cut, usual, busiest))
}

// Whether the extra gain of the days on each side of the `cut` came in one copy. Faster filling
// would be spread over both days alike.
fn is_under_way(timeline: Timeline, cut: Int, usual: F64, busiest: F64) -> Bool {
  end = min(cut + hours.per_day, timeline.peaks.size - 1)
  size = (timeline.rise(cut - hours.per_day, end) else return false) - 2.0 * usual
  if rise_around(timeline, cut, max_hours) is some(near)
      and (near - usual - size).abs() < size / 20.0 {
    return true
  }

  // An uneven swell can hide that all of it came that near the cut. But two hours bring a sixth of
  // a steady copy or more, or a twelfth if it began or ended in them.
  burst = (rise_around(timeline, cut, 1) else return false) - busiest
  size / 16.0 < burst < 1.25 * size
}

fn rise_around(timeline: Timeline, at: Int, reach: Int) -> F64? {
  timeline.rise(at - reach, at + reach)
}
