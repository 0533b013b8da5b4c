// Learns the rises that are larger on one weekday than on the others, as a full backup is.
import ./hours
import ./rises
import ./shape { median }
import ./weekly { min_repeats }

// Returns what's expected at each hour of the week, counting from the first of `held`. A rise has
// to be over `least` larger than the other days'.
pub fn learn(held: [F64], least: F64) -> List<F64> {
  List.filled_by(hours.per_week, first => size_of(held, first, least) else 0.0)
}

// Returns the size that three weeks have reached at this hour, each above the days around it.
fn size_of(held: [F64], first: Int, least: F64) -> F64? {
  var tops = List<F64>()
  for start in first..held.size by hours.per_week {
    top = held[start]
    if top > 0.0 and top > usual_top(held, start, start + 1) + least { tops.push(top) }
  }

  try tops.sorted_by(top => -top).get(min_repeats - 1)
}

// The largest rise near these hours, on a usual one of the seven days around them.
fn usual_top(held: [F64], from: Int, to: Int) -> F64 {
  var tops = List<F64>()
  for days in -3..=3 {
    shift = days * hours.per_day
    if 0 < to + shift and from + shift < held.size {
      tops.push(rises.largest_near(held, from + shift, to + shift))
    }
  }

  median(tops)
}
