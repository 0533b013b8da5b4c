// Tells one-time jumps from the ordinary changes in a disk's usage from day to day.
import ./sample { max_bytes }

// Bytes in a day. Taking out a weekly cycle can move each of two peaks by up to a whole disk.
pub type Change = Int where -3 * max_bytes <= it <= 3 * max_bytes

// It takes three changes to outvote one.
pub const min_changes = 3

// A jump that comes more often than this isn't a one-time jump, but the way that the disk grows.
const max_jumps = 2

// A jump may take 48 hours, and so show in this many daily changes in a row.
pub const max_jump_days = 3

// Returns the winsorized mean: the changes of the largest jumps each way count as no more than the
// next one in. A median would resist jumps too, but would miss growth that comes in steps.
pub fn steady_rate(changes: [Change]) -> Change {
  require changes.size >= min_changes

  // However large one jump is, or two among five changes or more, the rate stays within the range
  // of the other changes.
  spec outvoted = if changes.size >= 5 { 2 } else { 1 }
  claim every limit: Int {
    if changes.count(change => change > limit) <= outvoted { result <= limit }
  }

  claim every limit: Int {
    if changes.count(change => change < limit) <= outvoted { result >= limit }
  }

  // Nor can a jump that shows in three changes in a row, among seven or more.
  claim every limit: Int, first: Int {
    if changes.size >= 7
        and every day, change in changes { change <= limit or first <= day < first + 3 } {
      result <= limit
    }
  }

  claim every limit: Int, first: Int {
    if changes.size >= 7
        and every day, change in changes { change >= limit or first <= day < first + 3 } {
      result >= limit
    }
  }

  negated: List<Change> = changes.map(change => -change)
  (low, high) = (-highest_ordinary(negated), highest_ordinary(changes))
  prove every limit: Int {
    negated.count(change => change > -limit) == changes.count(change => change < limit)
  } by {
    count_negated(changes, negated, limit)
  }

  prove every limit: Int, first: Int {
    if every day, change in changes { change <= limit or first <= day < first + 3 } {
      is_within_three(changes, limit, first)
    }
  }

  prove every limit: Int, first: Int {
    if every day, change in changes { change >= limit or first <= day < first + 3 } {
      is_within_three(negated, -limit, first)
    }
  }

  var total = i128(0)
  for done, change in changes {
    invariant low * done <= total <= high * done

    total += change.clamp(low, high)
  }

  // Rounding down could miss a peak that fills the disk exactly.
  Change((total + changes.size - 1).floor_div(changes.size))
}

// Returns the highest change that's left when the largest rises are set aside as jumps.
fn highest_ordinary(changes: [Change]) -> Change {
  require not changes.is_empty()

  claim every limit: Int {
    if must_be_jumps(changes, limit) { result <= limit }
  }

  var highest = changes.max() else panic("there are changes")
  for done, change in changes {
    invariant every earlier in changes[..done] {
      if must_be_jumps(changes, earlier) { highest <= earlier }
    }

    if change < highest and are_jumps_above(changes, change) { highest = change }
  }

  prove every limit: Int {
    if must_be_jumps(changes, limit) { highest <= limit }
  } by {
    next_change_down(changes, limit)
  }

  highest
}

// Whether the changes above `limit` are few and short enough to be one-time jumps.
fn are_jumps_above(changes: [Change], limit: Int) -> Bool {
  claim if must_be_jumps(changes, limit) { result }

  var jumps = 0, days = 0, days_in_a_row = 0
  for day, change in changes {
    invariant days == changes[..day].count(earlier => earlier > limit)
    invariant jumps <= days and 0 <= days_in_a_row <= days
    invariant every first: Int {
      if is_within_three(changes, limit, first) {
        days <= (day - first).clamp(0, 3)
          and 2 * jumps - min(days_in_a_row, 1) <= (day - first).clamp(0, 4)
      }
    }

    days_in_a_row = if change > limit { days_in_a_row + 1 } else { 0 }
    if days_in_a_row > 0 { days += 1 }
    if days_in_a_row == 1 { jumps += 1 }
    if days_in_a_row > max_jump_days { return false }
  }

  jumps <= max_jumps and 2 * days < changes.size
}

// Whether all the changes above `limit` are among the three that begin at `first`.
spec fn is_within_three(changes: [Change], limit: Int, first: Int) -> Bool {
  every day, change in changes { change <= limit or first <= day < first + 3 }
}

// What `steady_rate` claims to resist, if it's all that's above `limit`.
spec fn must_be_jumps(changes: [Change], limit: Int) -> Bool {
  spec count = changes.count(change => change > limit)
  (count <= 2 and 2 * count < changes.size)
    or (changes.size >= 7 and any first: Int { is_within_three(changes, limit, first) })
}

// Lowering `limit` to the nearest change leaves the same changes above it.
proof fn next_change_down(changes: [Change], limit: Int) {
  claim if must_be_jumps(changes, limit) {
    any change in changes { change <= limit and must_be_jumps(changes, change) }
  }

  if must_be_jumps(changes, limit) {
    if changes.filter(change => change <= limit).max() is some(nearest) {
      prove every change in changes { (change > nearest) == (change > limit) }
    }
  }
}

proof fn count_negated(changes: [Change], negated: [Change], limit: Int) {
  require negated.size == changes.size, every day, change in changes { negated[day] == -change }

  claim negated.count(change => change > -limit) == changes.count(change => change < limit)

  if changes.size > 0 {
    count_negated(changes[..changes.size - 1], negated[..changes.size - 1], limit)
  }
}
