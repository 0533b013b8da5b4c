// Sums up a list of amounts. An amount that's none is unknown, as it is in a gap between samples.

// Of two middle values it takes the higher, since a missed overflow costs more than an early one.
pub fn median(values: [F64]) -> F64 {
  require not values.is_empty()

  values.sorted_by(value => value)[values.size / 2]
}

// The same, but it takes the lower of the two.
pub fn lower_median(values: [F64]) -> F64 {
  require not values.is_empty()

  values.sorted_by(value => value)[(values.size - 1) / 2]
}

pub fn lowest(values: [F64]) -> F64 { values.min_by(value => value) else panic("it has values") }

pub fn highest(values: [F64]) -> F64 { values.max_by(value => value) else panic("it has values") }

// The same, or 0 if there are no values.
pub fn highest_or_zero(values: [F64]) -> F64 { values.max_by(value => value) else 0.0 }

pub fn lowest_if_all_known(values: [F64?]) -> F64? {
  var low = F64.infinity()
  for value in values { low = min(low, try value) }
  low
}

pub fn highest_of_known(values: [F64?]) -> F64? {
  try values.filter_map(value => value).max_by(value => value)
}

pub fn median_of_known(values: [F64?]) -> F64? {
  known = values.filter_map(value => value)
  if known.is_empty() { none } else { median(known) }
}

test "the median of an even number of values is the higher of the middle two" {
  expect median([4.0, 1.0, 3.0, 2.0]) == 3.0 and median([3.0, 1.0, 2.0]) == 2.0
}

test "the lower median of an even number of values is the lower of the middle two" {
  expect lower_median([4.0, 1.0, 3.0, 2.0]) == 2.0 and lower_median([3.0, 1.0, 2.0]) == 2.0
}

test "an unknown value is skipped, unless all have to be known" {
  values: List<F64?> = [some(2.0), none, some(1.0)]
  expect highest_of_known(values) == 2.0 and median_of_known(values) == 2.0
  expect lowest_if_all_known(values) is none and lowest_if_all_known(values[2..]) == 1.0
}
