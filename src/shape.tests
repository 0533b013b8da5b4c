import ./testing/disks { gib, history_of, step, swell, usual, utc }

fn shape_of(hour_count: Int, used: fn(Int) -> Int) -> Shape? {
  learn(Timeline.new(history_of(hour_count, used).usage, utc()), 3 * gib)
}

fn is_usual(learned: Shape?) -> Bool {
  learned is some(shape) and every hour in 0..24 { shape.height_at(hour) == F64(swell(hour)) }
}

test "four whole days give the shape, without the growth" {
  expect is_usual(shape_of(96, usual))
  expect shape_of(95, usual) is none
}

test "a day with a jump in it doesn't bend the shape" {
  (from, size) = (each(1..96), each(-90, 500) * gib)
  expect is_usual(shape_of(96, hour => usual(hour) + step(hour, from, size)))
}

test "an old shape is forgotten within a week" {
  expect is_usual(
    shape_of(28 * 24, hour => usual(hour) + if hour < 21 * 24 { swell(hour) } else { 0 })
  )
}

test "a peak that wanders keeps its height" {
  shape = shape_of(7 * 24, hour => {
    usual(hour) - swell(hour) + if hour % 24 == 10 + hour / 24 { 80 * gib } else { 0 }
  })

  expect shape?.swell() == F64(80 * gib)
}
