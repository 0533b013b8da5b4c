import ./hours { Span }
import ./testing/disks { gib, history_of, monday, step, swell, usual, utc }

fn fitted_growth(days: Int, used: fn(Int) -> Int) -> Change? {
  recorded = Timeline.new(history_of(days * 24, used).usage, utc())
  fit(recorded, weekly.learn(recorded))
}

test "the daily cycle isn't growth" {
  expect fitted_growth(each(4, 10, 29), usual) == 3 * gib
  expect fitted_growth(10, hour => 100 * gib + swell(hour)) == 0
  expect fitted_growth(10, hour => 100 * gib - hour * gib / 8 + swell(hour)) == -3 * gib
}

test "three days are too few to give a growth" { expect fitted_growth(3, usual) is none }

test "one jump, up or down and at any hour, isn't growth" {
  (from, size) = (each(1..96), each(-90, 500) * gib)
  expect fitted_growth(4, hour => usual(hour) + step(hour, from, size)) == 3 * gib
}

type HourOfMonth = Int where 0 <= it < 28 * 24

test "two jumps each way aren't growth" (ups: [HourOfMonth; 2], downs: [HourOfMonth; 2], size: u8) {
  expect fitted_growth(28, hour => {
    usual(hour)
      + ups.sum(from => step(hour, from, size * gib))
      + downs.sum(from => step(hour, from, -40 * gib))
  }) == 3 * gib
}

test "two jumps aren't growth, on the weekday that four weeks begin and end on" {
  expect fitted_growth(
    28,
    hour => usual(hour) + [145, 313].sum(from => step(hour, from, -40 * gib)),
  ) == 3 * gib
}

test "a step that comes every week is growth" {
  expect fitted_growth(29, hour => usual(hour) + (hour + 100) / 168 * 70 * gib) == 13 * gib
}

test "quiet weekends aren't a fall" {
  expect fitted_growth(each(8..=29), hour => {
    usual(hour) - if (hour - 2) / 24 % 7 >= 5 { swell(hour) } else { 0 }
  }) == 3 * gib
}

test "growth that sped up a week ago is taken at its new rate" {
  expect fitted_growth(28, hour => usual(hour) + max(hour - 21 * 24, 0) * gib) == 27 * gib
}

test "a jump of two days isn't growth, though a cleanup in the same week is marked as unusual" {
  (jumped_at, marked_at) = (each(21..25) * 24 + 12, monday + 27 * 24 + 1)
  history = history_of(28 * 24, hour => usual(hour) + (hour - jumped_at).clamp(0, 48) * 5 * gib)
  recorded = Timeline.new(history.usage, utc(), [Span { from: marked_at, to: marked_at + 1 }])
  expect fit(recorded, weekly.learn(recorded)) == 3 * gib
}
