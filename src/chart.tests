import ./history { History }
import ./testing/disks { gib, monday, sample_at, utc }

// The rows of the plot that hold red dots.
fn red_rows(frame: Frame) -> Int {
  frame.runs()[..frame.rows - rows_below].count(row => row.any(run => run.style.color == :red))
}

test "a peak that lasts one hour shows on a chart of any width" {
  var history = History.new(sample_at(0, gib))
  for hour in 1..50 {
    history.add(sample_at(hour, if hour == 30 { 1000 * gib } else { gib }))
  }

  var frame = Frame.new((each(10, 11, 40, 80, 400), 10))
  draw(edit frame, Outlook.new("a", history, utc(), monday + 49), monday + 49, utc())
  expect red_rows(frame) == 1
}

test "a disk that's always exactly full, or empty, can be drawn" {
  history = History.new(sample_at(0, each(0, 1, 1 << 59), each(1, 1 << 59)))
  var frame = Frame.new((80, 10))
  draw(edit frame, Outlook.new("a", history, utc(), monday), monday, utc())
  expect frame.text().contains("Mon")
}
