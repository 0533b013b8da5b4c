import ./disks { at }

fn line_at(moment: Moment, used: Int) -> Text { "a,{used},100,{moment}" }

test "a bad line is counted, and the lines after it are still read" {
  var feed = Feed.new(at(0))
  for line in [sample.header, "oops", line_at(at(0), 7)] { feed.add_line(line) }
  expect feed.bad_line_count == 1 and feed.disks["a"].usage.latest == 7
  expect feed.last_bad_line == BadLine { number: 2, problem: :bad_columns }
}

test "a sample from the future is refused, unless it's only a few minutes ahead" {
  var feed = Feed.new(at(0))
  feed.add_line(line_at(at(0) + 5m, 1))
  feed.add_line(line_at(at(0) + each(6m, 1_000_000h), 2))
  expect feed.disks["a"].usage.latest == 1 and feed.last_bad_line?.problem == :future
}

test "a replay leaves out what came later, without complaint" {
  var feed = Feed.new(at(0), is_replay: true)
  for line in [line_at(at(0), 1), line_at(at(0) + 1s, 2), line_at(at(9), 3)] { feed.add_line(line) }
  expect feed.disks["a"].usage.latest == 1 and feed.bad_line_count == 0
}

test "only the last 29 days are read" {
  var feed = Feed.new(at(29 * 24))
  for hour in 0..3 { feed.add_line(line_at(at(hour), 1)) }
  expect feed.disks["a"].usage.peaks.size == 2 and feed.bad_line_count == 0
}
