import ./testing/disks { gib, history_of, monday, step, usual }

fn span(from: Int, to: Int) -> Span { Span { from: monday + from, to: monday + to } }

test "each night's cleanup is found, and so is a purge in the afternoon" {
  history = history_of(60, hour => usual(hour) + step(hour, 45, -30 * gib))
  found = find(history.usage, [span(44, 45)])
  expect found.map(cleanup => cleanup.span)
    == [span(1, 2), span(25, 26), span(44, 45), span(49, 50)]
  expect found.map(cleanup => cleanup.is_unusual) == [false, false, true, false]
  expect found[2].freed == 30 * gib - gib / 8
}

test "a cleanup that takes hours is one cleanup" {
  history = history_of(20, hour => (100 - 10 * (hour - 5).clamp(0, 3)) * gib)
  expect find(history.usage, [])
    == [Cleanup { span: span(5, 8), freed: 30 * gib, is_unusual: false }]
}

test "noise isn't a cleanup, unless it has been marked as one" {
  history = history_of(100, hour => 100 * gib + hour % 2 * 4096)
  expect find(history.usage, []).is_empty()
  expect find(history.usage, [span(7, 8)]).map(cleanup => cleanup.span) == [span(7, 8)]
}

test "one sample has no cleanup" { expect find(history_of(1, usual).usage, []).is_empty() }

test "a cleanup that takes all night is found" {
  history = history_of(48, hour => (100 + 5 * (hour % 24 - 12).abs()) * gib)
  expect find(history.usage, []).map(cleanup => cleanup.span) == [span(0, 12), span(24, 36)]
}

type HourCount = Int where 1 <= it <= 20

test "a nightly cleanup is found and can be marked, however long it takes" (
  length: HourCount,
  marked_after: HourCount,
) {
  history = history_of(96, hour => 160 * gib - min(hour % 24, length) * 60 * gib / length)
  found = find(history.usage, [span(24, 24 + min(marked_after, length))])
  expect found == List.filled_by(4, day => Cleanup {
    span: span(day * 24, day * 24 + length),
    freed: 60 * gib,
    is_unusual: day == 1,
  })
}

test "a purge of a disk that's slowly shrinking can be marked by itself" {
  history = history_of(96, hour => 500 * gib - hour * gib + step(hour, 50, -100 * gib))
  expect unusual_spans(find(history.usage, [span(49, 50)])) == [span(49, 50)]
}
