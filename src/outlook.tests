import ./disks { gib, monday, sample_at, usual, utc }

// A `usual` disk, which holds 100 GiB at first, and whose peaks are at 01:00.
fn outlook_of(name: Str, hour_count: Int, capacity_gib: Int) -> Outlook {
  var history = History.new(sample_at(0, usual(0)))
  for hour in 1..hour_count {
    history.add(sample_at(hour, usual(hour), capacity_gib * gib))
  }

  Outlook.new(name, history, utc(), monday + hour_count - 1)
}

test "the first peak that won't fit is the overflow, though the cleanup brings it down again" {
  // At 20:00 on day 7 it holds 100 + 23.5 + 60 GiB, and the peak before that was 181.125 GiB.
  outlook = outlook_of("a", 5 * 24 + 6, 183)
  expect outlook.verdict == :overflows(monday + 7 * 24 + 20)
  expect outlook.forecast is some(known) and known.peaks[3 * 24] < 130 * gib
}

test "a peak that leaves no room is an overflow" {
  expect outlook_of("a", 5 * 24 + 6, 184).verdict == :overflows(monday + 8 * 24)
}

test "with too little history a disk is unknown, or else full" {
  expect outlook_of("a", 72, 5000).verdict == :unknown
  expect outlook_of("a", 72, 150).verdict == :full and outlook_of("a", 72, 150).forecast is none
}

test "disks are ranked by their first overflow, and then by how near they come" {
  var outlooks = [
    ("new", 30, 170),
    ("roomy", 126, 5000),
    ("next month", 126, 260),
    ("tonight b", 126, 170),
    ("snug", 126, 500),
    ("tonight a", 126, 170),
    ("full", 126, 100),
  ].map(((name, hour_count, capacity)) => outlook_of(name, hour_count, capacity))
  rank(edit outlooks)
  expect outlooks.map(outlook => outlook.name).join(", ")
    == "full, tonight a, tonight b, next month, snug, roomy, new"
}

test "a disk that's enlarged keeps its forecast, and only overflows later" {
  enlarged_at = each(1, 60, 125)
  var history = History.new(sample_at(0, usual(0), 183 * gib))
  for hour in 1..126 {
    history.add(
      sample_at(hour, usual(hour), if hour < enlarged_at { 183 * gib } else { 366 * gib })
    )
  }

  (enlarged, before) = (Outlook.new("a", history, utc(), monday + 125), outlook_of("a", 126, 183))
  expect enlarged.forecast?.peaks == before.forecast?.peaks
  expect enlarged.verdict == :overflows(monday + (7 + 61) * 24 + 20)
}

test "no extra capacity makes a forecast out of too little history" {
  var outlook = outlook_of("a", 72, 150)
  outlook.try_extra(5000 * gib)
  expect outlook.verdict == :unknown
}
