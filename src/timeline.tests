import zone

fn timeline_of(peaks: [(Int, ByteCount)], rule: Str = "UTC0") -> Timeline {
  var usage = Usage.new(hours.start(peaks[0].0), peaks[0].1)
  for (hour, peak) in peaks { usage.add(hours.start(hour), peak) }
  Timeline.new(usage, zone.parse_posix(rule) else panic("that's a zone"))
}

test "a short gap is filled, and a long one stays unknown" {
  timeline = timeline_of([(38, 5), (25, 10), (31, 70)])
  expect timeline.start == 24
  expect timeline.peaks.map(peak => peak else -1)
    == [-1, 10, 20, 30, 40, 50, 60, 70, -1, -1, -1, -1, -1, -1, 5]
}

test "days start at local midnight" {
  timeline = timeline_of([(15, 1)], "JST-9")
  expect timeline.start == 24 and timeline.peaks == [some(1)]
}

test "an hour that the clock repeats keeps its higher peak" {
  // In this zone, 02:00 came twice on 25 October 1970, at 00:00 and 01:00 UTC.
  midnight = 297 * 24
  timeline = timeline_of([(midnight, 9), (midnight + 1, 4)], "CET-1CEST,M3.5.0,M10.5.0/3")
  expect timeline.peaks == [none, none, some(9)]
}
