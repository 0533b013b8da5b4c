fn sample_at(minute: Int, used: ByteCount, capacity: Capacity) -> Sample {
  Sample { disk: "a", used, capacity, at: Moment.epoch() + 1m * minute }
}

test "each hour keeps its peak, and the newest sample is the latest in any order" {
  samples = [sample_at(10, 70, 100), sample_at(50, 20, 100), sample_at(60, 30, 200)]
  var history = History.new(samples[each(0..3)])
  for next in each(samples[..].sorted_by(it => it.at), samples.reversed()) { history.add(next) }

  expect history.usage.peaks == Map.of_pairs([(0, 70), (1, 30)])
  expect history.usage.latest == 30 and history.capacity == 200
}
