// A disk grows by what its weekly purges leave behind. If it's filling faster than that, the rest
// piles up until the next purge, and has to fit until then. This works out how fast.
import ./copies
import ./hours { LocalHour }
import ./jumps { Change }
import ./purges { Purge }
import ./timeline { Timeline }
import ./weekly { Cycle }

// Returns how many bytes a day pile up beyond the growth and the `cycle`: enough to get as high as
// in the last week, or its pace of late if that's more. `jobless` has had the jobs taken out, and
// `fitted` is the growth that its days showed.
pub fn find(jobless: Timeline, cycle: Cycle, purge: Purge, fitted: Change) -> F64? {
  kept = purge.bound(fitted)
  (lowest, highest) = try jobless.last_week_bounds()
  last_week = min(F64(fitted - kept), (F64(highest - lowest) - cycle.weekly_swell) / 7.0)
  lately = gain_of_late(cycle.remove_from(jobless), cycle.cut, purge.hour, kept)
  max(max(last_week, (lately else F64(kept)) - F64(kept)), 0.0)
}

// How many bytes the disk has gained on each of four days, at least. One jump can't reach into all
// of those. They're the last four, or any since the purge that are cut at the hour `cut`, where an
// uneven swell or a one-time fall can't hide the pace.
fn gain_of_late(timeline: Timeline, cut: Int, purged_at: LocalHour, usual: Int) -> F64? {
  (latest, purged) = (timeline.peaks.size - 2, purged_at - timeline.start)
  starts = [latest - 4 * hours.per_day, purged + hours.of_day(cut - purged)]
  try starts.filter_map(start => kept_pace(timeline, start, latest, usual)).max_by(rise => rise)
}

// Returns the fourth highest daily rise, or the fifth if those four were only two copies.
fn kept_pace(timeline: Timeline, start: Int, end: Int, usual: Int) -> F64? {
  var days = List<(Int, F64)>()
  for from in start..=end - hours.per_day by hours.per_day {
    days.push((from, timeline.rise(from, from + hours.per_day) else continue))
  }

  days.sort_by(((_, rise)) => -rise)
  highest = days.first_items(copies.max_days).map(((from, _)) => from)
  (_, pace) = try days.get(if copies.are_two(timeline, highest, F64(usual)) { 4 } else { 3 })
  pace
}
