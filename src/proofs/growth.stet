// Why one jump can't move a disk's growth: at each hour, it's in at most three changes in a row.
part of growth

// The upper half of `resists_jumps`.
spec fn is_no_faster(growth: Int, timeline: Timeline) -> Bool {
  opaque

  every first: Int, jump: Int, low: Int, high: Int {
    if has_eight_days(timeline, first) and is_steady_but_for(timeline, jump, low, high) {
      growth <= high
    }
  }
}

// Whether these are changes of the timeline, and as many as its eight days give.
spec fn are_changes(days: [DailyChange], timeline: Timeline) -> Bool {
  are_in_order(days, timeline) and every first: Int {
    if has_eight_days(timeline, first) { days.size >= 7 }
  }
}

spec fn are_in_order(days: [DailyChange], timeline: Timeline) -> Bool {
  every day in days { is_change(day, timeline) } and every at, day in days {
    every later_at, later in days {
      later_at <= at or day.to + 24 * (later_at - at - 1) <= later.from
    }
  }
}

spec fn is_change(day: DailyChange, timeline: Timeline) -> Bool {
  0 <= day.from < day.to < timeline.peaks.size
    and (day.to - day.from) % 24 == 0
    and not timeline.is_left_out(day.from, day.to)
    and timeline.peaks[day.from] is some(before)
    and timeline.peaks[day.to] is some(after)
    and day.change == (after - before) / ((day.to - day.from) / 24)
}

// Only the first change that ends after the jump began, and the two after it, can have it in them.
proof fn jump_is_in_three(timeline: Timeline, days: [DailyChange], jump: Int, low: Int, high: Int) {
  require are_in_order(days, timeline), is_steady_but_for(timeline, jump, low, high)

  spec touched = days.find_where(day => day.to > jump) else 0
  claim every at, day in days { low <= day.change <= high or touched <= at < touched + 3 }
}
