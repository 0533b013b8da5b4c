// A daily peak has to fit, though it comes at a different hour each day. Times are in minutes from
// `disks.monday`.
import ./outlook { Outlook }
import ./testing/disks { gib, monday, utc }
import ./testing/looks { look, overflows_between }
import ./testing/minutes { HourOfDay, day, january, wednesday }
import ./timeline { Timeline }
import ./weekly

// A disk that grows by a GiB a day, and holds 80 GiB more for half an hour at these hours of the
// day in turn. Wednesday's peak is the first that won't fit.
fn look_at_spikes(now: Int, starts: [Int], hour_count: Int = 29 * 24) -> Outlook {
  look(now, minute => {
    is_busy = minute % day / 30 == 2 * starts[minute / day % starts.size]
    100 * gib + (minute - january(13, 0)) * gib / day + if is_busy { 80 * gib } else { 0 }
  }, 180 * gib, hour_count: hour_count)
}

test "a peak that comes at a different hour each day is warned of before it comes" {
  disk = look_at_spikes(january(13, 7), [9, 12, 16, 10, 17, 14, 8, 11])
  expect overflows_between(disk, january(13, 8), january(13, 14))
}

type DaysOfHistory = Int where 8 <= it <= 29

test "a peak that wanders is expected in time, and only at an hour in which it has come" (
  starts: [HourOfDay; 6],
  hours_before: HourOfDay,
  day_count: DaysOfHistory,
) {
  today = starts[wednesday / day % starts.size]
  now = january(13, today - hours_before, -5)
  disk = look_at_spikes(now, starts.map(start => Int(start)), day_count * 24)
  expect disk.verdict is :overflows(hour) and starts.any(start => start == hour % 24)

  // A weekly habit, learned by chance, can hide the hour today or on the day that last had it.
  cycle = weekly.learn(Timeline.new(disk.history.usage, utc()))
  is_habit = [7, 13].any(
    date => starts.any(
      start => cycle.height_at(monday + january(date, start) / 60).abs() > F64(40 * gib)
    )
  )

  // The samples can't say at which of its hours the peak will come, so it may be a day early.
  expect overflows_between(disk, january(12, today), january(if is_habit { 14 } else { 13 }, today))
}

test "a peak that wanders may be warned of up to a day early" {
  disk = look_at_spikes(january(12, 2, 55), [1, 2, 0, 0, 3, 3], 28 * 24)
  expect overflows_between(disk, january(12, 3), january(13, 2))
}

test "an hour that three Wednesdays have gone without, by chance, is still expected to peak" {
  disk = look_at_spikes(january(13, 0, 55), [0, 1, 1, 1, 2, 2], 25 * 24)
  expect disk.verdict == :overflows(monday + january(13, 0) / 60)
  expect disk.forecast is some(known) and known.peaks[1] / gib == 180
}

test "an hour in which last Thursday peaked is expected, though three others went without it" {
  disk = look_at_spikes(january(12, 23, 55), [1, 0, 1, 1, 2, 2], 28 * 24)
  expect disk.verdict == :overflows(monday + january(13, 0) / 60)
}
