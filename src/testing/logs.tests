// Made-up log disks, which fill steadily and are purged once a week. Times are in minutes from
// `disks.monday`.
import ./disks { gib, swell }
import ./minutes { MinuteOfWeek, day, january, week }

// Gains `gain` GiB a day, and is purged of 280 GiB on Mondays at 03:00. The purge on 11 January
// leaves `left` GiB.
pub fn log_disk(minute: Int, gain: Int, left: Int) -> Int {
  since = minute - january(11, 3)
  left * gib + since * gain * gib / day - since.floor_div(week) * 280 * gib
}

pub type DailyGib = Int where 10 <= it <= 70

// A log disk that gains its own amount in each week, and is always purged back to 500 GiB.
pub data Logs { gains: [DailyGib; 6], purged_at: MinuteOfWeek, swells: Bool }

pub fn Logs.used(self, minute: Int) -> Int {
  since = minute - @purged_at
  500 * gib
    + since % week * @gains[since / week % 6] * gib / day
    + if @swells { swell(minute / 60) } else { 0 }
}

// Whether it's filling over twice as fast as it did in the week before, which may be a surge.
pub fn Logs.has_doubled(self, now: Int) -> Bool {
  this_week = (now - @purged_at) / week
  @gains[this_week % 6] > 2 * @gains[(this_week - 1) % 6]
}
