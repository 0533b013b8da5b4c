// Times for the tests of a month of samples, which count in minutes from `disks.monday`.
import ../hours { Hour }
import ./disks { at, gib, monday }

pub const day = 24 * 60
pub const week = 7 * day

// A time in January 2027. The 4th and the 11th are Mondays.
pub fn january(date: Int, hour: Int, minute: Int = 0) -> Int {
  (24 + date) * day + hour * 60 + minute
}

pub const wednesday = january(13, 10)

pub fn moment(minute: Int) -> Moment { at(0) + 1m * minute }

pub fn hour_of(minute: Int) -> Hour { monday + minute / 60 }

// How much of `size` has come, if it comes evenly over `length` minutes beginning at `from`.
pub fn ramp(minute: Int, from: Int, length: Int, size: Int) -> Int {
  size * (minute - from).clamp(0, length) / length
}

// What has come at `pace` GiB an hour since `from`, for at most `length` hours.
pub fn gained(minute: Int, from: Int, pace: Int, length: Int = 1000) -> Int {
  ramp(minute, from, length * 60, length * pace * gib)
}

pub type HourOfDay = Int where 0 <= it < 24
pub type HourOfWeek = Int where 0 <= it < 7 * 24
pub type MinuteOfWeek = Int where 0 <= it < week
pub type HoursOfHistory = Int where 6 * 24 <= it <= 29 * 24
