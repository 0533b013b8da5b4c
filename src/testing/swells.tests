// Made-up disks that swell every day. Times are in minutes from `disks.monday`.
import random
import ./disks { gib, swell }
import ./minutes { day, gained, january, ramp, week }

// Holds `base` GiB, and swells by 120 from 08:00 to 20:00. That's cleaned up at 05:00, or at this
// minute of the day.
pub fn ordinary(minute: Int, base: Int = 400, cleaned_at: Int = 5 * 60) -> Int {
  base * gib + ramp((minute - cleaned_at) % day, 8 * 60 - cleaned_at, 12 * 60, 120 * gib)
}

// An `ordinary` disk that gains 60 GiB an hour from Wednesday at 07:00.
pub fn runaway(minute: Int, length: Int = 1000) -> Int {
  ordinary(minute) + gained(minute, january(13, 7), 60, length)
}

// A swell that rises evenly from `from` minutes after its cleanup at 02:00 until 20:00. Its days
// have these heights in GiB in turn, beginning on 14 December.
pub fn swell_in_turn(minute: Int, heights: [Int], from: Int = 6 * 60) -> Int {
  since = minute - week - 120
  height = heights[since.floor_div(day).floor_mod(heights.size)]
  ramp(since.floor_mod(day), from, 18 * 60 - from, height * gib)
}

// A daily swell that's from 20 to 100 GiB, by the day. It's cleaned at 02:00 like `swell`.
pub data UnevenSwell { heights: List<Int> }

pub fn UnevenSwell.new(seed: Int) -> UnevenSwell {
  var rng = random.new(seed)
  UnevenSwell { heights: List.filled_by(60, _ => rng.between(20, 100)) }
}

pub fn UnevenSwell.by(self, minute: Int) -> Int {
  swell(minute / 60) * @heights[(minute - 120) / day] / 60
}
