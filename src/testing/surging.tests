// Made-up disks that have had a surge. Times are in minutes from `disks.monday`.
import ./disks { gib }
import ./minutes { gained, january, week }

// Has 1 GiB more at every 15th sample. A copy brings 120 GiB from 06:00 to 12:00 on Monday.
pub fn flickering(minute: Int) -> Int {
  400 * gib + gained(minute, january(11, 6), 20, 6) + gib * Int((minute - week) % 75 == 0)
}

// A copy brings 240 GiB in those hours, and is then moved off at 5 GiB an hour, for this many.
pub fn moving_off(minute: Int, length: Int = 48) -> Int {
  400 * gib + gained(minute, january(11, 6), 40, 6) - gained(minute, january(11, 12), 5, length)
}
