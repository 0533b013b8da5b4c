// A made-up jump. Times are in minutes from `disks.monday`.
import ./disks { gib }
import ./minutes { day, ramp }

pub type MinutesAgo = Int where 0 <= it < 29 * day
pub type JumpLength = Int where 1 <= it <= 2 * day
pub type JumpGib = Int where -400 <= it <= 400

// A rise or a fall that's over within 48 hours. It may still be going on.
pub data Jump { began_ago: MinutesAgo, length: JumpLength, size: JumpGib }

pub fn Jump.by(self, minute: Int, now: Int) -> Int {
  ramp(minute, now - @began_ago, @length, @size * gib)
}
