// Made-up disks that have had a surge. Times are in minutes from `disks.monday`.
import random
import ../surge/plans { Plan }
import ./disks { gib }
import ./looks { look }
import ./minutes { day, gained, january, wednesday, week }
import ./swells { ordinary }

// Has 1 GiB more at every 15th sample. A copy brings 120 GiB from 06:00 to 12:00 on Monday.
pub fn flickering(minute: Int) -> Int {
  400 * gib + gained(minute, january(11, 6), 20, 6) + gib * Int((minute - week) % 75 == 0)
}

// A copy brings 240 GiB in those hours, and is then moved off at 5 GiB an hour, for this many.
pub fn moving_off(minute: Int, length: Int = 48) -> Int {
  400 * gib + gained(minute, january(11, 6), 40, 6) - gained(minute, january(11, 12), 5, length)
}

// What a disk does every day.
pub type Daily = idle | swells | swells_unevenly | rests_at_weekends | drains | has_a_queued_job

// A copy of `pace` GiB an hour begins at `from`.
pub data Copying { habit: Daily, from: Int, pace: Int, draws: List<Int> }

pub fn Copying.new(seed: Int, habit: Daily) -> Copying {
  var rng = random.new(seed)
  Copying {
    habit,
    from: wednesday + rng.below(week) / 5 * 5,
    pace: rng.between(15, 60),
    draws: List.filled_by(1000, _ => rng.below(1000)),
  }
}

// What the disk holds, if the copy goes on for `length` hours.
pub fn Copying.used(self, minute: Int, length: Int = 1000) -> Int {
  (swell, date) = (ordinary(minute, 0), (minute - 5 * 60) / day)
  2000 * gib + gained(minute, @from, @pace, length) + match @habit {
    :idle => 0
    :swells => swell
    :swells_unevenly => swell * (90 + @draws[date] % 21) / 100
    :rests_at_weekends => if date % 7 < 5 { swell } else { 0 }
    :drains => ((minute + 4 * 60) % day - 12 * 60).abs() * 5 * gib / 60
    :has_a_queued_job => 200 * gib * Int(0 <= minute % day - @draws[minute / day] % 240 < 120)
  }
}

pub const roomy = 90_000 * gib

// It has shown by then, whatever the disk's habit hid.
pub const marked_after = 12

pub fn Copying.mark(self) -> Plan {
  look(@from + marked_after * 60, minute => @used(minute), roomy).plan()
    else panic("it has a surge")
}
