// A one-time jump isn't growth, though its space counts. Times are in minutes from `disks.monday`.
import ./testing/disks { gib, monday, swell }
import ./testing/jumps { Jump }
import ./testing/looks { growth_of, look, overflows_between }
import ./testing/minutes { HourOfWeek, day, january, ramp, wednesday }

test "a copy that took 36 hours is one jump" {
  disk = look(wednesday, minute => 300 * gib + ramp(minute, january(8, 18), 36 * 60, 400 * gib))
  expect growth_of(disk) == 0.0 and disk.verdict == :fits(70)
}

test "no jump of up to 48 hours is growth, and its space counts" (jump: Jump, hour: HourOfWeek) {
  now = wednesday + hour * 60
  disk = look(
    now,
    minute => 500 * gib + minute * 3 * gib / day + swell(minute / 60) + jump.by(minute, now),
  )
  expect growth_of(disk) == 3.0

  // Until the next cleanup, a fall may only be a quiet day.
  if jump.began_ago >= jump.length + day {
    expect disk.forecast is some(known)
      and (known.trend.floor_at(monday) / F64(gib) - F64(500 + jump.size)).abs() < 0.5
  }
}

test "a jump that has left the disk over its quota takes just its own space" {
  jump = Jump { began_ago: 1506, length: 62, size: 389 }
  disk = look(wednesday, minute => {
    500 * gib + minute * 3 * gib / day + swell(minute / 60) + jump.by(minute, wednesday)
  })

  expect disk.forecast is some(known)
    and (known.trend.floor_at(monday) / F64(gib) - 889.0).abs() < 0.5
}

test "growth that sped up a week ago runs out at its new rate" {
  disk = look(wednesday, minute => {
    since = minute - january(6, 10)
    500 * gib + since * (if since < 0 { 3 } else { 27 }) * gib / day
  })

  expect growth_of(disk) == 27.0 and overflows_between(disk, january(24, 0), january(25, 23))
}
