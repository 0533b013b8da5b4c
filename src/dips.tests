// A dip that's over within the hour neither frees space nor passes for a purge. Times are in
// minutes from `disks.monday`.
import random
import ./outlook { Outlook }
import ./purges
import ./testing/disks { gib, utc }
import ./testing/looks { growth_of, look, overflows_between }
import ./testing/minutes { HoursOfHistory, day, january, ramp, wednesday }
import ./timeline { Timeline }

// Grows by a GiB a day. Its backup of 300 GiB was deleted `since` minutes ago, and is rewritten in
// 40 minutes.
fn backup_disk(minute: Int, since: Int) -> Int {
  100 * gib
    + (minute - wednesday) * gib / day
    + if since < 0 { 300 * gib } else { ramp(since, 0, 40, 300 * gib) }
}

test "the minutes in which a nightly backup is replaced aren't space that's been freed" {
  disk = look(
    january(13, 2, 15),
    minute => backup_disk(minute, minute % day - 130),
    403 * gib,
    hour_count: 6 * 24,
  )
  expect overflows_between(disk, january(16, 9), january(16, 10))
}

type MinuteOfHour = Int where 0 <= it < 60
type MinuteOfNight = Int where 0 <= it < 6 * 60

test "a dip that comes every day or every hour doesn't move the overflow, whenever it's seen" (
  starts: [MinuteOfNight; 9],
  is_hourly: Bool,
  since: MinuteOfHour,
  hour_count: HoursOfHistory,
) {
  today = january(13, 0)
  disk = look(
    (today + starts[today / day % 9] + since) / 5 * 5,
    minute => backup_disk(
      minute,
      if is_hourly { minute % 60 } else { minute % day - starts[minute / day % 9] },
    ),
    403 * gib,
    hour_count: hour_count,
  )
  expect overflows_between(disk, january(16, 8), january(16, 11))
}

// Looks at a month of a `backup_disk`, whose backups begin at these minutes of the day in turn.
fn look_at_backups(starts: [Int]) -> Outlook {
  look(
    january(13, 0, 45),
    minute => backup_disk(minute, minute % day - starts[minute / day % starts.size]),
    403 * gib,
  )
}

test "nightly dips aren't a weekly purge" {
  disk = look_at_backups([0, 47, 0, 11, 4, 1, 48, 61, 18])
  expect growth_of(disk) == 1.0 and overflows_between(disk, january(16, 8), january(16, 11))
}

test "no purge is found on a disk whose hourly peaks grow steadily, however it dips between them" {
  var rng = random.new(each(0..200))
  depths = List.filled_by(60, _ => rng.between(200, 300) * gib)
  disk = look(
    wednesday,
    minute => 500 * gib
      + minute * gib / day
      - if minute % day == 130 { depths[minute / day] } else { 0 },
  )
  expect purges.latest(Timeline.new(disk.history.usage, utc())) is none and growth_of(disk) == 1.0
}
