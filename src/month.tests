// What's said of a disk that has a month of samples. Times are in minutes from `disks.monday`.
import ./disks { at, gib, monday, sample_at, swell, utc }
import ./history { History }
import ./outlook { Outlook }
import ./sample { Sample }

const day = 24 * 60

// A time in January 2027. The 4th and the 11th are Mondays.
fn january(date: Int, hour: Int, minute: Int = 0) -> Int { (24 + date) * day + hour * 60 + minute }

const wednesday = january(13, 10)

// Looks at a disk that has a sample every five minutes, for as long as they're remembered.
fn look(now: Int, used: fn(Int) -> Int, capacity: Int = 1000 * gib) -> Outlook {
  first = (now / 60 - 29 * 24 + 1) * 60
  var history =
    History.new(Sample { ..sample_at(0, used(first), capacity), at: at(0) + 1m * first })
  for minute in first..=now by 5 {
    history.add(Sample { ..sample_at(0, used(minute), capacity), at: at(0) + 1m * minute })
  }

  Outlook.new("a", history, utc(), monday + now / 60)
}

// In GiB a day, to one decimal place.
fn growth_of(disk: Outlook) -> F64 {
  known = disk.forecast else panic("a month is enough history")
  (F64(known.growth) / F64(gib) * 10.0).round() / 10.0
}

fn overflows_between(disk: Outlook, earliest: Int, latest: Int) -> Bool {
  disk.verdict is :overflows(hour) and earliest <= (hour - monday) * 60 <= latest
}

// How much of `size` has come, if it comes evenly over `length` minutes beginning at `from`.
fn ramp(minute: Int, from: Int, length: Int, size: Int) -> Int {
  size * (minute - from).clamp(0, length) / length
}

test "a copy that took 36 hours is one jump" {
  disk = look(wednesday, minute => 300 * gib + ramp(minute, january(8, 18), 36 * 60, 400 * gib))
  expect growth_of(disk) == 0.0 and disk.verdict == :fits(70)
}

type HourOfWeek = Int where 0 <= it < 7 * 24
type MinutesAgo = Int where 0 <= it < 29 * day
type JumpLength = Int where 1 <= it <= 2 * day
type JumpGib = Int where -400 <= it <= 400

// A rise or a fall that's over within 48 hours. It may still be going on.
data Jump { began_ago: MinutesAgo, length: JumpLength, size: JumpGib }

fn Jump.by(self, minute: Int, now: Int) -> Int {
  ramp(minute, now - @began_ago, @length, @size * gib)
}

test "no jump of up to 48 hours is growth, and its space counts" (jump: Jump, hour: HourOfWeek) {
  now = wednesday + hour * 60
  disk = look(
    now,
    minute => 500 * gib + minute * 3 * gib / day + swell(minute / 60) + jump.by(minute, now),
  )
  expect growth_of(disk) == 3.0

  // Until the next cleanup, a fall may only be a quiet day.
  if jump.began_ago >= jump.length + day {
    expect disk.forecast is some(known)
      and (known.floor_at(monday) / F64(gib) - F64(500 + jump.size)).abs() < 0.5
  }
}

test "growth that sped up a week ago runs out at its new rate" {
  disk = look(wednesday, minute => {
    since = minute - january(6, 10)
    500 * gib + since * (if since < 0 { 3 } else { 27 }) * gib / day
  })

  expect growth_of(disk) == 27.0 and overflows_between(disk, january(24, 0), january(25, 23))
}

test "a lone purge isn't expected again" {
  disk = look(wednesday, minute => {
    since = minute - january(11, 3)
    500 * gib + since * 10 * gib / day + if since < 0 { 280 * gib } else { 0 }
  })

  // That's 2 March.
  expect growth_of(disk) == 10.0 and overflows_between(disk, january(61, 0), january(61, 23))
}
