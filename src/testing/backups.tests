// Made-up backups that are queued, and so start at a different time each night. Times are in
// minutes from `disks.monday`.
import random
import ../outlook { Outlook }
import ./disks { gib, monday }
import ./minutes { day, ramp, week }

// Nights count from Monday 14 December.
pub fn night_of(minute: Int) -> Int { (minute - week) / day }

pub fn is_saturday(minute: Int) -> Bool { night_of(minute) % 7 == 5 }

// A disk that held `first` GiB on 14 December, and gains `gain` GiB a day.
pub fn steady(minute: Int, first: Int, gain: Int) -> Int {
  first * gib + (minute - week) * gain * gib / day
}

// How long ago this night's job started, if it starts at these minutes of the day in turn.
pub fn since_start(minute: Int, starts: [Int]) -> Int {
  minute % day - starts[night_of(minute) % starts.size]
}

// A job that holds `size` GiB for half an hour each night.
pub fn backup(minute: Int, starts: [Int], size: Int) -> Int {
  if 0 <= since_start(minute, starts) < 30 { size * gib } else { 0 }
}

pub const queued = [15, 180, 165, 135, 120, 45, 90, 225]

// A job that holds `size` GiB for `length` hours, from each of these hours of the day in turn.
pub fn job_from(minute: Int, starts: [Int], length: Int, size: Int) -> Int {
  since = since_start(minute, starts.map(hour => hour * 60))
  if 0 <= since < length * 60 { size * gib } else { 0 }
}

// A job that starts once a night, some hours after the queue `opens`. It takes up to three
// hours, and holds all of its space throughout unless it `builds_up`.
pub data Queue { opens: Int, starts: List<Int>, length: Int, builds_up: Bool }

// Half of them take half an hour, and some repeat their starts every few nights.
pub fn Queue.new(seed: Int, wait_hours: Int = 4) -> Queue {
  var rng = random.new(seed)
  Queue {
    opens: rng.below(24) * 60,
    starts: List.filled_by(if seed % 3 == 0 { rng.between(1, 9) } else { 60 }, _ => {
      rng.between(0, 12 * wait_hours) * 5
    }),
    length: if seed % 2 == 0 { 30 } else { rng.between(2, 36) * 5 },
    builds_up: rng.chance(0.3),
  }
}

// Nights count from the queue's opening, on `disks.monday`.
pub fn Queue.night(self, minute: Int) -> Int { (minute - @opens) / day }

pub fn Queue.start_of(self, night: Int) -> Int {
  night * day + @opens + @starts[night % @starts.size]
}

pub fn Queue.holds(self, minute: Int, size: Int) -> Int {
  since = minute - @start_of(@night(minute))
  if not (0 <= since < @length) { return 0 }
  if @builds_up { ramp(since, -5, @length, size * gib) } else { size * gib }
}

// Whether the highest that's projected in each of the next 14 whole nights is the `peak` of that
// night, to within a point.
pub fn Queue.peaks_at(self, disk: Outlook, peak: fn(Int) -> Int) -> Bool {
  known = disk.forecast else panic("a month is enough history")
  tonight = @night((known.start - monday) * 60)
  for night in tonight + 1..=tonight + 14 {
    first = monday + (night * day + @opens) / 60 - known.start
    highest = known.peaks[first..first + 24].max() else panic("a night has hours")
    if (highest - peak(night)).abs() > 10 * gib { return false }
  }

  true
}

// The day's swell is cleaned up 12 hours after the queue opens, and is back eight hours later.
pub fn Queue.swell(self, minute: Int, size: Int) -> Int {
  ramp((minute - @opens - 12 * 60) % day, 2 * 60, 6 * 60, size * gib)
}

// A disk whose `full` backup takes the place of the `nightly` one on the `weekday`. Half of them
// have no other backups.
pub data Rota { nightly: Queue, full: Queue, weekday: Int, nightly_gib: Int, full_gib: Int }

pub fn Rota.new(seed: Int) -> Rota {
  var rng = random.new(-seed)
  nightly = Queue.new(seed)
  nightly_gib = rng.below(2) * rng.between(50, 200)
  Rota {
    full: Queue { ..Queue.new(rng.below(1000), wait_hours: 6), opens: nightly.opens },
    nightly,
    weekday: rng.below(7),
    full_gib: nightly_gib + rng.between(50, 250),
    nightly_gib,
  }
}

pub fn Rota.size_on(self, night: Int) -> Int {
  if night % 7 == @weekday { @full_gib } else { @nightly_gib }
}

pub fn Rota.holds(self, minute: Int) -> Int {
  night = @full.night(minute)
  queue = if night % 7 == @weekday { @full } else { @nightly }
  queue.holds(minute, @size_on(night))
}

// Picks a time between two runs. Half are in the 12 hours from the full backup's opening.
pub fn Rota.pick_time(self, seed: Int) -> Int {
  var rng = random.new(seed + 1000)
  var now = (35 + @weekday) * day
    + @full.opens
    + rng.below(if rng.chance(0.5) { 720 } else { week }) / 5 * 5
  while @holds(now) > 0 { now += 5 }
  now
}
