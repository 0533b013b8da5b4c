// When a surge is over, and when it isn't. Times are in minutes from `disks.monday`.
import random
import ./outlook { Outlook }
import ./plans { Plan }
import ./testing/disks { gib }
import ./testing/looks { Gap, look, look_at, samples_between, surges_at }
import ./testing/minutes { day, gained, moment, ramp, wednesday, week }
import ./testing/swells { ordinary }

// What a disk does every day.
type Habit = idle | swells | swells_unevenly | rests_at_weekends | drains | has_a_queued_job

// A copy of `pace` GiB an hour begins at `from`.
type Copy { habit: Habit, from: Int, pace: Int, draws: List<Int> }

fn Copy.new(seed: Int, habit: Habit) -> Copy {
  var rng = random.new(seed)
  Copy {
    habit,
    from: wednesday + rng.below(week) / 5 * 5,
    pace: rng.between(15, 60),
    draws: List.filled_by(1000, _ => rng.below(1000)),
  }
}

// What the disk holds, if the copy goes on for `length` hours.
fn Copy.used(self, minute: Int, length: Int = 1000) -> Int {
  (swell, date) = (ordinary(minute, 0), (minute - 5 * 60) / day)
  2000 * gib + gained(minute, @from, @pace, length) + match @habit {
    :idle => 0
    :swells => swell
    :swells_unevenly => swell * (90 + @draws[date] % 21) / 100
    :rests_at_weekends => if date % 7 < 5 { swell } else { 0 }
    :drains => ((minute + 4 * 60) % day - 12 * 60).abs() * 5 * gib / 60
    :has_a_queued_job => 200 * gib * Int(0 <= minute % day - @draws[minute / day] % 240 < 120)
  }
}

const roomy = 90_000 * gib

// It has shown by then, whatever the disk's habit hid.
const marked_after = 12

fn Copy.mark(self) -> Plan {
  look(@from + marked_after * 60, minute => @used(minute), roomy).plan()
    else panic("it has a surge")
}

// What the disk does once the copy is over.
type Sequel = level | brief_file | random_file | hourly_file | falls | falls_with_a_file

// What that has added, some minutes `since` the end.
fn Copy.sequel(self, sequel: Sequel, since: Int) -> Int {
  if since < 0 { return 0 }
  (file, fallen) = ((1 + @draws[1] % 4) * gib, since * (1 + @draws[2] % 40) * gib / 60)
  brief = file * Int(since / 5 % (2 + @draws[3] % 40) == 0)
  match sequel {
    :level => 0
    :brief_file => brief
    :random_file => file * Int(@draws[since / 5 % 1000] % 5 == 0)
    :hourly_file => file * ((@from + since) / 60 % 2)
    :falls => -fallen
    :falls_with_a_file => brief - fallen
  }
}

test "a surge is over six hours after its filling, whatever the disk does then" {
  (job, sequel) = (Copy.new(each(0..12), each(Habit.all)), each(Sequel.all))
  end = job.from + marked_after * 60
  for hours_since in [6, 7, 20] {
    disk = look(end + hours_since * 60, minute => {
      job.used(minute, marked_after) + job.sequel(sequel, minute - end)
    }, roomy)

    expect disk.surge() is none
  }
}

test "its mark covers no filling that begins after those six hours" {
  (job, sequel) = (Copy.new(each(12..20), each(Habit.all)), each(Sequel.all))
  end = job.from + marked_after * 60
  disk = look(
    end + 18 * 60,
    minute => {
      job.used(minute, marked_after)
        + job.sequel(sequel, min(minute - end, 6 * 60))
        + gained(minute, end + 6 * 60, 30)
    },
    roomy,
    plans: [job.mark()],
  )

  expect disk.surge() is some(surge) and not surge.is_planned
}

test "nor after a long gap, across which the disk gained nothing" {
  job = Copy.new(each(0..12), each(Habit.idle, :swells, :rests_at_weekends, :drains))
  gap = Gap { after: job.from + marked_after * 60, before: job.from + (marked_after + 12) * 60 }
  disk = look(gap.before + 12 * 60, minute => {
    job.used(minute, marked_after) + gained(minute, gap.before, 30)
  }, roomy, plans: [job.mark()], gap: gap)

  expect disk.surge() is some(surge) and not surge.is_planned
}

// What may hide a copy that's going on.
type Cover = cleanup | slow_cleanup | two_cleanups | gap | cleanup_in_a_gap | hourly_file

test "a surge that goes on keeps its mark, through any cleanup or gap" {
  (job, cover) = (Copy.new(each(0..8), each(Habit.all)), each(Cover.all))
  (from, marked) = (job.from + (marked_after + 1) * 60, job.mark())
  gap = if cover is :gap | :cleanup_in_a_gap {
    Gap { after: from, before: from + (2 + job.draws[4] % 20) * 60 }
  } else {
    Gap {}
  }

  for hours_since in [3, 24] {
    disk = look(max(from, gap.before) + hours_since * 60, minute => {
      job.used(minute) + match cover {
        :cleanup | :cleanup_in_a_gap => -ramp(minute, from, 1, 1500 * gib)
        :slow_cleanup => -ramp(minute, from, 2 * 60, 500 * gib)
        :two_cleanups => -ramp(minute, from, 1, 300 * gib) - ramp(minute, from + 240, 1, 300 * gib)
        :hourly_file => job.sequel(:hourly_file, minute - from)
        :gap => 0
      }
    }, roomy, plans: [marked], gap: gap)

    expect disk.is_planned()
  }
}

// A copy fills its disk `after` some minutes, which then stays full for `wait` more. Then `room`
// GiB are freed, or else added if it `is_enlarged`.
type Jam { job: Copy, after: Int, wait: Int, room: Int, is_enlarged: Bool }

fn Jam.new(seed: Int, habit: Habit, is_enlarged: Bool) -> Jam {
  var rng = random.new(-seed)
  Jam {
    job: Copy.new(seed, habit),
    after: marked_after * 60 + rng.between(1, 100) * 5,
    wait: rng.between(1, 400) * 5,
    room: rng.between(600, 900),
    is_enlarged,
  }
}

fn Jam.eased_at(self) -> Int { @job.from + @after + @wait }

// Looks at the disk some minutes `since` it was given room, when the copy may have been
// stopped. What doesn't fit is never written.
fn Jam.look(self, since: Int, is_stopped: Bool, plans: [Plan] = []) -> Outlook {
  now = @eased_at() + since
  first = now - 29 * day + 60
  capacity = @job.used(@job.from + @after)
  var used = @job.used(first - 5)
  var samples = samples_between(first, now, minute => {
    length = if is_stopped and minute > @eased_at() { marked_after } else { 1000 }
    added = if @is_enlarged and minute > @eased_at() { @room * gib } else { 0 }
    used = min(used + @job.used(minute, length) - @job.used(minute - 5, length), capacity + added)
    if minute == @eased_at() and not @is_enlarged { used -= @room * gib }
    used
  }, capacity)

  for edit next in samples {
    if @is_enlarged and next.at >= moment(@eased_at()) { next.capacity += @room * gib }
  }

  look_at(samples, now, plans: plans)
}

test "hours in which a disk is full neither end a surge nor lower its pace, and it keeps its mark" {
  (seed, habit) = (each(0..16), each(Habit.idle, :swells, :rests_at_weekends, :has_a_queued_job))
  jam = Jam.new(seed, habit, is_enlarged: each(false, true))
  plans = [jam.job.mark()][..seed % 2]
  for since in [0, 60, 120, 240] {
    disk = jam.look(since, is_stopped: false, plans: plans)
    expect surges_at(disk, jam.job.pace) and disk.is_planned() == (seed % 2 == 1)
  }
}

test "a few hours of it aren't taken for the nightly job, because making room seems to end them" {
  drawn = Jam.new(each(0..40), :has_a_queued_job, is_enlarged: false)
  jam = Jam { ..drawn, after: 4 * 60 + drawn.after % 120, wait: drawn.wait % 180 + 5 }
  before = jam.look(-5, is_stopped: false)
  if before.verdict == :full and before.surge() is some(surge) {
    expect jam.look(60, is_stopped: false).surge()?.since == surge.since
  }
}

test "once there's room, it's over within six hours of its filling's end" {
  jam = Jam.new(each(0..16), each(Habit.all), is_enlarged: each(false, true))
  expect jam.look(6 * 60, is_stopped: true).surge() is none
}

test "a runaway that fills the disk in its third hour is a surge, at its full pace" {
  (from, third) = (wednesday, each(20, 40, 60))
  capacity = (400 + 2 * 150 + third) * gib
  now = from + each(3, 8) * 60
  disk = look(now, minute => min(400 * gib + gained(minute, from, 150), capacity), capacity)
  expect disk.surge() is some(surge) and surge.pace >= 149 * gib
}
