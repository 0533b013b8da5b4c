// What's said of a disk that keeps filling up, or that a surge has filled. Times are in minutes
// from `disks.monday`.
import random
import ./outlook { Outlook }
import ./surge/plans { Plan }
import ./testing/backups { Queue, Rota, job_from, night_of }
import ./testing/disks { gib, monday, swell }
import ./testing/looks { growth_of, look, look_at, overflows_between, samples_between, surges_at }
import ./testing/minutes {
  HourOfDay, MinuteOfWeek, day, gained, january, moment, ramp, wednesday, week,
}
import ./testing/surging { Copying, Daily, marked_after }
import ./testing/swells { ordinary, runaway, swell_in_turn }

test "a disk that has filled up every night will again, though it was cleaned a little lower" {
  disk = look(wednesday, minute => {
    floor = if minute < january(13, 2) { 170 * gib } else { 169 * gib }
    min(floor + swell(minute / 60), 200 * gib)
  }, 200 * gib)

  expect disk.verdict == :overflows(monday + january(13, 14) / 60)
}

type WantedGib = Int where 1 <= it <= 30

// A disk that's cleaned to a slightly different level each night, or purged to one each week. It
// wants `excess` GiB more than it has, at least.
data OutgrownSwell { is_weekly: Bool, lefts: [u8; 11], excess: WantedGib }

fn OutgrownSwell.capacity(self) -> Int {
  ((if @is_weekly { 780 } else { 560 }) - @excess) * gib
}

fn OutgrownSwell.used(self, minute: Int) -> Int {
  since = minute - 120
  (period, pile) = if @is_weekly {
    (week, since % week * 40 * gib / day)
  } else {
    (day, swell(minute / 60))
  }

  min(500 * gib + Int(@lefts[since / period % 11]) * gib / 64 + pile, @capacity())
}

test "a disk that fills up before every cleanup is warned of before it next does" (
  outgrown: OutgrownSwell,
  minute: MinuteOfWeek,
) {
  now = wednesday + minute / 5 * 5
  var fills_at = now
  while outgrown.used(fills_at) < outgrown.capacity() { fills_at += 5 }
  disk = look(now, when => outgrown.used(when), outgrown.capacity())
  expect if fills_at == now {
    disk.verdict == :full
  } else {
    overflows_between(disk, fills_at - 6 * 60, fills_at + 3 * 60)
  }
}

test "a disk that kept filling fits once it has been enlarged, or a good deal has been freed" {
  (freed, capacity) = each((0, 260 * gib), (50 * gib, 200 * gib))
  disk = look(
    wednesday,
    minute => min(170 * gib + swell(minute / 60), 200 * gib)
      - ramp(minute, january(13, 4), 1, freed),
    capacity,
  )
  expect disk.verdict is :fits(75 | 76)
}

// A disk that has been full every night for over a week, until `freed` GiB go on 13 January.
fn look_after_freeing(freed: Int, now: Int) -> Outlook {
  look(now, minute => {
    wanted = 780 * gib + (minute - week) * gib / day + swell_in_turn(minute, [200])
    min(wanted - ramp(minute, january(13, 4) - 1, 1, freed * gib), 1000 * gib)
  })
}

test "a disk that kept filling up isn't expected to again, months after space was freed" {
  disk = look_after_freeing(120, wednesday)
  expect growth_of(disk) == 1.0 and disk.verdict is :fits(97 | 98)
}

// A quarter of the swell is 50 GiB. The disk wanted 10 more than it had, and gains 7 in a week.
type FreedGib = Int where 67 <= it <= 300

test "a disk that kept filling goes by its projection once a quarter of its swell is freed" (
  freed: FreedGib,
  hour: HourOfDay,
) {
  disk = look_after_freeing(freed, january(13, 4 + hour))
  known = disk.forecast else panic("a month is enough history")
  expect match known.peaks.find_where(peak => peak >= 1000 * gib) {
    some(ahead) => disk.verdict == :overflows(known.start + ahead)
    none => disk.verdict is :fits(_)
  }

  // Its samples don't show those 10 GiB, which are ten days of its growth.
  fills_at = january(3 + freed, 0)
  if freed <= 90 {
    expect overflows_between(disk, fills_at - day, fills_at + 10 * day)
  }
}

// Its full backups have each filled it up, and `freed` GiB went a day ago.
fn look_at_outgrown_rota(rota: Rota, now: Int, freed: Int) -> Outlook {
  capacity = (290 + rota.full_gib) * gib
  look(now, minute => {
    min(300 * gib + rota.holds(minute) - ramp(minute, now - day, 1, freed * gib), capacity)
  }, capacity)
}

test "a disk that its full backups keep filling will fill again, though a little has been freed" {
  rota = Rota.new(each(0..100))
  opens = (42 + rota.weekday) * day + rota.full.opens
  disk = look_at_outgrown_rota(rota, opens - 3 * day, each(0, 1, 5))
  expect overflows_between(disk, opens, opens + 6 * 60 + rota.full.length)
}

test "a disk that its full backups kept filling fits once over a quarter of one has been freed" {
  rota = Rota.new(each(0..100))
  now = (39 + rota.weekday) * day + rota.full.opens + 12 * 60
  expect look_at_outgrown_rota(rota, now, rota.full_gib / 4 + 1).verdict is :fits(_)
}

// A job wants 500 GiB for an hour, from 01:00 and 02:00 in turn, on top of what the disk `holds`.
fn look_at_filled(now: Int, holds: fn(Int) -> Int) -> Outlook {
  look(
    now,
    minute => min(holds(minute) + job_from(minute, [1, 2], 1, 500), 1000 * gib),
    hour_count: min((now - week) / 60 + 1, 29 * 24),
  )
}

test "a disk that its queued job fills every night is warned of, though it holds more on some days" {
  now = wednesday - each(0..168) * 60
  disk = look_at_filled(now, minute => (600 + night_of(minute) % 2) * gib)
  expect disk.verdict == :full or overflows_between(disk, now, now + day)
  expect now < wednesday or overflows_between(disk, january(14, 1), january(14, 2))
}

test "a disk that its job fills every night is warned of if a little was freed, but not a lot" {
  freed = each(1, 150)
  disk = look_at_filled(wednesday, minute => (600 - freed * Int(minute >= january(13, 8))) * gib)
  expect if freed == 1 {
    overflows_between(disk, january(14, 1), january(14, 2))
  } else {
    disk.verdict == :fits(85)
  }
}

// A disk of 1,000 GiB that holds a little over 600. Its job has wanted 500 since the night `first`,
// and had 380 before that. It rests at weekends if its `nights` of the week are five.
type OutgrownJob { queue: Queue, first: Int, nights: Int, extras: List<Int> }

fn OutgrownJob.new(seed: Int) -> OutgrownJob {
  var rng = random.new(-seed)
  OutgrownJob {
    queue: Queue.new(seed, wait_hours: rng.between(1, 10)),
    first: 0,
    nights: 7,
    extras: List.filled_by(60, _ => rng.between(0, 5)),
  }
}

// `freed` GiB went an hour before `now`.
fn OutgrownJob.look(self, now: Int, freed: Int) -> Outlook {
  look(now, minute => {
    night = @queue.night(minute)
    job = if night % 7 >= @nights { 0 } else if night >= @first { 500 } else { 380 }
    held = 600 + @extras[night] - freed * Int(minute >= now - 60)
    min(held * gib + @queue.holds(minute, job), 1000 * gib)
  })
}

test "a disk that has filled on each of the last three nights is warned of, whenever its job ran" {
  (seed, freed) = (each(0..200), each(0, 20))
  (outgrown, now) = (OutgrownJob.new(seed), wednesday + seed * 437 % week / 5 * 5)
  tonight = outgrown.queue.night(now)
  has_run = now >= outgrown.queue.start_of(tonight) + outgrown.queue.length
  first = each(0, tonight - 3 + Int(has_run))
  disk = OutgrownJob { ..outgrown, first }.look(now, freed)

  // Its next run is over by the time that the queue has opened again, and waited its longest.
  expect disk.verdict == :full or overflows_between(disk, now - 60, now + day + 10 * 60)
  expect disk.surge() is none
}

test "a disk that fills on five nights a week is warned of, even just after its two of rest" {
  seed = each(0..100)
  outgrown = OutgrownJob { ..OutgrownJob.new(seed), nights: 5 }
  opens = 42 * day + outgrown.queue.opens
  expect overflows_between(outgrown.look(opens - 6 * 60, 20), opens, opens + 5 * day)
}

test "a disk that its job kept filling fits once a quarter of that is freed, or one night fits" {
  queue = Queue.new(each(0..100))

  // A job that has its own hour on each weekday is weekly, and takes a week that fits.
  if queue.starts.size == 7 { return }

  (tonight, now) = (queue.night(wednesday), queue.night(wednesday) * day + queue.opens + 20 * 60)
  (freed, last_job) = each((110, 500), (5, 300))
  disk = look(now, minute => {
    job = queue.holds(minute, if queue.night(minute) == tonight { last_job } else { 500 })
    min((600 - freed * Int(minute >= now - 4 * 60)) * gib + job, 1000 * gib)
  })

  expect disk.verdict is :fits(_)
}

// A `runaway` that has filled the disk by 15:45. At 18:00 it's freed of 180 GiB, and the runaway
// goes on at this `pace`.
fn freed_when_full(minute: Int, pace: Int) -> Int {
  freed_at = january(13, 18)
  if minute < freed_at { return min(runaway(minute), 1000 * gib) }
  820 * gib + ordinary(minute) - ordinary(freed_at) + gained(minute, freed_at, pace)
}

test "a runaway that has filled the disk is still a surge once there's room" {
  disk = look(january(13, each(18, 19)), minute => freed_when_full(minute, 60))
  expect surges_at(disk, 60) and overflows_between(disk, january(13, 19), january(13, 20))
}

test "a runaway that filled the disk is over once the samples show that it has stopped" {
  disk = look(january(14, 0), minute => freed_when_full(minute, 0))
  expect disk.surge() is none and disk.verdict is :fits(_)
}

// A copy fills its disk `after` some minutes, which then stays full for `wait` more. Then `room`
// GiB are freed, or else added if it `is_enlarged`.
type Jam { job: Copying, after: Int, wait: Int, room: Int, is_enlarged: Bool }

fn Jam.new(seed: Int, habit: Daily, is_enlarged: Bool) -> Jam {
  var rng = random.new(-seed)
  Jam {
    job: Copying.new(seed, habit),
    after: marked_after * 60 + rng.between(1, 100) * 5,
    wait: rng.between(1, 400) * 5,
    room: rng.between(600, 900),
    is_enlarged,
  }
}

fn Jam.eased_at(self) -> Int { @job.from + @after + @wait }

// Looks at the disk some minutes `since` it was given room, when the copy may have been
// stopped. What doesn't fit is never written.
fn Jam.look(self, since: Int, is_stopped: Bool, plans: [Plan] = []) -> Outlook {
  now = @eased_at() + since
  first = now - 29 * day + 60
  capacity = @job.used(@job.from + @after)
  var used = @job.used(first - 5)
  var samples = samples_between(first, now, minute => {
    length = if is_stopped and minute > @eased_at() { marked_after } else { 1000 }
    added = if @is_enlarged and minute > @eased_at() { @room * gib } else { 0 }
    used = min(used + @job.used(minute, length) - @job.used(minute - 5, length), capacity + added)
    if minute == @eased_at() and not @is_enlarged { used -= @room * gib }
    used
  }, capacity)

  for edit next in samples {
    if @is_enlarged and next.at >= moment(@eased_at()) { next.capacity += @room * gib }
  }

  look_at(samples, now, plans: plans)
}

test "hours in which a disk is full neither end a surge nor lower its pace, and it keeps its mark" {
  (seed, habit) = (each(0..16), each(Daily.idle, :swells, :rests_at_weekends, :has_a_queued_job))
  jam = Jam.new(seed, habit, is_enlarged: each(false, true))
  plans = [jam.job.mark()][..seed % 2]
  for since in [0, 60, 120, 240] {
    disk = jam.look(since, is_stopped: false, plans: plans)
    expect surges_at(disk, jam.job.pace) and disk.is_planned() == (seed % 2 == 1)
  }
}

test "a short runaway isn't taken for the nightly job, because making room seems to end it" {
  drawn = Jam.new(each(0..40), :has_a_queued_job, is_enlarged: false)
  jam = Jam { ..drawn, after: 4 * 60 + drawn.after % 120, wait: drawn.wait % 180 + 5 }
  before = jam.look(-5, is_stopped: false)
  if before.verdict == :full and before.surge() is some(surge) {
    expect jam.look(60, is_stopped: false).surge()?.since == surge.since
  }
}

test "once a full disk has room, its surge is over within six hours of the filling's end" {
  jam = Jam.new(each(0..16), each(Daily.all), is_enlarged: each(false, true))
  expect jam.look(6 * 60, is_stopped: true).surge() is none
}

test "a runaway that fills the disk in its third hour is a surge, at its full pace" {
  (from, third) = (wednesday, each(20, 40, 60))
  capacity = (400 + 2 * 150 + third) * gib
  now = from + each(3, 8) * 60
  disk = look(now, minute => min(400 * gib + gained(minute, from, 150), capacity), capacity)
  expect disk.surge() is some(surge) and surge.pace >= 149 * gib
}
