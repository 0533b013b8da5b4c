import random
import ./sample { Sample }
import ./testing/disks { at, gib, history_of, monday, sample_at, usual, utc }

// A `usual` disk, which holds 100 GiB at first, and whose peaks are at 01:00.
fn outlook_of(name: Str, hour_count: Int, capacity_gib: Int) -> Outlook {
  var history = History.new(sample_at(0, usual(0)))
  for hour in 1..hour_count {
    history.add(sample_at(hour, usual(hour), capacity_gib * gib))
  }

  Outlook.new(name, history, utc(), monday + hour_count - 1)
}

test "the first peak that won't fit is the overflow, though the cleanup brings it down again" {
  // At 20:00 on day 7 it holds 100 + 23.5 + 60 GiB, and the peak before that was 181.125 GiB.
  outlook = outlook_of("a", 5 * 24 + 6, 183)
  expect outlook.verdict == :overflows(monday + 7 * 24 + 20)
  expect outlook.forecast is some(known) and known.peaks[3 * 24] < 130 * gib
}

test "a peak that leaves no room is an overflow" {
  expect outlook_of("a", 5 * 24 + 6, 184).verdict == :overflows(monday + 8 * 24)
}

test "with too little history a disk is unknown, or else full" {
  expect outlook_of("a", 72, 5000).verdict == :unknown
  expect outlook_of("a", 72, 150).verdict == :full and outlook_of("a", 72, 150).forecast is none
}

test "disks are ranked by their first overflow, and then by how near they come" {
  var outlooks = [
    ("new", 30, 170),
    ("roomy", 126, 5000),
    ("next month", 126, 260),
    ("tonight b", 126, 170),
    ("snug", 126, 500),
    ("tonight a", 126, 170),
    ("full", 126, 100),
  ].map(((name, hour_count, capacity)) => outlook_of(name, hour_count, capacity))
  rank(edit outlooks)
  expect outlooks.map(outlook => outlook.name).join(", ")
    == "full, tonight a, tonight b, next month, snug, roomy, new"
}

test "a disk that's enlarged keeps its forecast, and only overflows later" {
  enlarged_at = each(1, 60, 125)
  var history = History.new(sample_at(0, usual(0), 183 * gib))
  for hour in 1..126 {
    history.add(
      sample_at(hour, usual(hour), if hour < enlarged_at { 183 * gib } else { 366 * gib })
    )
  }

  (enlarged, before) = (Outlook.new("a", history, utc(), monday + 125), outlook_of("a", 126, 183))
  expect enlarged.forecast?.peaks == before.forecast?.peaks
  expect enlarged.verdict == :overflows(monday + (7 + 61) * 24 + 20)
}

test "no extra capacity makes a forecast out of too little history" {
  var outlook = outlook_of("a", 72, 150)
  outlook.try_extra(5000 * gib)
  expect outlook.verdict == :unknown
}

type Minute = Int where 0 <= it < 95 * 60

test "no samples from under four days give a forecast" (start: u8, others: List<(Minute, u32)>) {
  var history = History.new(sample_at(start, gib))
  for hour in 1..95 { history.add(sample_at(Int(start) + hour, usual(hour))) }
  for (minute, used) in others {
    history.add(Sample { ..sample_at(0, used), at: at(start) + 1m * minute })
  }

  expect Outlook.new("a", history, utc(), monday + start + 95).verdict == :unknown
}

// Returns five weeks of a disk's usage, every 10 minutes. It has noise, cleanups that come up to an
// hour late, a busy period at its own time of day, and one jump in its third week.
fn lifelike_disk(seed: Int) -> List<Int> {
  var rng = random.new(seed), sizes = List<Int>(), late = 0
  (growth, swell) = (rng.between(4, 12) * gib, rng.between(20, 200) * gib)
  (phase, busy_ticks) = (rng.below(144), rng.between(6, 100))
  (jump_at, jump) = (rng.between(14 * 144, 20 * 144), rng.between(-150, 300) * gib)
  for tick in 0..35 * 144 {
    of_day = (tick + phase) % 144
    if of_day == 0 { late = rng.below(7) }
    filled = if of_day < 110 + late { swell * min(of_day, busy_ticks) / busy_ticks } else { 0 }
    jumped = if tick >= jump_at { jump } else { 0 }
    sizes.push(200 * gib + growth * tick / 144 + filled + jumped + rng.below(gib))
  }

  sizes
}

test "on lifelike disks, the forecast is within a day of the overflow that then happens" {
  seed = each(0..200)
  sizes = lifelike_disk(seed)
  now = 24 * 144 + seed * 7 % 144
  capacity = (sizes[now..now + 5 * 144].max() else panic("it has five more days")) + gib
  var history = History.new(sample_at(0, sizes[0], capacity))
  for tick in 1..=now {
    history.add(Sample { ..sample_at(0, sizes[tick], capacity), at: at(0) + 10m * tick })
  }

  real = now + (sizes[now..].find_where(size => size >= capacity) else panic("it grows"))
  expect Outlook.new("a", history, utc(), monday + now / 6).verdict is :overflows(hour)
    and (hour - monday - real / 6).abs() <= 24
}

// Ten days of a `usual` disk, which has 20 GiB an hour removed for `length` hours after `from`.
// Each cleanup that this shows as is marked as unusual after `marked_after` hours.
fn marked_midway(from: Int, length: Int, marked_after: Int) -> Outlook {
  history =
    history_of(240, hour => 3000 * gib + usual(hour) - (hour - from).clamp(0, length) * 20 * gib)
  removal = Span { from: monday + from, to: monday + from + length }
  marks = cleanups.unusual_spans(cleanups.find(history.usage, [removal]))
    .map(span => { Span { ..span, to: min(span.from + marked_after, span.to) } })

  Outlook.new("a", history, utc(), monday + 239, marks)
}

test "a cleanup that was marked before it was over isn't learned from" {
  disk = marked_midway(130, 96, 2)
  expect disk.cleanups.last()?.is_unusual == true
  expect disk.forecast?.trend.growth == 3 * gib
    and disk.forecast?.pattern.shape.swell() == F64(60 * gib)
}

type HourCount = Int where 1 <= it <= 110

test "it makes no difference how far a cleanup had got when it was marked" (
  from: HourCount,
  length: HourCount,
  marked_after: HourCount,
) {
  (early, late) = (marked_midway(from, length, marked_after), marked_midway(from, length, 240))
  expect early.cleanups == late.cleanups
  expect early.forecast?.pattern.shape.days_learned == late.forecast?.pattern.shape.days_learned
  expect early.forecast?.peaks == late.forecast?.peaks and early.forecast?.trend.growth == 3 * gib
}
