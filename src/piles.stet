// Works out what a disk gains from one weekly purge to the next, from the days in between. What the
// purges leave behind can't show that if it has a jump in it, or part of a day's swell.
//
// Each week piles up at its own pace. With that taken out the weeks are alike, so they can vote on
// what each weekday does, and a jump is outvoted.
import ./hours
import ./jumps { max_jump_days }
import ./stats { median }
import ./timeline { Timeline }

// It takes three whole weeks to outvote a jump on any weekday.
const whole_weeks = 3

// The days of a week that have no purge in them.
const plain_days = 6

// Amounts that differ by no more than this many bytes only differ by rounding.
const rounding = 16.0

// The indexes of the hours in which the purges came, latest first.
pub type PurgeHours = [Int; whole_weeks + 1]

pub data Reading {
  // What the disk gains in a week, and how far out that may be either way, in bytes.
  gain: F64,
  doubt: F64,
  // How much more it gains, if every day of the week is as far out as its most uneven one.
  hidden: F64,
  // How much more piles up in its busiest week than in its quietest.
  pile_spread: F64,
}

// The days between two purges, or before the first or after the latest.
type Week {
  // How far the disk rose on each plain day.
  rises: List<F64?>,
  // How much more than in a usual week it gains each day. It's none if no day is known.
  extra: F64?,
}

type Piles {
  timeline: read Timeline,
  purged: PurgeHours,
  // The days are all cut at one hour. This is the index at which the latest purge's day begins.
  cut: Int,
  usual_rises: List<F64>,
  // Latest first, so the week at `n + 1` ended with the purge at `n`.
  weeks: List<Week>,
}

// Returns none if days are missing, or unless the latest purge took all that its week had added.
pub fn usual_gain(timeline: Timeline, purged: PurgeHours, low_hours: Set<Int>) -> Reading? {
  piles = try best_cut(timeline, purged, low_hours)
  gains = List
    .filled_by(purged.size, n => some((try piles.gain(n), n)))
    .filter_map(known => known)
    .sorted_by(((gain, _)) => gain)
  if gains.size < whole_weeks { return none }

  // Two of them have to agree. Of those, the one nearer the middle is usual.
  gaps = List.filled_by(gains.size - 1, first => gains[first + 1].0 - gains[first].0)
  closest = try gaps.find_min_by(gap => gap)
  reading = Reading {
    gain: gains[max(closest, 1)].0,
    doubt: piles.doubt(),
    hidden: 7.0 * piles.unevenness(),
    pile_spread: 7.0 * pace_spread(piles.settled_weeks()),
  }

  if gaps[closest] > 2.0 * reading.doubt { return none }

  typical = max(gains[closest].1, gains[closest + 1].1)
  if not piles.was_all_taken(reading, typical) or piles.has_sped_up(reading) { return none }
  reading
}

// The cut has to put each purge within one day, and be in one of the `low_hours`. Little noise
// isn't enough, since days that swell unevenly can agree by chance.
fn best_cut(timeline: Timeline, purged: PurgeHours, low_hours: Set<Int>) -> Piles? {
  aligned = List.filled_by(purged.size, n => purged[n] + n * hours.per_week).sorted()
  var best: Piles? = none, least_noise = F64.infinity()
  for cut in aligned[whole_weeks] + 1 - hours.per_day..aligned[0] {
    if not low_hours.has(hours.of_day(cut)) { continue }
    piles = Piles.cut_at(timeline, purged, cut) else continue
    noise = piles.noise() + piles.unevenness()
    if noise < least_noise / 2.0 { (best, least_noise) = (piles, noise) }
  }

  best
}

fn Piles.cut_at(timeline: Timeline, purged: PurgeHours, cut: Int) -> Piles? {
  rises = List.filled_by(whole_weeks + 2, week => {
    first = cut + hours.per_day - week * hours.per_week
    List.filled_by(plain_days, day => day_rise(timeline, first + day * hours.per_day))
  })

  var votes = List.filled(plain_days, List<F64>())
  for week in rises[1..=whole_weeks] {
    extra = try extra_over(week, rises[1])
    for day, rise in week { votes[day].push((try rise) - extra) }
  }

  usual_rises = votes.map(seen => median(seen))
  usual = usual_rises.map(rise => some(rise))
  weeks = rises.map(week => Week { rises: week, extra: extra_over(week, usual) })
  Piles { timeline, purged, cut, usual_rises, weeks }
}

// The latest hour may not have reached its peak yet, so it isn't used.
fn day_rise(timeline: Timeline, from: Int) -> F64? {
  if from + hours.per_day >= timeline.peaks.size - 1 { return none }
  timeline.rise(from, from + hours.per_day)
}

// How much more one week gains each day than another. A jump can be in half of their plain days, so
// this goes by the three that agree best, or by the lowest if there are only that many.
fn extra_over(rises: [F64?], others: [F64?]) -> F64? {
  extras = List
    .filled_by(plain_days, day => some((try rises[day]) - (try others[day])))
    .filter_map(extra => extra)
    .sorted_by(extra => extra)
  if extras.size <= max_jump_days { return try extras.first() }
  spreads = List.filled_by(extras.size - 2, first => extras[first + 2] - extras[first])
  extras[1 + try spreads.find_min_by(spread => spread)]
}

// How much more each plain day of a whole week rose than its weekday does, at that week's pace.
fn Piles.surpluses(self, week: Int) -> List<F64> {
  extra = @weeks[week].extra else panic("a whole week has a pace")
  List.filled_by(plain_days, day => {
    (@weeks[week].rises[day] else panic("a whole week has every day")) - @usual_rises[day] - extra
  })
}

// How far out each plain day of the whole weeks is, either way, earliest first.
fn Piles.misses(self) -> List<F64> {
  List
    .filled_by(whole_weeks, n => @surpluses(whole_weeks - n))
    .flat_map(week => week.map(surplus => surplus.abs()))
}

// The most that a day is out by, leaving aside the days of a jump and of a speed-up.
fn Piles.noise(self) -> F64 {
  @misses().sorted_by(miss => -miss)[2 * max_jump_days] + rounding
}

// The same, leaving aside only the days in a row that one jump may have taken.
fn Piles.unevenness(self) -> F64 {
  misses = @misses()
  var unexplained = F64.infinity()
  for jump in 0..=misses.size - max_jump_days {
    others = misses[..jump] + misses[jump + max_jump_days..]
    unexplained = min(unexplained, stats.highest(others))
  }

  unexplained
}

// The noise adds up over a week, and a purge may be half an hour from where it's taken to be.
fn Piles.doubt(self) -> F64 {
  12.0 * @noise() + pace_spread(@weeks[..=whole_weeks]) * hours.in_days(1) / 2.0
}

// The weeks since the first purge, but for the latest if it has too few days to outvote a jump.
fn Piles.settled_weeks(self) -> [Week] {
  is_settled = @weeks[0].rises.count(rise => rise is not none) > max_jump_days
  @weeks[(if is_settled { 0 } else { 1 })..=whole_weeks]
}

// How many more bytes a day the fastest of these weeks gains than the slowest.
fn pace_spread(weeks: [Week]) -> F64 {
  extras = weeks.filter_map(week => week.extra).sorted_by(extra => extra)
  extras[extras.size - 1] - extras[0]
}

// How many bytes a day this week gains.
fn Piles.pace(self, week: Int) -> F64? { median(@usual_rises) + try @weeks[week].extra }

// How much of its day was left after the purge at `n`. The cut is at the end of its hour.
fn Piles.rest_of_day(self, n: Int) -> F64 {
  hours.in_days(@cut + hours.per_day - n * hours.per_week - @purged[n]) + hours.in_days(1) / 2.0
}

// What the disk gained up to the purge at `n` from the one before, but for a jump on a plain day.
fn Piles.gain(self, n: Int) -> F64? {
  first_hours = (try @pace(n + 1)) * @rest_of_day(min(n + 1, whole_weeks))
  plain = @usual_rises.sum() + F64(plain_days) * (try @weeks[n + 1].extra)
  purge_day = try day_rise(@timeline, @cut - n * hours.per_week)
  first_hours + plain + purge_day - (try @pace(n)) * @rest_of_day(n)
}

// What the purge at `n` left of its week's pile, going by the fall within its hour.
fn Piles.untaken(self, n: Int) -> F64? {
  at = @purged[n]
  length = if n < whole_weeks { at - @purged[n + 1] } else { hours.per_week }
  fall = max(try @timeline.peaks[at - 1], try @timeline.peaks[at]) - try @timeline.low(at)
  (try @pace(n + 1)) * hours.in_days(length) - F64(fall)
}

// How far the disk moved in an hour around the purge at `n`, which its fall may be out by.
fn Piles.drift(self, n: Int) -> F64 {
  before = @timeline.dips[@purged[n] - 1]
  F64(min(before, @timeline.dips.get(@purged[n] + 1) else before))
}

// Whether the latest purge left as much as the `typical` one did. Its day may have a jump in it,
// and its hour may have a daily cleanup, so either can show that.
fn Piles.was_all_taken(self, usual: Reading, typical: Int) -> Bool {
  if @gain(0) is some(gain) and (gain - usual.gain).abs() <= 2.0 * usual.doubt { return true }
  more = (@untaken(0) else return false) - (@untaken(typical) else return false)
  more.abs() <= 2.0 * (usual.doubt + @drift(0) + @drift(typical))
}

// Whether what was odd about the days before the latest purge was more than a jump. A speed-up that
// began in those days was outvoted like one.
fn Piles.has_sped_up(self, usual: Reading) -> Bool {
  slack = 2.0 * usual.doubt
  days = @surpluses(1) + [(@gain(0) else usual.gain) - usual.gain]
  if days.find_where(surplus => surplus.abs() > slack) is some(first)
      and days.find_last_where(surplus => surplus.abs() > slack) is some(last)
      and last - first >= max_jump_days {
    return true
  }

  // Otherwise the disk has to have kept a pace since the purge, for longer than a jump could, and
  // that pace has to have begun before it.
  if @weeks[0].rises.count(rise => rise is not none) < max_jump_days { return false }
  faster = (@weeks[0].extra else return false) - (@weeks[1].extra else return false)
  if faster <= @noise() { return false }
  (day_before, own_day) = (days[plain_days - 1], days[plain_days])
  (lead, until_purge) = (day_before + own_day, faster * (1.0 - @rest_of_day(0)))
  if slack < lead <= faster + until_purge + slack {
    return (own_day - min(lead, until_purge)).abs() <= slack
  }

  @has_just_sped_up(usual)
}

// A speed-up in the last hours before the purge is too small to show in a day, but it left a little
// more behind. Less than that may have come between a purge and the next sample.
fn Piles.has_just_sped_up(self, usual: Reading) -> Bool {
  lefts = @purged.map(at => @timeline.low(at) else panic("a purge was seen to fall"))
  gains = List.filled_by(whole_weeks, n => F64(lefts[n] - lefts[n + 1]))

  // If the purges come during an uneven swell, a little more means nothing.
  if gains[1..].any(gain => (gain - usual.gain).abs() > usual.doubt) { return false }
  usual.doubt / 2.0 < gains[0] - gains[1] - @surpluses(1).sum() <= 4.0 * usual.doubt
}
