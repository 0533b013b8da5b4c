// Sets a disk's forecast against its capacity, and ranks the disks by what comes of it.
import zone { Zone }
import ./cleanups { Cleanup }
import ./forecast { Forecast }
import ./history { History }
import ./hours { Hour, Span }
import ./sample { ByteCount, max_bytes }
import ./surge/plans { Plan }
import ./surge/surges { Surge }

// A disk whose latest sample is older than this is flagged.
const stale_hours = 12

pub type Percent = Int where 0 <= it < 100

pub type Verdict =
  | full             // Its latest sample had no room left.
  | overflows(Hour)  // This is the first hour whose peak leaves no room.
  | fits(Percent)    // Its highest projected peak takes this percentage of the capacity.
  | unknown          // There's too little history.

fn judge(used: Int, projection: Forecast?, capacity: Int) -> Verdict {
  require capacity > 0

  claim is_true(result, used, projection, capacity)

  if used >= capacity { return :full }
  known = projection else return :unknown
  if known.needs.find_where(need => need >= capacity) is some(ahead) {
    return :overflows(known.start + ahead)
  }

  highest = known.needs.max() else panic("a forecast has hours")
  :fits(Percent(i128(highest) * 100 / capacity))
}

spec fn is_true(verdict: Verdict, used: Int, projection: Forecast?, capacity: Int) -> Bool {
  opaque

  match verdict {
    :full => used >= capacity
    :unknown => used < capacity and projection is none
    :fits(_) => used < capacity
      and projection is some(known)
      and every need in known.needs { need < capacity }
    :overflows(hour) => used < capacity
      and projection is some(known)
      and known.start <= hour < known.start + known.needs.size
      and known.needs[hour - known.start] >= capacity
      and every ahead in 0..hour - known.start { known.needs[ahead] < capacity }
  }
}

pub type Outlook {
  pub readonly name: Text,
  pub readonly history: History,
  pub readonly cleanups: List<Cleanup>,
  pub readonly forecast: Forecast?,
  // Capacity that the user is trying out. The verdict counts it.
  pub readonly extra: ByteCount,
  pub readonly verdict: Verdict,
}
  // The overflow that's reported is the first one, whatever comes after it. A disk is said to fit
  // only if it has a forecast, and every peak of that fits.
  claim is_true(@verdict, @history.usage.latest, @forecast, @history.capacity + @extra)
  claim forecast.covers_calm(@forecast)

pub fn Outlook.new(
  name: Str,
  take history: History,
  local_zone: Zone,
  now: Hour,
  unusual: [Span] = [],
  planned: [Plan] = [],
) -> Outlook {
  claim result.name == name and identical(result.history, history) and result.extra == 0
  claim forecast.has_enough_history(result.forecast, history.usage, local_zone)

  // The forecast is told to leave out just the cleanups that are shown as unusual.
  claim identical(
    result.forecast,
    forecast.fit(
      history.usage,
      local_zone,
      now,
      cleanups.unusual_spans(result.cleanups),
      planned,
      history.full_hours,
    ),
  )

  found = cleanups.find(history.usage, unusual)
  projection = forecast.fit(
    history.usage,
    local_zone,
    now,
    cleanups.unusual_spans(found),
    planned,
    history.full_hours,
  )
  verdict = judge(history.usage.latest, projection, history.capacity)
  Outlook { name, cleanups: found, history, forecast: projection, extra: 0, verdict }
}

pub fn Outlook.capacity(self) -> Int { @history.capacity + @extra }

pub fn Outlook.is_stale(self, now: Moment) -> Bool {
  now - @history.usage.latest_at > 1h * stale_hours
}

// A disk with no forecast may.
pub fn Outlook.may_fill_before(self, end: Hour) -> Bool {
  claim result == not @has_room_before(end)

  match @verdict {
    :full | :unknown => true
    :overflows(hour) => hour < end
    :fits(_) => false
  }
}

// Whether it has room now, and has a forecast in which every hour before `end` fits.
pub spec fn Outlook.has_room_before(self, end: Hour) -> Bool {
  @history.usage.latest < @history.capacity + @extra
    and @forecast is some(known)
    and every ahead, need in known.needs {
      known.start + ahead >= end or need < @history.capacity + @extra
    }
}

// A disk with no forecast has none.
pub fn Outlook.surge(self) -> read Surge? { (try @forecast).surge }

pub fn Outlook.is_planned(self) -> Bool { @surge() is some(surge) and surge.is_planned }

// The mark that would make its surge a planned one.
pub fn Outlook.plan(self) -> Plan? {
  known = try @forecast
  surge = try known.surge
  latest = hours.containing(@history.usage.latest_at)
  Plan {
    span: Span { from: surge.since, to: latest },
    usual_gain: surge.usual_gain,
    pace: surge.pace,
    floor: known.trend.floor_at(latest).to_int_clamped(0, max_bytes),
  }
}

pub fn Outlook.try_extra(edit self, extra: ByteCount) {
  // A trial changes neither what was recorded nor what's projected.
  claim identical(self, Outlook { ..old self, extra, verdict: @verdict })

  // More room never brings an overflow closer.
  claim if extra >= old @extra { not runs_out_sooner(@verdict, old @verdict) }

  verdict = judge(@history.usage.latest, @forecast, @history.capacity + extra)
  self = Outlook { ..self, extra, verdict }
}

pub fn Outlook.verdict_without_extra(self) -> Verdict {
  judge(@history.usage.latest, @forecast, @history.capacity)
}

pub fn Outlook.verdict_without_surge(self) -> Verdict {
  spec calm = @forecast.map(known => known.without_surge())
  claim is_true(result, @history.usage.latest, calm, @history.capacity + @extra)

  // A surge never makes an overflow later.
  claim not runs_out_sooner(result, @verdict)

  judge(@history.usage.latest, @forecast.map(known => known.without_surge()), @capacity())
}

table urgency(verdict: Verdict) -> (Int, Int) {
  :full            => (0, 0)
  :overflows(hour) => (1, hour)
  :fits(percent)   => (2, 100 - percent)
  :unknown         => (3, 0)
}

// Whether the first disk runs out of room before the second does.
spec fn runs_out_sooner(first: Verdict, second: Verdict) -> Bool {
  match first {
    :full => second is not :full
    :overflows(hour) =>
      second is :fits(_) | :unknown or (second is :overflows(later) and hour < later)
    :fits(_) | :unknown => false
  }
}

pub spec fn is_ranked(outlooks: [Outlook]) -> Bool {
  every above in 0..outlooks.size {
    every below in above + 1..outlooks.size {
      not runs_out_sooner(outlooks[below].verdict, outlooks[above].verdict)
    }
  }
}

// Disks that tie are in the order of their names.
pub fn rank(edit outlooks: List<Outlook>) {
  claim is_ranked(outlooks)
  claim is_permutation(outlooks, old outlooks)

  outlooks.sort_with((a, b) => a.name < b.name)
  outlooks.sort_with((a, b) => urgency(a.verdict) < urgency(b.verdict))
}
