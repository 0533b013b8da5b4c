// Forecasts work in whole hours.
import zone { Zone }

// The number of hours since 1970, in UTC.
pub type Hour = Int

// The same by the local clock, so that midnight is a multiple of 24.
pub type LocalHour = Int

pub const per_day = 24
pub const per_week = 7 * per_day

pub const ms_per_hour = 3_600_000

pub fn containing(moment: Moment) -> Hour { moment.ms().floor_div(ms_per_hour) }

pub fn start(hour: Hour) -> Moment { Moment.from_ms(hour * ms_per_hour) }

pub fn to_local(hour: Hour, local_zone: Zone) -> LocalHour {
  hour + local_zone.offset_at(start(hour)).seconds.floor_div(3600)
}

pub fn day(hour: LocalHour) -> Int { hour.floor_div(per_day) }

pub fn of_day(hour: LocalHour) -> Int { hour.floor_mod(per_day) }

pub fn of_week(hour: LocalHour) -> Int { hour.floor_mod(per_week) }

pub fn in_days(count: Int) -> F64 { F64(count) / F64(per_day) }

// The time between the peak of the hour `from` and the peak of the hour `to`.
pub data Span { from: Hour, to: Hour }

pub fn Span.overlaps(self, other: Span) -> Bool { @from < other.to and other.from < @to }
