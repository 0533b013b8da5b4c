// Forecasts work in whole hours.

// The number of hours since 1970, in UTC.
pub type Hour = Int

pub const per_day = 24
pub const per_week = 7 * per_day

const ms_per_hour = 3_600_000

pub fn containing(moment: Moment) -> Hour { moment.ms().floor_div(ms_per_hour) }

pub fn start(hour: Hour) -> Moment { Moment.from_ms(hour * ms_per_hour) }
