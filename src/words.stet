// How amounts and times are written on the screen.
import zone { Zone }
import ./hours { Hour }

const units = ["KiB", "MiB", "GiB", "TiB", "PiB", "EiB"]

// Three significant digits, in powers of 1,024 as `df -h` has them.
pub fn size(bytes: Int) -> Text {
  if bytes < 1000 { return "{bytes} B" }
  var amount = F64(bytes) / 1024.0, unit = 0
  while amount >= 999.5 { (amount, unit) = (amount / 1024.0, unit + 1) }
  places = if amount < 9.995 { 2 } else if amount < 99.95 { 1 } else { 0 }
  "{amount.to_fixed(places)} {units[unit]}"
}

expect [0, 999, 1000, 10 << 20].map(size) == ["0 B", "999 B", "0.98 KiB", "10.0 MiB"]
expect [512 << 30, 1023 << 30, Int.max_value()].map(size) == ["512 GiB", "1.00 TiB", "8.00 EiB"]

// It rounds down, so that only a full disk shows 100%.
pub fn percent(part: Int, whole: Int) -> Text {
  require whole > 0

  "{i128(part) * 100 / whole}%"
}

expect percent(999, 1000) == "99%" and percent(5, 4) == "125%"

pub fn change(bytes: Int) -> Text { "{if bytes < 0 { "-" } else { "+" }}{size(bytes.abs())}" }

pub fn span(hour_count: Int) -> Text {
  (days, rest) = (hour_count / hours.per_day, hour_count % hours.per_day)
  if days == 0 { "{rest}h" } else if days < 7 { "{days}d {rest}h" } else { "{days} days" }
}

expect [3, 24, 167, 200].map(span) == ["3h", "1d 0h", "6d 23h", "8 days"]

pub fn date_and_time(hour: Hour, local_zone: Zone) -> Text {
  local_zone.format("%a %-d %b %H:%M", hours.start(hour))
}

// A weekday's name is enough until it's nearly that day again.
pub fn recent(hour: Hour, now: Hour, local_zone: Zone) -> Text {
  pattern = if now - hour < 6 * hours.per_day { "%a %H:%M" } else { "%-d %b" }
  local_zone.format(pattern, hours.start(hour))
}

expect [30, 150].map(now => recent(6, now, Zone.new_utc())) == ["Thu 06:00", "1 Jan"]

// Beyond a week, a forecast isn't good to the hour.
pub fn upcoming(hour: Hour, now: Hour, local_zone: Zone) -> Text {
  if hour <= now { return "within the hour" }
  pattern = if hour - now < hours.per_week { "%a %H:%M" } else { "%-d %b" }
  "{local_zone.format(pattern, hours.start(hour))}, in {span(hour - now)}"
}

expect [0, 30, 500].map(hour => upcoming(hour, 0, Zone.new_utc()))
  == ["within the hour", "Fri 06:00, in 1d 6h", "21 Jan, in 20 days"]
