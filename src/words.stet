// How amounts are written on the screen.

const units = ["KiB", "MiB", "GiB", "TiB", "PiB", "EiB"]

// Three significant digits, in powers of 1,024 as `df -h` has them.
pub fn size(bytes: Int) -> Text {
  if bytes < 1000 { return "{bytes} B" }
  var amount = F64(bytes) / 1024.0, unit = 0
  while amount >= 999.5 { (amount, unit) = (amount / 1024.0, unit + 1) }
  places = if amount < 9.995 { 2 } else if amount < 99.95 { 1 } else { 0 }
  "{amount.to_fixed(places)} {units[unit]}"
}

expect [0, 999, 1000, 10 << 20].map(size) == ["0 B", "999 B", "0.98 KiB", "10.0 MiB"]
expect [512 << 30, 1023 << 30, Int.max_value()].map(size) == ["512 GiB", "1.00 TiB", "8.00 EiB"]

// It rounds down, so that only a full disk shows 100%.
pub fn percent(part: Int, whole: Int) -> Text {
  require whole > 0

  "{i128(part) * 100 / whole}%"
}

expect percent(999, 1000) == "99%" and percent(5, 4) == "125%"
