// One measurement of a disk, and its line in the samples file.
import csv
import time

// An exabyte. It leaves room in an Int for sums of sizes.
pub const max_bytes = 1_000_000_000_000_000_000

pub type ByteCount = Int where 0 <= it <= max_bytes
pub type Capacity = Int where 1 <= it <= max_bytes

// `used` may be above `capacity`, as it is when a quota is overshot.
pub data Sample { disk: Text, used: ByteCount, capacity: Capacity, at: Moment }

// The time comes last because a time that's cut short doesn't parse. A number that's cut short
// would, and half a line would then pass for a sample.
pub const header = "disk,used,capacity,time"

pub table Problem | message: Str {
  not_utf8        | "isn't UTF-8"
  bad_columns     | "isn't disk,used,capacity,time"
  bad_name        | "has no disk name"
  bad_used        | "needs used bytes from 0 to 10^18"
  bad_capacity    | "needs a capacity from 1 to 10^18 bytes"
  bad_time        | "needs a time like 2027-01-06T14:30:00Z"
  future          | "is dated in the future"
}

// Returns none for a blank line or the header.
pub fn parse(bytes: [u8]) -> Sample? {
  text = (bytes.utf8() else fail Problem.not_utf8).trim_prefix("\u{feff}").trim_end()
  if text.is_empty() { return none }

  rows = csv.rows(text, ',') catch _ { fail Problem.bad_columns }
  [cells] = rows else fail Problem.bad_columns
  [disk, used, capacity, at] = cells else fail Problem.bad_columns
  if at == "time" and cells.join(",") == header { return none }
  if disk.is_blank() { fail Problem.bad_name }

  Sample {
    disk,
    used: parse_bytes(used) else fail Problem.bad_used,
    capacity: parse_capacity(capacity) else fail Problem.bad_capacity,
    at: parse_time(at.trim()) else fail Problem.bad_time,
  }
}

pub fn line(sample: Sample) -> Text {
  var text = ""
  cells = [sample.disk, "{sample.used}", "{sample.capacity}", time.format(sample.at)]
  csv.add_exact_row(edit text, cells, ',', :lf)
  text
}

fn parse_bytes(cell: Str) -> ByteCount? { ByteCount.of(try cell.trim().to_int()) }

fn parse_capacity(cell: Str) -> Capacity? { Capacity.of(try parse_bytes(cell)) }

// An offset has to have its minutes, since +05 may be what's left of +05:30.
fn parse_time(cell: Str) -> Moment? {
  if cell.get(cell.size - 3) is some('+' | '-') { return none }
  time.parse(cell)
}
