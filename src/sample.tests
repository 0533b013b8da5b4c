test "a line is read, with or without quotes and an offset" {
  expected = Sample { disk: "/var", used: 5, capacity: 9, at: Moment.from_ms(3_600_000) }
  expect parse("/var,5,9,1970-01-01T01:00:00Z") == expected
  expect parse("\"/var\", 5, 9, 1970-01-01T03:00:00+02:00\r") == expected
}

test "blank lines and the header aren't samples" {
  expect parse(each("", " \r", header, "\u{feff}{header}\r")) is none
}

test "a bad line says what's wrong" {
  expect parse([0xff]) fails :not_utf8
  expect parse(each("a,1,2", "a,1,2,3,4", "\"a,1,2,3")) fails :bad_columns
  expect parse(" ,1,2,2027-01-06T00:00:00Z") fails :bad_name
  expect parse("a,{each("-1", "5G", "1000000000000000001")},2,2027-01-06T00:00:00Z") fails :bad_used
  expect parse("a,1,0,2027-01-06T00:00:00Z") fails :bad_capacity
  expect parse("a,1,2,yesterday") fails :bad_time
}

test "no part of a line passes for a sample" {
  whole = "a,10,200,2027-01-06T00:00:00+01:00"
  expect parse(whole[..each(1..whole.size)]) fails _
}

test "a sample that's written as a line is read back" (
  used: ByteCount,
  capacity: Capacity,
  seconds: u32,
) {
  disk = each("/var", " spaced ", `a "quoted", name`, "données", "disk")
  written = Sample { disk, used, capacity, at: Moment.from_seconds(seconds) }
  expect parse(line(written)) == written
}
