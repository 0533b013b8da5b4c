import system { FakeDisk }
import ./testing/disks { at }

with Fs, Disk, FileInfo, FileControl = FakeDisk.new()

fn line_at(moment: Moment, used: Int) -> Text { "a,{used},100,{moment}" }

test "a bad line is counted, and the lines after it are still read" {
  var feed = Feed.new(at(0))
  for line in [sample.header, "oops", line_at(at(0), 7)] { feed.add_line(line) }
  expect feed.bad_line_count == 1 and feed.disks["a"].usage.latest == 7
  expect feed.last_bad_line == BadLine { number: 2, problem: :bad_columns }
}

test "a sample from the future is refused, unless it's only a few minutes ahead" {
  var feed = Feed.new(at(0))
  feed.add_line(line_at(at(0) + 5m, 1))
  feed.add_line(line_at(at(0) + each(6m, 1_000_000h), 2))
  expect feed.disks["a"].usage.latest == 1 and feed.last_bad_line?.problem == :future
}

test "a replay leaves out what came later, without complaint" {
  var feed = Feed.new(at(0), is_replay: true)
  for line in [line_at(at(0), 1), line_at(at(0) + 1s, 2), line_at(at(9), 3)] { feed.add_line(line) }
  expect feed.disks["a"].usage.latest == 1 and feed.bad_line_count == 0
}

test "only the last 29 days are read" {
  var feed = Feed.new(at(29 * 24))
  for hour in 0..3 { feed.add_line(line_at(at(hour), 1)) }
  expect feed.disks["a"].usage.peaks.size == 2 and feed.bad_line_count == 0
}

fn append(text: Str) { io.open_to_write("samples").add(text) }

test "a file gives the same feed however it's cut up as it's written" (cuts: List<u8>) {
  text = "{sample.header}\r\n{line_at(at(0), 5)}\noops\n\n{line_at(at(1), 70)}\n{line_at(at(2), 9)}"
  var feed = Feed.new(at(2)), written = 0
  for end in cuts.map(cut => Int(cut) % text.size).sorted() + [text.size] {
    append(text[written..end])
    written = end
    _ = feed.follow("samples", at(2))
  }

  expect feed.disks["a"].usage.peaks.values() == [5, 70, 9]
  expect feed.bad_line_count == 1 and feed.last_bad_line?.number == 3
  expect not feed.follow("samples", at(2))
}

test "a file that's replaced or rewritten is read afresh" {
  var feed = Feed.new(at(9))
  append("{line_at(at(0), 50)}\n")
  _ = feed.follow("samples", at(9))

  rewritten = "{line_at(at(1), 1)}\n".repeat(each(1, 3))
  if each(true, false) {
    io.save("samples", rewritten)
  } else {
    io.open_to_write("samples").resize(0)
    append(rewritten)
  }

  expect feed.follow("samples", at(9))
  expect feed.disks["a"].usage.peaks.values() == [1] and feed.bad_line_count == 0
}

test "old samples are forgotten, and at last their disk" {
  var feed = Feed.new(at(1))
  append("{line_at(at(0), 1)}\n{line_at(at(1), 2)}\n")
  _ = feed.follow("samples", at(1))
  _ = feed.follow("samples", at(29 * 24))
  expect feed.disks["a"].usage.peaks.values() == [2]
  _ = feed.follow("samples", at(29 * 24 + 1))
  expect feed.disks.is_empty()
}

test "when the clock is set back, what's now in the future is dropped" {
  var feed = Feed.new(at(9))
  append("{line_at(at(0), 1)}\n{line_at(at(9), 2)}\n")
  for hour in [9, 1] { _ = feed.follow("samples", at(hour)) }
  expect feed.disks["a"].usage.latest == 1
}

test "samples come back when a clock that was set back is put right" {
  var feed = Feed.new(at(9))
  append("{line_at(at(0), 1)}\n{line_at(at(9), 100)}\n")
  for hour in [9, 1, 9] { _ = feed.follow("samples", at(hour)) }
  expect feed.disks["a"].usage.latest == 100 and feed.bad_line_count == 0
}

type Minute = Int where 0 <= it < 200
type Step = write(Minute, u8) | poll(Minute)

test "whatever the clock has done, a monitor ends up with what a new one reads" (
  steps: List<Step>,
) {
  var followed = Feed.new(at(0)), fresh = Feed.new(at(4))
  append("{line_at(at(0), 1)}\n")
  for step in steps {
    match step {
      :write(minute, used) => append("{line_at(at(0) + 1m * minute, used)}\n")
      :poll(minute) => _ = followed.follow("samples", at(0) + 1m * minute)
    }
  }

  _ = followed.follow("samples", at(4))
  _ = fresh.follow("samples", at(4))
  expect followed.disks["a"].usage == fresh.disks["a"].usage and followed.bad_line_count == 0
}

test "samples that are ahead don't have the file read again at every poll" {
  var feed = Feed.new(at(0)), reads = 0
  for minute in 0..60 { append("{line_at(at(0) + 1m * minute, minute)}\n") }
  for minute in 0..60 {
    if feed.follow("samples", at(0) + 1m * minute) { reads += 1 }
  }

  expect reads == 10 and feed.disks["a"].usage.latest == 59
}
