// Reads the samples file into a history for each disk.
import io
import ./history { History }
import ./sample { Problem, Sample }

pub data BadLine { number: Int, problem: Problem }

// One bad line shouldn't blind the monitor, so those are counted and passed over.
pub type Feed {
  pub readonly disks: Map<Text, History> = Map(),
  pub readonly bad_line_count: Int = 0,
  pub readonly last_bad_line: BadLine? = none,
  line_count: Int = 0,
}

pub fn Feed.new() -> Feed { Feed {} }

pub fn Feed.add(edit self, next: Sample) {
  if edit @disks.get(next.disk) is some(known) {
    known.add(next)
  } else {
    @disks[next.disk] = History.new(next)
  }
}

pub fn Feed.add_line(edit self, line: [u8]) {
  @line_count += 1
  parsed = sample.parse(line) catch problem {
    @bad_line_count += 1
    @last_bad_line = BadLine { number: @line_count, problem }
    return
  }

  if parsed is some(next) { @add(next) }
}

pub fn read(path: Path) -> Feed {
  var feed = Feed.new()
  io.open(path).each_line(line => feed.add_line(line))
  feed
}
