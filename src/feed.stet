// Reads the samples file into a history for each disk.
import io
import ./history { History }
import ./hours { Hour }
import ./sample { Problem, Sample }

// This gives four whole weeks of changes from one day to the next.
pub const remembered_days = 29

// How far ahead of our clock a collector's may be.
const max_clock_skew = 5m

pub data BadLine { number: Int, problem: Problem }

// One bad line shouldn't blind the monitor, so those are counted and passed over.
pub type Feed {
  pub readonly disks: Map<Text, History> = Map(),
  pub readonly bad_line_count: Int = 0,
  pub readonly last_bad_line: BadLine? = none,
  pub readonly now: Moment,
  // In a replay, `now` is a time that the user chose, so it's no mistake for a sample to be later.
  pub readonly is_replay: Bool,
  line_count: Int = 0,
}

pub fn Feed.new(now: Moment, is_replay: Bool = false) -> Feed { Feed { now, is_replay } }

fn Feed.oldest_hour(self) -> Hour { hours.containing(@now) - remembered_days * hours.per_day + 1 }

pub fn Feed.add(edit self, next: Sample) {
  if hours.containing(next.at) < @oldest_hour() or (@is_replay and next.at > @now) { return }

  // It would stay the disk's latest sample, and hide all the real ones until its time came.
  if next.at > @now + max_clock_skew { fail Problem.future }

  if edit @disks.get(next.disk) is some(known) {
    known.add(next)
  } else {
    @disks[next.disk] = History.new(next)
  }
}

pub fn Feed.add_line(edit self, line: [u8]) {
  @line_count += 1
  {
    if sample.parse(line) is some(next) { @add(next) }
  } catch problem {
    @bad_line_count += 1
    @last_bad_line = BadLine { number: @line_count, problem }
  }
}

pub fn Feed.read(edit self, path: Path) { io.open(path).each_line(line => @add_line(line)) }
