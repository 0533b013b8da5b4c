// Follows the samples file as it grows, and keeps a history for each disk.
import io
import ./history { History }
import ./hours { Hour }
import ./sample { Problem, Sample }

// This gives four whole weeks of changes from one day to the next.
pub const remembered_days = 29

pub const no_samples = "There are no samples from the last {remembered_days} days."

// How far ahead of our clock a collector's may be.
const max_clock_skew = 5m

pub data BadLine { number: Int, problem: Problem }

// One bad line shouldn't blind the monitor, so those are counted and passed over.
pub type Feed {
  pub readonly disks: Map<Text, History> = Map(),
  pub readonly bad_line_count: Int = 0,
  pub readonly last_bad_line: BadLine? = none,
  pub readonly now: Moment,
  // In a replay, `now` is a time that the user chose, so it's no mistake for a sample to be later.
  pub readonly is_replay: Bool,
  // This goes up whenever following the file may have changed the disks.
  pub readonly revision: Int = 0,
  // The file as it was when it was last read, and its whole lines: their count, where they end, and
  // the last of them.
  seen: io.Stat? = none,
  line_count: Int = 0,
  end: Size = 0,
  last_line: List<u8> = [],
  // The time of the earliest sample that was refused for being in the future.
  next_due: Moment? = none,
}

pub fn Feed.new(now: Moment, is_replay: Bool = false) -> Feed { Feed { now, is_replay } }

fn Feed.oldest_hour(self) -> Hour { hours.containing(@now) - remembered_days * hours.per_day + 1 }

pub fn Feed.add(edit self, next: Sample) {
  // A sample of the last 29 days is added to its own disk's history, and no other disk changes.
  spec age = hours.containing(old @now) - hours.containing(next.at)
  claim if age < 29 * 24 and next.at <= old @now {
    succeeds
      and @disks.get(next.disk) is some(history)
      and if (old @disks).get(next.disk) is some(before) {
        history.samples == before.samples + [next]
      } else {
        history.samples == [next]
      }
  }

  claim every name: Text {
    name == next.disk or identical(@disks.get(name), (old @disks).get(name))
  }

  if hours.containing(next.at) < @oldest_hour() or (@is_replay and next.at > @now) { return }

  // It would stay the disk's latest sample, and hide all the real ones until its time came.
  if next.at > @now + max_clock_skew {
    @next_due = min(@next_due else next.at, next.at)
    fail Problem.future
  }

  if edit @disks.get(next.disk) is some(known) {
    known.add(next)
  } else {
    @disks[next.disk] = History.new(next)
  }
}

pub fn Feed.add_line(edit self, line: [u8]) {
  @line_count += 1
  {
    if sample.parse(line) is some(next) { @add(next) }
  } catch problem {
    @bad_line_count += 1
    @last_bad_line = BadLine { number: @line_count, problem }
  }
}

// Returns none if no line was skipped.
pub fn Feed.describe_skipped(self) -> Text? {
  bad = try @last_bad_line
  "Skipped {@bad_line_count.with_noun("line", "lines")}: line {bad.number} {bad.problem.message}"
}

// Brings the feed up to `now` and to the end of the file, and returns whether the file has
// changed. If it fails, the feed keeps the samples that it had, and any that it has read since.
pub fn Feed.follow(edit self, path: Path, now: Moment) -> Bool {
  claim if @revision == old @revision { identical(@disks, old @disks) }

  is_new_hour = hours.containing(now) != hours.containing(@now)

  // If the clock was set back, some of what has been read may now be in the future.
  if now < @now - max_clock_skew { @seen = none }

  // What was in the future may not be any longer.
  if @next_due is some(due) and due <= now { @seen = none }
  @now = now
  if is_new_hour {
    @revision += 1
    @forget_old_samples()
  }

  file = io.open(path)
  stat = file.stat()
  if @seen == stat { return false }

  @revision += 1
  if @has_only_grown(file, stat) {
    @read_on(file)
  } else {
    var fresh = Feed { now, is_replay: @is_replay, revision: @revision }
    fresh.read_on(file)
    self = fresh
  }

  @seen = stat
  true
}

fn Feed.forget_old_samples(edit self) {
  // A disk is kept for as long as it has a sample in the last 29 days.
  claim every name, history in old @disks {
    @disks.has(name)
      == (hours.containing(@now) - hours.containing(history.usage.latest_at) < 29 * 24)
  }

  oldest = @oldest_hour()
  @disks.retain((_, history) => hours.containing(history.usage.latest_at) >= oldest)
  for _, edit history in @disks { history.forget_before(oldest) }
}

// A file that was rewritten in place may be longer too, so this looks for the last line again.
fn Feed.has_only_grown(self, file: io.File, stat: io.Stat) -> Bool {
  seen = @seen else return false
  stat.is_same_file(seen)
    and stat.size > seen.size
    and file.read_exact(@end - @last_line.size, @last_line.size) == @last_line
}

fn Feed.read_on(edit self, file: io.File) {
  var line = List<u8>()
  file.read_with(at: @end, chunk => {
    var rest = chunk
    while rest.find('\n') is some(newline) {
      line.extend(rest[..newline + 1])
      rest = rest[newline + 1..]
      @add_line(line)
      @end += line.size
      swap(edit @last_line, edit line)
      line.clear()
    }

    line.extend(rest)
  })

  // A last line with no newline may be whole, or still being written, which is no mistake. It's
  // read again when the file grows, and a sample that's added twice counts once.
  {
    if sample.parse(line) is some(next) { @add(next) }
  } catch _ {}
}
