// Measures real disks, and adds their samples to the file.
import cli
import io
import unix { DiskSpace }
import ./sample { ByteCount, Capacity, Sample }

pub table Unmeasurable | message: LogLine {
  bad_name             | "its name isn't one line of text"
  bad_size             | "it doesn't report a size from 1 to 10^18 bytes"
}

// Space that's kept for root isn't counted as capacity, since other users' writes fail without it.
// So the percentage in use is the one that `df` gives.
fn sample_of(disk: Str, space: DiskSpace, at: Moment) -> Sample {
  if disk.is_blank() or disk.has('\n') { fail Unmeasurable.bad_name }

  used = ByteCount.of(space.total - space.free) else fail Unmeasurable.bad_size
  available = ByteCount.of(space.available) else fail Unmeasurable.bad_size
  Sample { disk, used, capacity: Capacity.of(used + available) else fail Unmeasurable.bad_size, at }
}

pub fn measure(mount: cli.File) -> Sample {
  match FileInfo.disk_space(mount.path()) {
    :ok(space) => sample_of(mount.text(), space, Clock.now())
    :failed(reason) => fail io.error(mount.path(), reason)
  }
}

pub fn append(path: Path, samples: [Sample]) {
  lines = samples.map(taken => sample.line(taken)).join("")
  io.append_lines(path, lines, header: "{sample.header}\n")
}

test "reserved space isn't capacity" {
  space = DiskSpace { total: 100, free: 30, available: 25, files: 0, files_free: 0 }
  expect sample_of("/", space, Moment.epoch())
    == Sample { disk: "/", used: 70, capacity: 95, at: Moment.epoch() }
  expect sample_of("a\nb", space, Moment.epoch()) fails :bad_name
  expect sample_of(
    "/proc",
    DiskSpace { ..space, total: 0, free: 0, available: 0 },
    Moment.epoch(),
  ) fails :bad_size
}
