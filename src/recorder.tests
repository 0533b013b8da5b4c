// These tests run the real main on a simulated machine.
import server/scenarios { CommandResult, run_command, start_command }
import ./main

fn with_mounts(scene: fn()) {
  scenarios.run(main.main, autostart: false, files: [("a/file", "x"), ("b/file", "y")], scene)
}

// The disks of the lines that can be read, in order.
fn recorded_disks() -> List<Text> {
  lines = (scenarios.read_file("data/samples.csv") else "").lines()
  lines.filter_map(line => (sample.parse(line) catch _ { none })?.disk)
}

test "each run adds a sample for each disk, below one header" with scenarios {
  with_mounts(() => {
    for _ in 0..2 { expect run_command("record data a b") == CommandResult {} }
    expect recorded_disks() == ["a", "b", "a", "b"]
    expect scenarios.read_file("data/samples.csv")?.lines().size == 5
  })
}

test "a disk that can't be measured is reported, and the others are recorded" with scenarios {
  with_mounts(() => {
    result = run_command("record data a gone b")
    expect result.exit_code == 1 and result.stderr.contains("gone")
    expect recorded_disks() == ["a", "b"]
  })
}

test "half a line that a crash left doesn't spoil the next" with scenarios {
  with_mounts(() => {
    scenarios.write_file("data/samples.csv", "a,1,2,2027-01-06T00:00:00Z\nb,10,2")
    expect run_command("record data b").exit_code == 0
    expect recorded_disks() == ["a", "b"]
  })
}

test "runs at the same time lose no sample" with scenarios {
  with_mounts(() => {
    runs = ["a", "b", "a b"].map(mounts => start_command("record data {mounts}"))
    for run in runs { expect run.wait_for_exit(1m) == 0 }
    expect recorded_disks().sorted() == ["a", "a", "b", "b"]
  })
}
