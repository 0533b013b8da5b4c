// These tests run the real main on a simulated machine. Times are in minutes from `disks.monday`.
import extra/tui
import server/scenarios { CommandResult, HostProcess, becomes_true, run_command, start_command }
import ./disks { at, gib, sample_at }
import ./main
import ./month { january, wednesday, week }
import ./sample { Sample }
import ./surges { gained, ordinary, runaway }

type Mount = calm | logs | full | db | home

fn used(mount: Mount, minute: Int) -> Int {
  match mount {
    :calm => ordinary(minute)
    :logs => runaway(minute)
    :full => if minute == wednesday { 1000 * gib } else { ordinary(minute) }
    :db => 379 * gib / 2 + gained(minute, week, 1)
    :home => 59 * gib / 2 + gained(minute, week, 1)
  }
}

fn moment(minute: Int) -> Moment { at(0) + 1m * minute }

// Disks of 1,000 GiB that have a sample every five minutes, from 14 December to `last`.
fn samples_of(mounts: [Mount], last: Int = wednesday) -> Text {
  var text = "{sample.header}\n"
  for minute in week..=last by 5 {
    for mount in mounts {
      text += "/{mount.name},{used(mount, minute)},{1000 * gib},{moment(minute)}\n"
    }
  }

  text
}

fn with_samples(samples: Str, scene: fn()) {
  scenarios.run(main.main, autostart: false, () => {
    scenarios.write_file("data/samples.csv", samples)
    scene()
  })
}

fn check(options: Str = "", now: Int = wednesday) -> CommandResult {
  run_command("check data {options} --at {moment(now)}")
}

const all_clear = CommandResult { exit_code: 0, stdout: "", stderr: "" }

fn alert(printed: [Str]) -> CommandResult {
  CommandResult { exit_code: 3, stdout: printed.join("\n") + "\n" }
}

fn file_names() -> List<Text> {
  scenarios.main_host().edit_disk((edit disk) => disk.files.keys())
}

test "it prints the disks that overflow within a week, and changes no file" with scenarios {
  samples = samples_of([:calm, :logs, :db, :home])
  with_samples(samples, () => {
    names = file_names()
    expect check() == alert(["/logs: ! Wed 15:00, in 5h", "/db: Sat 18:00, in 3d 8h"])
    expect file_names() == names and scenarios.read_file("data/samples.csv") == samples
    expect scenarios.read_file("data/marks.json") is none
  })
}

test "it prints nothing if the disks have room" with scenarios {
  with_samples(samples_of([:calm, :home]), () => { expect check() == all_clear })
}

test "the days are counted in whole hours, as the countdown is" with scenarios {
  with_samples(samples_of([:calm, :home], january(13, 11)), () => {
    expect check("--days 10") == all_clear and check("--days 10", january(13, 10, 59)) == all_clear
    expect check("--days 11") == alert(["/home: 23 Jan, in 10 days"])
    expect check("--days 90") == alert(["/home: 23 Jan, in 10 days"])
    expect check("--days 10", january(13, 11)) == alert(["/home: 23 Jan, in 9 days"])
  })
}

test "a full disk comes first" with scenarios {
  with_samples(samples_of([:db, :logs, :full]), () => {
    expect check("--days 1") == alert(["/full: FULL NOW", "/logs: ! Wed 15:00, in 5h"])
  })
}

fn screen(process: HostProcess) -> Text {
  var pane = tui.Pane.new(80, 24, 0)
  _ = pane.push(process.terminal_output().bytes)
  pane.frame(0).text()
}

fn start_watching() -> HostProcess {
  process = start_command("watch data --at {moment(wednesday)}", has_terminal: true)
  expect becomes_true(5s, () => screen(process).contains("quit"))
  process
}

test "a surge that's marked as planned is projected as one" with scenarios {
  with_samples(samples_of([:logs]), () => {
    monitor = start_watching()
    monitor.type_text("pq")
    expect monitor.wait_for_exit(5s) == 0

    marks = scenarios.read_file("data/marks.json")
    expect check() == all_clear and scenarios.read_file("data/marks.json") == marks
  })
}

test "a stale disk gets a line, even if it fits" with scenarios {
  with_samples(samples_of([:calm], january(12, 22)), () => {
    expect check() == all_clear
    expect check(now: january(13, 10, 5)) == alert(["(stale) /calm: none, peaks at 52%"])
  })
}

test "too little history isn't an all-clear" with scenarios {
  with_samples(samples_of([:calm]) + "/new,1,1000,{moment(wednesday)}\n", () => {
    expect check("--days 1") == alert(["/new: no forecast"])
  })
}

test "nor is a file with no samples from the last 29 days" with scenarios {
  with_samples(each("", "{sample.header}\n", "/old,1,1000,{moment(week)}\n"), () => {
    expect check() == alert(["There are no samples from the last 29 days."])
  })
}

test "a skipped line is reported on standard error, and leaves the exit code alone" with scenarios {
  (mount, expected) = each((Mount.home, all_clear), (Mount.full, alert(["/full: FULL NOW"])))
  samples = samples_of([:calm, mount]).replace(sample.header, "{sample.header}\noops")
  with_samples(samples, () => {
    stderr = "diskcast: Skipped 1 line: line 2 isn't disk,used,capacity,time\n"
    expect check() == CommandResult { ..expected, stderr }
  })
}

fn is_refusal(outcome: CommandResult, exit_code: Int, reason: Str) -> Bool {
  outcome.exit_code == exit_code and outcome.stdout == "" and outcome.stderr.contains(reason)
}

test "a bad option exits with 2" with scenarios {
  with_samples(samples_of([:calm, :home]), () => {
    for days in ["0", "91", "soon", "1.5", "-1"] {
      expect is_refusal(check("--days {days}"), 2, "--days")
    }

    expect is_refusal(run_command("check data --at noon"), 2, "--at")
  })
}

test "a file that can't be read exits with 1" with scenarios {
  with_samples(samples_of([:logs]), () => {
    expect is_refusal(run_command("check elsewhere"), 1, "no such file")
    scenarios.write_file("data/marks.json", "shopping list")
    expect is_refusal(check(), 1, "marks.json")
    expect scenarios.read_file("data/marks.json") == "shopping list"
  })
}
