// These tests run the real main on a simulated machine.
import extra/tui
import server/scenarios { HostProcess, becomes_true, start_command }
import ./disks { gib, usual }
import ./hours
import ./main
import ./sample

const left = "\x1b[D"

fn line_for(disk: Str, used: Int, at: Moment) -> Text { "{disk},{used},{200 * gib},{at}\n" }

// Ten days of a `usual` disk, up to the present hour.
fn ten_days() -> Text {
  now = hours.start(hours.containing(Clock.now()))
  var text = "{sample.header}\n"
  for hour in 0..=240 {
    text += line_for("/var", usual(hour), now - 1h * (240 - hour))
  }

  text
}

fn with_samples(scene: fn()) {
  scenarios.run(main.main, autostart: false, () => {
    scenarios.write_file("data/samples.csv", ten_days())
    scene()
  })
}

fn screen(process: HostProcess) -> Text {
  var pane = tui.Pane.new(80, 24, 0)
  _ = pane.push(process.terminal_output().bytes)
  pane.frame(0).text()
}

fn comes_to_show(process: HostProcess, text: Str) -> Bool {
  becomes_true(5s, () => screen(process).contains(text))
}

fn start_watching() -> HostProcess {
  process = start_command("watch data", has_terminal: true)
  expect comes_to_show(process, "/var")
  process
}

fn saved_mark_count() -> Int {
  (scenarios.read_file("data/marks.json") else "").count(`"disk"`)
}

test "a mark outlasts the program, a trial doesn't, and neither touches the samples"
    with scenarios {
  with_samples(() => {
    recorded = scenarios.read_file("data/samples.csv")
    first = start_watching()
    first.type_text("+u")
    expect comes_to_show(first, "Unusual") and comes_to_show(first, "Trying")
    first.signal(:kill)

    second = start_watching()
    expect comes_to_show(second, "Unusual") and not screen(second).contains("Trying")
    second.type_text("uq")
    expect second.wait_for_exit(5s) == 0 and saved_mark_count() == 0
    expect scenarios.read_file("data/samples.csv") == recorded
  })
}

test "monitors that mark at the same time keep each other's marks" with scenarios {
  with_samples(() => {
    monitors = [start_watching(), start_watching(), start_watching()]
    for index, process in monitors { process.type_text("{left.repeat(index)}uq") }
    for process in monitors { expect process.wait_for_exit(5s) == 0 }
    expect saved_mark_count() == 3
  })
}

test "a marks file that can't be understood is reported and left alone" with scenarios {
  with_samples(() => {
    process = start_watching()
    scenarios.write_file("data/marks.json", "shopping list")
    process.type_text("u")
    expect comes_to_show(process, "The mark wasn't saved")
      and not screen(process).contains("Unusual")
    expect scenarios.read_file("data/marks.json") == "shopping list"

    restart = scenarios.run_command("watch data")
    expect restart.exit_code == 1 and restart.stderr.contains("marks.json")
  })
}

test "new samples appear, and the selection and its trial stay with their disk" with scenarios {
  with_samples(() => {
    process = start_watching()
    process.type_text("+")
    expect comes_to_show(process, "Trying")
    scenarios.write_file("data/samples.csv", ten_days() + line_for("/full", 200 * gib, Clock.now()))
    expect comes_to_show(process, "FULL NOW")
    expect screen(process).contains("╭ /var") and screen(process).contains("Trying")
  })
}

test "a mark made in another monitor appears" with scenarios {
  with_samples(() => {
    (first, second) = (start_watching(), start_watching())
    first.type_text("u")
    expect comes_to_show(second, "Unusual")
  })
}
