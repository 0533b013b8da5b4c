// These tests run the real main on a simulated machine.
import server/scenarios
import ./hours
import ./sample
import ./testing/disks { gib, usual }
import ./testing/machine { comes_to_show, screen, start_watching, with_samples }

const left = "\x1b[D"

fn line_for(disk: Str, used: Int, at: Moment) -> Text { "{disk},{used},{200 * gib},{at}\n" }

// Ten days of a `usual` disk, up to the present hour.
fn ten_days() -> Text {
  now = hours.start(hours.containing(Clock.now()))
  var text = "{sample.header}\n"
  for hour in 0..=240 {
    text += line_for("/var", usual(hour), now - 1h * (240 - hour))
  }

  text
}

fn saved_mark_count() -> Int {
  (scenarios.read_file("data/marks.json") else "").count(`"disk"`)
}

test "a mark outlasts the program, a trial doesn't, and neither touches the samples"
    with scenarios {
  with_samples(ten_days(), () => {
    recorded = scenarios.read_file("data/samples.csv")
    first = start_watching()
    first.type_text("+u")
    expect comes_to_show(first, "Unusual") and comes_to_show(first, "Trying")
    first.signal(:kill)

    second = start_watching()
    expect comes_to_show(second, "Unusual") and not screen(second).contains("Trying")
    second.type_text("uq")
    expect second.wait_for_exit(5s) == 0 and saved_mark_count() == 0
    expect scenarios.read_file("data/samples.csv") == recorded
  })
}

test "monitors that mark at the same time keep each other's marks" with scenarios {
  with_samples(ten_days(), () => {
    monitors = [start_watching(), start_watching(), start_watching()]
    for index, process in monitors { process.type_text("{left.repeat(index)}uq") }
    for process in monitors { expect process.wait_for_exit(5s) == 0 }
    expect saved_mark_count() == 3
  })
}

test "a marks file that can't be understood is reported and left alone" with scenarios {
  with_samples(ten_days(), () => {
    process = start_watching()
    scenarios.write_file("data/marks.json", "shopping list")
    process.type_text("u")
    expect comes_to_show(process, "The mark wasn't saved")
      and not screen(process).contains("Unusual")
    expect scenarios.read_file("data/marks.json") == "shopping list"

    restart = scenarios.run_command("watch data")
    expect restart.exit_code == 1 and restart.stderr.contains("marks.json")
  })
}

test "new samples appear, and the selection and its trial stay with their disk" with scenarios {
  with_samples(ten_days(), () => {
    process = start_watching()
    process.type_text("+")
    expect comes_to_show(process, "Trying")
    scenarios.write_file("data/samples.csv", ten_days() + line_for("/full", 200 * gib, Clock.now()))
    expect comes_to_show(process, "FULL NOW")
    expect screen(process).contains("╭ /var") and screen(process).contains("Trying")
  })
}

test "a mark made in another monitor appears" with scenarios {
  with_samples(ten_days(), () => {
    (first, second) = (start_watching(), start_watching())
    first.type_text("u")
    expect comes_to_show(second, "Unusual")
  })
}

// Adds a disk that has gained 5 GiB an hour more than usual, for the last six hours.
fn with_surge(scene: fn()) {
  with_samples(ten_days(), () => {
    now = hours.start(hours.containing(Clock.now()))
    var text = ten_days()
    for hour in 0..=240 {
      text += line_for("/log", 50 * gib + max(hour - 234, 0) * 5 * gib, now - 1h * (240 - hour))
    }

    scenarios.write_file("data/samples.csv", text)
    scene()
  })
}

test "a planned mark is shared, outlasts the program, and leaves the samples alone" with scenarios {
  with_surge(() => {
    recorded = scenarios.read_file("data/samples.csv")
    (first, second) = (start_watching(), start_watching())
    first.type_text("p")
    expect comes_to_show(first, "Planned:") and comes_to_show(second, "~ none")
    first.signal(:kill)

    third = start_watching()
    expect comes_to_show(third, "~ none")
    third.type_text("\x1b[Bp")
    expect comes_to_show(third, "Surge:") and comes_to_show(second, "Surge:")
    expect saved_mark_count() == 0 and scenarios.read_file("data/samples.csv") == recorded
  })
}

test "monitors that mark a surge and a cleanup at the same time keep both" with scenarios {
  with_surge(() => {
    monitors = [start_watching(), start_watching(), start_watching()]
    for index, keys in ["pq", "\x1b[Buq", "pq"] { monitors[index].type_text(keys) }
    for process in monitors { expect process.wait_for_exit(5s) == 0 }
    expect saved_mark_count() == 2
  })
}

test "a planned mark that can't be saved isn't made" with scenarios {
  with_surge(() => {
    process = start_watching()
    scenarios.write_file("data/marks.json", "shopping list")
    process.type_text("p")
    expect comes_to_show(process, "The mark wasn't saved") and screen(process).contains("Surge:")
    expect scenarios.read_file("data/marks.json") == "shopping list"
  })
}

test "p saves nothing on a disk that has no surge" with scenarios {
  with_samples(ten_days(), () => {
    process = start_watching()
    process.type_text("p")
    expect comes_to_show(process, "This disk has no surge.")
    expect scenarios.read_file("data/marks.json") is none
  })
}

test "marks that were saved before there were surges still count, and are kept" with scenarios {
  with_surge(() => {
    cleaned = hours.start(hours.containing(Clock.now())) - 22h
    saved = `{"unusual_cleanups":[{"disk":"/var","from":"FROM","to":"TO"}]}`
        .replace("FROM", "{cleaned - 1h}")
        .replace("TO", "{cleaned}")
      + "\n"
    scenarios.write_file("data/marks.json", saved)
    process = start_watching()
    process.type_text("p")
    expect comes_to_show(process, "Planned:") and saved_mark_count() == 2
    process.type_text("p\x1b[B")
    expect comes_to_show(process, "Unusual") and scenarios.read_file("data/marks.json") == saved
  })
}
