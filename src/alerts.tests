// These tests run the real main on a simulated machine. Times are in minutes from `disks.monday`.
import tasks
import extra/term_ui as ui
import server/scenarios { CommandResult, run_command, start_command }
import ./feed { Feed }
import ./marks { PlannedMark }
import ./sample { Sample }
import ./testing/disks { at, gib, sample_at, usual, utc }
import ./testing/looks { samples_between }
import ./testing/machine { comes_to_show, start_watching, with_samples }
import ./testing/minutes { gained, january, moment, wednesday, week }
import ./testing/swells { ordinary, runaway }
import ./view

type Mount = calm | logs | full | db | home

fn used(mount: Mount, minute: Int) -> Int {
  match mount {
    :calm => ordinary(minute)
    :logs => min(runaway(minute), 1000 * gib)
    :full => if minute == wednesday { 1000 * gib } else { ordinary(minute) }
    :db => 379 * gib / 2 + gained(minute, week, 1)
    :home => 59 * gib / 2 + gained(minute, week, 1)
  }
}

// Disks of 1,000 GiB that have a sample every five minutes, from 14 December to `last`.
fn samples_of(mounts: [Mount], last: Int = wednesday) -> Text {
  samples = mounts.flat_map(mount => {
    samples_between(week, last, minute => used(mount, minute), disk: "/{mount.name}")
  })

  "{sample.header}\n" + samples.sorted_by(next => next.at).map(next => sample.line(next)).join("")
}

fn check(options: Str = "", now: Int = wednesday) -> CommandResult {
  run_command("check data {options} --at {moment(now)}")
}

const all_clear = CommandResult { exit_code: 0, stdout: "", stderr: "" }

fn alert(printed: [Str]) -> CommandResult {
  CommandResult { exit_code: 3, stdout: printed.join("\n") + "\n" }
}

fn file_names() -> List<Text> {
  scenarios.main_host().edit_disk((edit disk) => disk.files.keys())
}

test "check prints the disks that overflow within a week, and changes no file" with scenarios {
  samples = samples_of([:calm, :logs, :db, :home])
  with_samples(samples, () => {
    names = file_names()
    expect check() == alert(["/logs: ! Wed 15:00, in 5h", "/db: Sat 18:00, in 3d 8h"])
    expect file_names() == names and scenarios.read_file("data/samples.csv") == samples
    expect scenarios.read_file("data/marks.json") is none
  })
}

test "check prints nothing if the disks have room" with scenarios {
  with_samples(samples_of([:calm, :home]), () => { expect check() == all_clear })
}

test "check counts its days in whole hours, as the countdown does" with scenarios {
  with_samples(samples_of([:calm, :home], january(13, 11)), () => {
    expect check("--days 10") == all_clear and check("--days 10", january(13, 10, 59)) == all_clear
    expect check("--days 11") == alert(["/home: 23 Jan, in 10 days"])
    expect check("--days 90") == alert(["/home: 23 Jan, in 10 days"])
    expect check("--days 10", january(13, 11)) == alert(["/home: 23 Jan, in 9 days"])
  })
}

test "check lists a full disk first" with scenarios {
  with_samples(samples_of([:db, :logs, :full]), () => {
    expect check("--days 1") == alert(["/full: FULL NOW", "/logs: ! Wed 15:00, in 5h"])
  })
}

test "a surge that's marked as planned is projected as one" with scenarios {
  with_samples(samples_of([:logs]), () => {
    monitor = start_watching(moment(wednesday))
    monitor.type_text("pq")
    expect monitor.wait_for_exit(5s) == 0

    marks = scenarios.read_file("data/marks.json")
    expect check() == all_clear and scenarios.read_file("data/marks.json") == marks
  })
}

test "a planned mark is saved as one line, and its surge is listed within three hours of filling"
    with scenarios {
  with_samples(samples_of([:logs], january(13, 14)), () => {
    monitor = start_watching(moment(wednesday))
    monitor.type_text("pq")
    expect monitor.wait_for_exit(5s) == 0
    expect scenarios.read_file("data/marks.json")
      == `{"unusual_cleanups":[],"planned_surges":[{"disk":"/logs",`
        + `"from":"2027-01-13T07:00:00.000Z","to":"2027-01-13T10:00:00.000Z",`
        + `"usual_gain":0,"pace":64424509440,"floor":623665042774}]}`
        + "\n"
    expect check(now: january(13, 14)) == alert(["/logs: ~ Wed 15:00, in 1h"])
  })
}

test "a disk that its surge has filled is listed with its flag, planned or not" with scenarios {
  now = january(13, 17)
  with_samples(samples_of([:logs], now), () => {
    expect check(now: now) == alert(["/logs: ! FULL NOW"])

    monitor = start_watching(moment(now))
    expect comes_to_show(monitor, "It had no room left at its latest sample.")
    expect comes_to_show(monitor, "Surge: +60.0 GiB an hour since Wed 07:00. Without it: FULL NOW.")
    monitor.type_text("pq")
    expect monitor.wait_for_exit(5s) == 0 and check(now: now) == alert(["/logs: ~ FULL NOW"])
  })
}

test "a stale disk keeps its surge, and the screen says how old its sample is" with scenarios {
  now = january(13, 23)
  with_samples(samples_of([:logs]), () => {
    expect check(now: now) == alert(["(stale) /logs: ! within the hour"])
    expect comes_to_show(start_watching(moment(now)), "The latest sample is 13h old.")
  })
}

test "a stale disk gets a line, even if it fits" with scenarios {
  with_samples(samples_of([:calm], january(12, 22)), () => {
    expect check() == all_clear
    expect check(now: january(13, 10, 5)) == alert(["(stale) /calm: none, peaks at 52%"])
  })
}

test "too little history isn't an all-clear" with scenarios {
  with_samples(samples_of([:calm]) + "/new,1,1000,{moment(wednesday)}\n", () => {
    expect check("--days 1") == alert(["/new: no forecast"])
  })
}

test "a file with no samples from the last 29 days isn't an all-clear" with scenarios {
  with_samples(each("", "{sample.header}\n", "/old,1,1000,{moment(week)}\n"), () => {
    expect check() == alert(["There are no samples from the last 29 days."])
  })
}

test "a skipped line is reported on standard error, and leaves the exit code alone" with scenarios {
  (mount, expected) = each((Mount.home, all_clear), (Mount.full, alert(["/full: FULL NOW"])))
  samples = samples_of([:calm, mount]).replace(sample.header, "{sample.header}\noops")
  with_samples(samples, () => {
    stderr = "diskcast: Skipped 1 line: line 2 isn't disk,used,capacity,time\n"
    expect check() == CommandResult { ..expected, stderr }
  })
}

test "skipped lines are counted, and the last one's problem is given" with scenarios {
  bad_lines = "oops\n/calm,5G,1073741824000,2027-01-13T10:00:00Z\n"
  with_samples(samples_of([:calm]) + bad_lines, () => {
    stderr = "diskcast: Skipped 2 lines: line 8764 needs used bytes from 0 to 10^18\n"
    expect check() == CommandResult { ..all_clear, stderr }
  })
}

fn is_refusal(outcome: CommandResult, exit_code: Int, reason: Str) -> Bool {
  outcome.exit_code == exit_code and outcome.stdout == "" and outcome.stderr.contains(reason)
}

test "a bad option exits with 2" with scenarios {
  with_samples(samples_of([:calm, :home]), () => {
    for days in ["0", "91", "soon", "1.5", "-1"] {
      expect is_refusal(check("--days {days}"), 2, "--days")
    }

    expect is_refusal(run_command("check data --at noon"), 2, "--at")
  })
}

test "a file that can't be read exits with 1" with scenarios {
  with_samples(samples_of([:logs]), () => {
    expect is_refusal(run_command("check elsewhere"), 1, "no such file")
    scenarios.write_file("data/marks.json", "shopping list")
    expect is_refusal(check(), 1, "marks.json")
    expect scenarios.read_file("data/marks.json") == "shopping list"
  })
}

test "without --at, check agrees with a running monitor, in the local zone" with scenarios {
  with_samples(samples_of([:logs]), () => {
    scenarios.move_clock(moment(wednesday) - Clock.now())
    monitor = start_command("TZ=EST5 watch data", has_terminal: true)
    expect comes_to_show(monitor, "! Wed 10:00, in 5h")
    expect run_command("TZ=EST5 check data") == alert(["/logs: ! Wed 10:00, in 5h"])
  })
}

test "an overflow is given on the half hour, in a zone that's 5:30 ahead" with scenarios {
  with_samples(samples_of([:logs]), () => {
    expect run_command("TZ=IST-5:30 check data --at {moment(wednesday)}")
      == alert(["/logs: ! Wed 20:30, in 5h"])
  })
}

test "a check that runs while a mark is being saved sees all of it or none" with scenarios {
  with_samples(samples_of([:logs]), () => {
    monitor = start_watching(moment(wednesday))
    (_, outcome) = tasks.all(() => monitor.type_text("pq"), () => check())
    expect outcome == all_clear or outcome == alert(["/logs: ! Wed 15:00, in 5h"])
    expect monitor.wait_for_exit(5s) == 0 and check() == all_clear
  })
}

// The name and the overflow in each row of a screen that's wide enough for them.
fn rows_on_screen(take app: App) -> List<Text> {
  var session = ui.Session.new((200, 40))
  frame = session.render((edit provider) => with ui.View = edit provider { view.show(edit app) })
  rows = frame.text().lines()
  used_at = rows[1].find_bytes("         Used") else panic("it's a heading")
  overflow_at = rows[1].find_bytes(" First overflow") else panic("it's a heading")
  rows[2..2 + app.outlooks.size].map(row => "{row[..used_at].trim()}: {row[overflow_at..].trim()}")
}

// A `usual` disk that has `hour_count` hours of samples, and then `silence` hours of none. It has
// gained `surge` GiB an hour more in its last four.
data Drawn { capacity: u8, hour_count: u8, silence: Silence, surge: Pace, is_planned: Bool }
type Silence = Int where 0 <= it <= 16
type Pace = Int where 0 <= it <= 20

fn app_of(drawn: [Drawn]) -> App {
  now = 300
  var samples = Feed.new(at(now))
  for index, disk in drawn {
    last = now - disk.silence
    for hour in last - disk.hour_count..=last {
      held = usual(hour) + max(hour + 4 - last, 0) * disk.surge * gib
      samples.add(sample_at(hour, held, (150 + 2 * Int(disk.capacity)) * gib, "/{index}"))
    }
  }

  var app = App.new(samples, utc())
  for disk in copy app.outlooks {
    index = disk.name[1..].to_int() else panic("it's named by its index")
    if drawn[index].is_planned and disk.plan() is some(plan) {
      view.mark_in_memory(edit app, :planned(PlannedMark { disk: disk.name, plan }, true))
    }
  }

  app
}

// Goes by the row's words alone.
fn row_needs_attention(row: Str, days: Days) -> Bool {
  if row.starts_with("(stale)") { return true }
  (_, some(countdown)) = row.cut_text(", in ") else return not row.contains("none, peaks at")
  if not countdown.contains("d") { return true }
  countdown[..countdown.skip(0, ascii_set("0123456789"))].to_int() is some(whole) and whole < days
}

test "check's lines are the screen's rows that need attention" (
  first: Drawn,
  others: List<Drawn>,
  days: Days,
) {
  app = app_of([first] + others.first_items(5))
  expect lines(app, days) == rows_on_screen(app).filter(row => row_needs_attention(row, days))
}

test "a check of seven days lists the disks that are in red" (disk: Drawn) {
  app = app_of([Drawn { ..disk, hour_count: 255, silence: 0 }])
  expect lines(app, 7).is_empty() == (disk_table.color_of(app, app.outlooks[0]) is not :red)
}

test "the forecast reaches the last hour of the longest check" {
  now = 300
  var samples = Feed.new(at(now))
  for hour in 0..=now {
    samples.add(sample_at(hour, hour * gib, (now + 90 * 24 - 1) * gib - gib / 2))
  }

  app = App.new(samples, utc())
  expect lines(app, 90) == ["a: 19 Mar, in 89 days"] and lines(app, 89).is_empty()
  expect app.outlooks[0].verdict == :overflows(app.now() + 90 * 24 - 1)
}

fn with_full_disk(name: Str) -> App {
  var samples = Feed.new(at(0))
  samples.add(sample_at(0, gib, gib, name))
  App.new(samples, utc())
}

test "check gives a long name whole" {
  name = "/très long".repeat(100)
  expect lines(with_full_disk(name), 7) == ["{name}: FULL NOW"]
}

test "a name can't add colour or a line, and reads as it does in its row" {
  app = with_full_disk("/a\x1b[31m\rb\tc\u{202e}d")
  expect lines(app, 7) == ["/a?[31m?b       cd: FULL NOW"] and lines(app, 7) == rows_on_screen(app)
}
