// A Session runs the view with no terminal.
import ./feed { Feed }
import ./marks { Marks }
import ./sample { Sample }
import ./testing/disks { at, gib, sample_at, swell, usual, utc }
import ./testing/looks { samples_between }
import ./testing/minutes { day, gained, january, moment, wednesday, week }
import ./testing/swells { ordinary, runaway }

const down = "\x1b[B"
const right = "\x1b[C"
const left = "\x1b[D"

// It's Saturday at 05:00. Each disk is a `usual` one, with its own capacity and hours of samples.
fn usual_feed() -> Feed {
  var samples = Feed.new(at(125))
  for (name, capacity, first) in [("/roomy", 900, 0), ("/tight", 183, 0), ("/new", 200, 100)] {
    for hour in first..=125 {
      samples.add(sample_at(hour, usual(hour), capacity * gib, name))
    }
  }

  samples
}

// Types the keys, and returns the screen's text.
fn frame_after(edit app: App, keys: Str) -> Text {
  var session = ui.Session.new((80, 24))
  session.send_keys(keys)
  session.render((edit provider) => with ui.View = edit provider { show(edit app) }).text()
}

// The same as lines, with their runs of spaces closed up.
fn screen_after(edit app: App, keys: Str) -> List<Text> {
  frame_after(edit app, keys).lines().map(line => line.words().list().join(" "))
}

fn screen_of(take samples: Feed, keys: Str = "") -> List<Text> {
  var app = App.new(samples, utc())
  screen_after(edit app, keys)
}

test "the disks are listed by their first overflow" {
  expect screen_of(usual_feed())[..5] == [
    "Disk space forecast Sat 12 Dec 2026 05:00 UTC",
    "Disk Used Capacity Growth/day First overflow",
    "/tight 116 GiB 63% 183 GiB +3.00 GiB Mon 20:00, in 2d 15h",
    "/roomy 116 GiB 12% 900 GiB +3.00 GiB none, peaks at 49%",
    "/new 116 GiB 57% 200 GiB no forecast",
  ]
}

test "a disk that has gone silent is flagged" {
  var samples = usual_feed()
  samples.add(sample_at(112, gib, gib, "/silent"))
  expect screen_of(samples)[2] == "(stale) /silent 1.00 GiB 100% 1.00 GiB FULL NOW"
}

test "the screen says when there's nothing to show, and why a line was skipped" {
  var samples = Feed.new(at(0))
  samples.add_line("oops")
  expect screen_of(samples).has("There are no samples from the last 29 days.")
  expect screen_of(samples).has("Skipped 1 line: line 1 isn't disk,used,capacity,time")
}

fn shows(screen: [Text], part: Str) -> Bool { screen.any(line => line.contains(part)) }

test "the selected disk's overflow is described, and marked on its chart" {
  screen = screen_of(usual_feed())
  expect shows(screen, "Runs out on Mon 14 Dec 20:00, in a peak that needs 1.13 GiB more.")
  expect shows(screen, "Steady growth +3.00 GiB a day, daily swell 60.0 GiB, from 5 days.")
  expect shows(screen, "▲ overflow")
  expect not shows(screen_of(usual_feed(), down), "▲")
}

test "a disk with too little history has nothing projected" {
  screen = screen_of(usual_feed(), down + down)
  expect shows(screen, "No forecast: too little history.")
  expect not shows(screen, "growth") and not shows(screen, "projected")
}

test "extra capacity puts the overflow off, and can be taken back" {
  screen = screen_of(usual_feed(), "+=+-")
  expect screen[2] == "/tight 116 GiB 63% *199 GiB +3.00 GiB 20 Dec, in 7 days"
  expect shows(screen, "* Trying 16.0 GiB more. Without it: Mon 20:00, in 2d 15h.")
  expect screen_of(usual_feed(), each("++0", "+--", "-")) == screen_of(usual_feed())
}

test "a trial isn't said to have changed what it hasn't" {
  screen = screen_of(usual_feed(), down + down + "+")
  expect shows(screen, "* Trying 8.00 GiB more.") and not shows(screen, "Without it")
}

test "the selection follows a disk that a trial moves down the list" {
  var app = App.new(usual_feed(), utc())
  _ = screen_after(edit app, "+".repeat(100))
  expect app.selected == 1
    and app.outlooks[1].name == "/tight"
    and app.outlooks[1].extra == 800 * gib
}

test "the arrows move among the cleanups, and stop at the ends" {
  expect shows(
    screen_of(usual_feed(), each("", right, left + down)),
    "Cleanup by Sat 12 Dec 02:00, -59.9 GiB.",
  )
  expect shows(screen_of(usual_feed(), left + left + right), "Cleanup by Fri 11 Dec 02:00")
  expect shows(screen_of(usual_feed(), left.repeat(9)), "Cleanup by Mon 7 Dec 02:00")
}

test "u marks a cleanup, and takes the mark off again" {
  screen = screen_of(usual_feed(), left + "u")
  expect shows(screen, "× Cleanup by Fri 11 Dec 02:00, -59.9 GiB. Unusual")
  expect shows(screen, "from 4 days")
  expect screen_of(usual_feed(), "+" + left + "uu") == screen_of(usual_feed(), "+" + left)
}

test "no keys change the samples, or lose a disk" (choices: List<u8>) {
  recorded = usual_feed()
  var app = App.new(recorded, utc()), session = ui.Session.new((80, 24))
  for choice in choices.first_items(30) {
    _ = session.render((edit provider) => with ui.View = edit provider { show(edit app) })
    expect app.outlooks.size == 3
    for disk in app.outlooks {
      (shown, read_in) = (disk.history, recorded.disks[disk.name])
      expect shown.usage == read_in.usage and shown.capacity == read_in.capacity
      expect shown.capacities == read_in.capacities
    }

    events = session.active_events()
    session.send_event(events[choice % events.size])
  }
}

test "a screen of any size can be drawn" (columns: u8, rows: u8, disk: u8) {
  var app = App.new(usual_feed(), utc()), session = ui.Session.new((Int(columns), Int(rows)))
  app.select(disk % 3)
  _ = session.render((edit provider) => with ui.View = edit provider { show(edit app) })
}

test "a narrow screen keeps the names and the overflows" {
  var app = App.new(usual_feed(), utc()), session = ui.Session.new((40, 20))
  frame = session.render((edit provider) => with ui.View = edit provider { show(edit app) })
  expect ui.highlighted_text(frame).lines()[0].words().list().join(" ")
    == "/tight Mon 20:00, in 2d 15h"
}

test "a peak that only just fills the disk isn't said to need nothing more" {
  var samples = Feed.new(at(125))
  for hour in 0..=125 {
    samples.add(sample_at(hour, min(swell(hour), 50 * gib), 50 * gib))
  }

  expect shows(screen_of(samples), "Runs out on Sat 12 Dec 18:00, in a peak that leaves no room.")
}

fn feed_of(samples: [Sample], now: Int = wednesday) -> Feed {
  var filled = Feed.new(moment(now))
  for next in samples {
    filled.add(next) catch _ { panic("no sample is later than now") }
  }

  filled
}

// A disk that has been sampled from 14 December to Wednesday at 10:00.
fn month_of(name: Str, used: fn(Int) -> Int) -> List<Sample> {
  samples_between(week, wednesday, used, disk: name)
}

fn runaway_log() -> List<Sample> { month_of("/log", minute => runaway(minute)) }

test "a shrinking disk has a growth below zero" {
  samples = month_of("/d", minute => ordinary(minute, 805) - (minute - week) * 5 * gib / day)
  expect screen_of(feed_of(samples))[2].ends_with("-5.00 GiB none, peaks at 77%")
}

test "the chart moves back to a cleanup that's over a week old, and then forward again" {
  var app = App.new(feed_of(month_of("/d", minute => ordinary(minute))), utc())
  first = frame_after(edit app, "")
  moved = frame_after(edit app, left.repeat(14))
  expect moved.contains("Cleanup by Wed 30 Dec 05:00, -120 GiB.")
  expect first.contains("┊") and not moved.contains("┊")

  // The chart's first column comes after nine for the sizes.
  expect moved.contains("│{" ".repeat(9)}▿")
  expect frame_after(edit app, right.repeat(14)) == first
}

test "a disk that's over its capacity is full until a trial covers all that it holds" {
  samples = feed_of(samples_between(wednesday, wednesday, _ => 1250 * gib, disk: "/d"))
  expect screen_of(samples)[2] == "/d 1.22 TiB 125% 0.98 TiB FULL NOW"
  expect screen_of(samples, "+".repeat(7))[2] == "/d 1.22 TiB 125% *1.20 TiB FULL NOW"

  screen = screen_of(samples, "+".repeat(8))
  expect screen[2] == "/d 1.22 TiB 125% *1.23 TiB no forecast"
  expect shows(screen, "* Trying 256 GiB more. Without it: FULL NOW.")
}

test "a surging disk is flagged, ranked and colored by where its surge leads" {
  growing = month_of("/data", minute => {
    ordinary(minute, 870) + (minute - january(14, 5)) * 20 * gib / day
  })

  var app = App.new(feed_of(runaway_log() + growing), utc())
  screen = screen_after(edit app, "")
  expect screen[2] == "/log 600 GiB 60% 0.98 TiB +0 B ! Wed 15:00, in 5h"
  expect screen[3].ends_with("+20.0 GiB Thu 19:00, in 1d 9h")
  expect disk_table.color_of(app, app.outlooks[0]) == :red and shows(screen, "▲ overflow")
  expect shows(screen, "Surge: +60.0 GiB an hour since Wed 07:00. Without it: none, peaks at 70%.")

  // A day after that, it will have gained 29 hours' worth.
  expect shows(screen, "Runs out on Wed 13 Jan 15:00, in a peak that needs 1.36 TiB more.")
  expect not shows(screen_after(edit app, down), "Surge")
}

test "a trial counts both with the surge and without it" {
  screen = screen_of(feed_of(runaway_log()), "++++")
  expect screen[2].ends_with("! Wed 17:00, in 7h") and shows(screen, "it: none, peaks at 62%.")
  expect shows(screen, "* Trying 128 GiB more. Without it: Wed 15:00, in 5h.")
}

test "a surge's flag leaves room in its row for any overflow, or for none" {
  (pace, overflow) = each((2, "! none, peaks at 68%"), (9, "! Fri 13:00, in 2d 3h"))
  samples = month_of("/log", minute => ordinary(minute) + gained(minute, january(13, 0), pace))
  expect screen_of(feed_of(samples))[2].ends_with(overflow)
}

test "a surge stays when the samples stop" {
  screen = screen_of(feed_of(runaway_log(), now: january(13, 18)))
  expect screen[2].ends_with("! within the hour") and shows(screen, "Surge: +60.0 GiB an hour")
}

test "p marks a surge as planned, and takes the mark off again" {
  samples = feed_of(runaway_log())
  screen = screen_of(samples, "p")
  expect screen[2].ends_with("+0 B ~ none, peaks at 88%")
  expect shows(
    screen,
    "Planned: +60.0 GiB an hour since Wed 07:00. Without it: none, peaks at 70%.",
  )
  expect screen_of(samples, "pp") == screen_of(samples)
}

test "p marks only the selected disk, whose selection follows it down the list" {
  samples = feed_of(runaway_log() + month_of("/other", minute => runaway(minute)))
  screen = screen_of(samples, "p")
  expect screen[2].starts_with("/other") and screen[2].ends_with("! Wed 15:00, in 5h")
  expect shows(screen, "╭ /log") and shows(screen, "Planned:")
}

test "p says that a disk has no surge, until another is selected, and changes nothing" {
  var app = App.new(usual_feed(), utc())
  expect screen_after(edit app, "p").has("This disk has no surge.") and app.marks == Marks {}
  expect not shows(screen_after(edit app, down), "no surge")
  expect screen_of(Feed.new(at(0)), "p") == screen_of(Feed.new(at(0)))
}

test "every key is listed at 80 columns" {
  expect screen_of(usual_feed()).last()
    == "↑↓ disk ←→ cleanup u unusual p planned +- try capacity 0 end trial q quit"
}
