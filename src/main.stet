// diskcast: forecasts when each disk will overflow.
import cli
import io
import screen_io { ScreenIo }
import system
import terminal
import zone { Zone }
import extra/term_ui as ui
import ./alerts { Days }
import ./app { App }
import ./demo
import ./marks_file
import ./monitor
import ./recorder
import ./sample { Sample }
import ./view

// Forecasts the first daily peak that won't fit on each disk.
data Options { command: Command }

type Command =
  | watch(folder: cli.File, Watch)            // show the forecasts for FOLDER/samples.csv
  | check(folder: cli.File, Check)            // print the disks that need you, for cron
  | record(folder: cli.File, mounts: Mounts)  // add a sample of each disk to FOLDER/samples.csv
  | demo                                      // try it on made-up disks

type Mounts = List<cli.File> where it.size > 0

data Watch {
  at: Moment?,  // show them as they stood at this time, such as 2027-01-06T14:30:00Z
}

data Check {
  days: Days = 7,  // print the disks that overflow in under this many days, from 1 to 90
  at: Moment?,     // check them as they stood at this time, such as 2027-01-06T14:30:00Z
}

Options is cli.Cli { command as "COMMAND" }
Watch is cli.Cli { at as "--at TIME" }
Check is cli.Cli { days as "--days N", at as "--at TIME" }

// How long the program has to finish after a signal such as SIGTERM.
const time_to_stop = 5s

// Takes over the terminal, runs the view until it ends, and returns the exit code.
fn run_on_screen(show: fn(edit ui.ViewProvider)) -> u8 {
  (ending, received) = terminal.full_screen(time_to_stop, screen => with ScreenIo = screen.io() {
    // `ui.run` would copy every disk's history at each key.
    ui.run_without_undo(show)
  }) catch e {
    return io.report(1, "diskcast: can't use the terminal: {e}")
  }

  // If a signal stopped the program, it exits by that signal once main has returned.
  if received is some(signal) { Signals.exit_with_signal(signal) }
  match ending {
    :quit => 0
    :interrupted => 130  // as a shell reports Ctrl-C
  }
}

fn watch(folder: Path, at: Moment?) -> u8 {
  // Watching writes no file but the marks, so no key can change the recorded samples.
  claim never uses files except [files.read, marks_file.set]

  var app = monitor.open(folder, at, local_zone())
  run_on_screen((edit provider) => with ui.View = edit provider { monitor.show(edit app, folder) })
}

// It opens the folder as `watch` does, so the two have the same forecasts.
fn check(folder: Path, days: Days, at: Moment?) -> u8 {
  // The check changes no file.
  claim never uses files except [files.read]

  // It exits with 0 if it has printed nothing, and otherwise with 3.
  claim if succeeds {
    io.printed() is some(out) and result == if out.is_empty() { 0 } else { 3 }
  }

  app = monitor.open(folder, at, local_zone())
  if app.feed.describe_skipped() is some(skipped) { io.print_error("diskcast: {skipped}") }
  lines = alerts.lines(app, days)
  for line in lines { Console.print(line) }
  if lines.is_empty() { 0 } else { 3 }
}

// One disk that's gone doesn't stop the others from being recorded.
fn record(folder: Path, mounts: [cli.File]) -> u8 {
  var samples = List<Sample>(), exit_code: u8 = 0
  for mount in mounts {
    samples.push(recorder.measure(mount) catch e {
      exit_code = match e {
        io.Error(reason) => io.report(1, "diskcast: {reason}")
        recorder.Unmeasurable(reason) => io.report(1, "diskcast: {mount}: {reason.message}")
      }

      continue
    })
  }

  io.make_folders(folder)
  recorder.append(monitor.samples_path(folder), samples)
  exit_code
}

fn show_demo() -> u8 {
  here = local_zone()
  var app = App.new(demo.samples(Clock.now(), here), here)
  run_on_screen((edit provider) => with ui.View = edit provider { view.show(edit app) })
}

fn local_zone() -> Zone { zone.local(system.time_zone()) }

fn main() -> u8 {
  options = cli.read<Options>("diskcast") catch e { return cli.report(e) }
  match options.command {
    :watch(folder, given) => watch(folder.path(), given.at)
    :check(folder, given) => check(folder.path(), given.days, given.at)
    :record(folder, mounts) => record(folder.path(), mounts)
    :demo => show_demo()
  } catch e {
    io.report(1, "diskcast: {e}")
  }
}
