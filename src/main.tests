// These tests run the real main on a fake terminal. Time is simulated, so waiting takes no time.
import sockets { FakeSignals }
import system { FakeDisk, FakeEnv, FakeLog, FakeStdin, FakeStdout }
import tasks
import unix { FakeTerminal }

fn disk_with_samples() -> FakeDisk {
  var disk = FakeDisk.new()
  disk.files["data/samples.csv"] = copy "/var,1,2,2027-01-06T00:00:00Z\n".bytes
  disk
}

with Env = FakeEnv { vars: Map(), arguments: ["watch", "data", "--at", "2027-01-06T01:00:00Z"] },
  Fs, Disk, FileInfo, FileControl = disk_with_samples(),
  Log = FakeLog.new(),
  Signals = FakeSignals.new(),
  Stdin = FakeStdin { input: [], stays_open: true },
  Stdout, Console = FakeStdout.new(),
  Terminal = FakeTerminal.new()

test "q quits, and the terminal is put back" {
  // If the q were lost, the program would rightly keep running.
  run_as_written()
  Stdin.after(2s, "q")
  expect main() == 0 and Terminal.mode is :normal
  expect Stdout.out.contains("/var")
}

test "Ctrl-C isn't a success" {
  run_as_written()
  Stdin.after(1s, "\x03")
  expect main() == 130
}

test "the terminal is put back after SIGTERM" {
  run_as_written()  // If the signal were lost, the program would rightly keep running.
  Signals.after(1s, :term)
  _ = main()
  expect Terminal.mode is :normal and Signals.exit_signal == :term
}

test "watch says so if there's no terminal" {
  Terminal.attached = false
  expect main() == 1 and Log.lines.any(line => line.contains("can't use the terminal"))
}

test "watch says so if there's no samples file" {
  Env.arguments = ["watch", "elsewhere"]
  expect main() == 1 and Log.lines.any(line => line.contains("no such file"))
}

test "if the samples go missing, the screen says so and the monitor carries on" {
  run_as_written()
  Stdin.after(5s, "q")
  (code, _) = tasks.all(main, () => {
    _ = tasks.sleep(1s)
    _ = Fs.files.swap_remove("data/samples.csv")
  })

  expect code == 0 and Stdout.out.contains("Not following the samples")
}
