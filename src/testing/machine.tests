// Runs the real main on a simulated machine, whose samples and marks are in the folder "data".
import extra/tui
import server/scenarios { HostProcess, becomes_true, start_command }
import ../main

pub fn with_samples(samples: Str, scene: fn()) {
  scenarios.run(main.main, autostart: false, () => {
    scenarios.write_file("data/samples.csv", samples)
    scene()
  })
}

pub fn screen(process: HostProcess) -> Text {
  var pane = tui.Pane.new(80, 24, 0)
  _ = pane.push(process.terminal_output().bytes)
  pane.frame(0).text()
}

pub fn comes_to_show(process: HostProcess, text: Str) -> Bool {
  becomes_true(5s, () => screen(process).contains(text))
}

// Returns once the screen has been drawn, with a disk's panel on it.
pub fn start_watching(at: Moment? = none) -> HostProcess {
  options = if at is some(time) { "--at {time}" } else { "" }
  process = start_command("watch data {options}", has_terminal: true)
  expect comes_to_show(process, "╭ /") and comes_to_show(process, "quit")
  process
}
