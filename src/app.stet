// The state of the interface, and what the user can do to it. It uses no ports.
import ./feed { Feed }

pub type App {
  pub readonly feed: Feed,
  pub readonly names: List<Text>,
  pub readonly selected: Size = 0,
}

pub fn App.new(take feed: Feed) -> App { App { names: feed.disks.keys().sorted(), feed } }

pub fn App.select(edit self, row: Size) { @selected = row }
