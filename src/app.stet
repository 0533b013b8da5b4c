// The state of the interface, and what the user can do to it. It uses no ports.
import zone { Zone }
import ./feed { Feed }
import ./hours { Hour }
import ./outlook { Outlook }
import ./sample { ByteCount }

pub type App {
  pub readonly feed: Feed,
  pub readonly local_zone: Zone,
  pub readonly outlooks: List<Outlook> = [],
  pub readonly selected: Size = 0,
}
  // Whatever has happened, no disk is listed below one that runs out of room later.
  claim outlook.is_ranked(@outlooks)

pub fn App.new(take feed: Feed, take local_zone: Zone) -> App {
  var app = App { feed, local_zone }
  app.refit()
  app
}

pub fn App.now(self) -> Hour { hours.containing(@feed.now) }

fn App.refit(edit self) {
  var fitted = @feed.disks.map((name, history) => Outlook.new(name, history, @local_zone, @now()))
  outlook.rank(edit fitted)
  @outlooks = fitted
}

pub fn App.select(edit self, row: Size) { @selected = row }

// Tries one more step of capacity on the selected disk, or one fewer.
pub fn App.change_trial(edit self, steps: Int) {
  require steps is -1 | 1

  disk = @outlooks.get(@selected) else return
  @set_trial(
    ByteCount.of(max(disk.extra + steps * trial_step(disk.history.capacity), 0)) else return
  )
}

// The selection follows the disk to its new rank.
pub fn App.set_trial(edit self, extra: ByteCount) {
  claim identical(@feed, old @feed)

  if @selected >= @outlooks.size { return }
  var changed = replace(edit @outlooks, [])
  changed[@selected].try_extra(extra)
  name = copy changed[@selected].name
  outlook.rank(edit changed)
  @selected = changed.find_where(disk => disk.name == name) else panic("ranking loses no disk")
  @outlooks = changed
}

// A power of two, so that sizes stay round, between a 32nd and a 16th of the disk.
fn trial_step(capacity: Int) -> Int {
  var step = 1
  while step * 2 <= capacity / 16 { step *= 2 }
  step
}

expect [1, 200 << 30, 1 << 40].map(trial_step) == [1, 8 << 30, 64 << 30]
