// The state of the interface, and what the user can do to it. It uses no ports.
import zone { Zone }
import ./cleanups { Cleanup }
import ./feed { Feed }
import ./hours { Hour, Span }
import ./marks { Marks }
import ./outlook { Outlook }
import ./sample { ByteCount }

pub type App {
  pub readonly feed: Feed,
  pub readonly marks: Marks,
  pub readonly local_zone: Zone,
  pub readonly outlooks: List<Outlook> = [],
  pub readonly selected: Size = 0,
  // Why the user's last request failed, if it did.
  pub notice: Text = "",
  // Why the files can't be read, for as long as they can't.
  pub read_problem: Text? = none,
  // The cleanup that the user has moved to. If it's none, the disk's latest one is selected.
  cursor: Span? = none,
}
  // Whatever has happened, no disk is listed below one that runs out of room later.
  claim outlook.is_ranked(@outlooks)

pub fn App.new(take feed: Feed, take local_zone: Zone, take marks: Marks = Marks {}) -> App {
  var app = App { feed, marks, local_zone }
  app.refit()
  app
}

// `change` updates the feed, and returns whether the disks need new forecasts.
pub fn App.update_feed(edit self, change: fn(edit Feed) -> Bool) {
  if change(edit @feed) { @refit() }
}

pub fn App.now(self) -> Hour { hours.containing(@feed.now) }

// Forecasts every disk again. Trials of extra capacity carry over.
fn App.refit(edit self) {
  extras = Map.of(@outlooks, disk => (disk.name, disk.extra))
  @list(
    @feed.disks.map((name, history) => {
      var disk = Outlook.new(name, history, @local_zone, @now(), @marks.of_disk(name))
      if extras.get(name) is some(extra) { disk.try_extra(extra) }
      disk
    }),
    @selected_name(),
  )
}

fn App.selected_name(self) -> Text? { @outlooks.get(@selected)?.name }

// Lists these disks in order. The selection follows the disk named `selected` to its new rank.
fn App.list(edit self, take disks: List<Outlook>, take selected: Text?) {
  outlook.rank(edit disks)
  row = disks.find_where(disk => some(disk.name) == selected)
  if row is none { @cursor = none }
  (@outlooks, @selected) = (disks, row else 0)
}

pub fn App.select(edit self, row: Size) {
  if row != @selected { @cursor = none }
  @selected = row
}

// Returns the position of the selected cleanup among the selected disk's.
fn App.cleanup_index(self) -> Int? {
  found = (try @outlooks.get(@selected)).cleanups
  found.find_where(cleanup => @cursor is some(span) and span.overlaps(cleanup.span))
    else Size.of(found.size - 1)
}

pub fn App.selected_cleanup(self) -> Cleanup? {
  index = try @cleanup_index()
  @outlooks[@selected].cleanups[index]
}

// Selects a later cleanup, or an earlier one if `steps` is negative.
pub fn App.move_cursor(edit self, steps: Int) {
  index = @cleanup_index() else return
  if @outlooks[@selected].cleanups.get(index + steps) is some(next) { @cursor = next.span }
}

pub fn App.set_marks(edit self, take marks: Marks) {
  claim identical(@feed, old @feed)

  @marks = marks
  @refit()
}

// Tries one more step of capacity on the selected disk, or one fewer.
pub fn App.change_trial(edit self, steps: Int) {
  require steps is -1 | 1

  disk = @outlooks.get(@selected) else return
  extra = max(disk.extra + steps * trial_step(disk.history.capacity), 0)
  @set_trial(ByteCount.of(extra) else return)
}

pub fn App.set_trial(edit self, extra: ByteCount) {
  claim identical(@feed, old @feed)

  name = @selected_name() else return
  var disks = replace(edit @outlooks, [])
  disks[@selected].try_extra(extra)
  @list(disks, name)
}

// A power of two, so that sizes stay round, between a 32nd and a 16th of the disk.
fn trial_step(capacity: Int) -> Int {
  var step = 1
  while step * 2 <= capacity / 16 { step *= 2 }
  step
}

expect [1, 200 << 30, 1 << 40].map(trial_step) == [1, 8 << 30, 64 << 30]
