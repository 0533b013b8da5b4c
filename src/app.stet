// The state of the interface, and what the user can do to it. It uses no ports.
import zone { Zone }
import ./cleanups { Cleanup }
import ./feed { Feed }
import ./history { History }
import ./hours { Hour, Span }
import ./marks { Marks }
import ./outlook { Outlook }
import ./sample { ByteCount }

pub const no_surge = "This disk has no surge."

pub type App {
  pub readonly feed: Feed,
  pub readonly marks: Marks,
  pub readonly local_zone: Zone,
  pub readonly outlooks: List<Outlook> = [],
  pub readonly selected: Size = 0,
  // Why the user's last request failed, if it did.
  pub notice: Text = "",
  // Why the files can't be read, for as long as they can't.
  pub read_problem: Text? = none,
  // The cleanup that the user has moved to. If it's none, the disk's latest one is selected.
  cursor: Span? = none,
}
  // Whatever has happened, no disk is listed below one that runs out of room later.
  claim outlook.is_ranked(@outlooks)

  // Each disk that has samples is listed once, and is judged by all of them.
  claim lists_every_disk(@outlooks, @feed.disks)

  // Nothing but following the file changes what was recorded.
  claim every method except [update_feed] { identical(@feed, old @feed) }

spec fn lists_every_disk(outlooks: [Outlook], disks: Map<Text, History>) -> Bool {
  outlooks.size == disks.size
    and every name, _ in disks {
      any disk in outlooks { disk.name == name }
    }
    and every disk in outlooks {
      disks.get(disk.name) is some(history) and identical(disk.history, history)
    }
    and has_no_repeats(outlooks)
}

spec fn has_no_repeats(outlooks: [Outlook]) -> Bool {
  every first, disk in outlooks {
    every second, other in outlooks { first == second or disk.name != other.name }
  }
}

// Whether each disk that's in both lists has the same trial in both.
spec fn keeps_trials(outlooks: [Outlook], before: [Outlook]) -> Bool {
  every disk in outlooks {
    every earlier in before { disk.name != earlier.name or disk.extra == earlier.extra }
  }
}

pub fn App.new(take feed: Feed, take local_zone: Zone, take marks: Marks = Marks {}) -> App {
  App { outlooks: forecast_all(feed, marks, local_zone, []), feed, marks, local_zone }
}

// `follow` brings the feed up to date. If its disks may have changed, they get new forecasts.
pub fn App.update_feed(edit self, follow: fn(edit Feed)) {
  claim keeps_trials(@outlooks, old @outlooks)

  (revision, selected) = (@feed.revision, @selected_name())
  follow(edit @feed)
  if @feed.revision == revision { return }
  @outlooks = forecast_all(@feed, @marks, @local_zone, @outlooks)
  @reselect(selected)
}

pub fn App.now(self) -> Hour { hours.containing(@feed.now) }

// Forecasts every disk, and ranks them. Trials of extra capacity carry over from `before`.
fn forecast_all(feed: Feed, marks: Marks, local_zone: Zone, before: [Outlook]) -> List<Outlook> {
  claim outlook.is_ranked(result) and lists_every_disk(result, feed.disks)
  claim if has_no_repeats(before) { keeps_trials(result, before) }

  extras = Map.of(before, disk => (disk.name, disk.extra))
  now = hours.containing(feed.now)
  var disks = feed.disks.map((name, history) => {
    with_trial(
      Outlook.new(name, history, local_zone, now, marks.cleanups_of(name), marks.plans_of(name)),
      extras.get(name) else 0,
    )
  })

  prove lists_every_disk(disks, feed.disks)
  prove if has_no_repeats(before) { keeps_trials(disks, before) }
  spec unranked = disks
  outlook.rank(edit disks)
  proof order_loses_no_disk(disks, unranked, feed.disks)
  disks
}

fn with_trial(take disk: Outlook, extra: ByteCount) -> Outlook {
  claim result.name == old disk.name
    and identical(result.history, old disk.history)
    and result.extra == extra

  disk.try_extra(extra)
  disk
}

proof fn order_loses_no_disk(ranked: [Outlook], unranked: [Outlook], disks: Map<Text, History>) {
  require is_permutation(ranked, unranked), lists_every_disk(unranked, disks)

  claim lists_every_disk(ranked, disks)
}

fn App.selected_name(self) -> Text? { @outlooks.get(@selected)?.name }

// The selection follows the disk with this name to its new rank.
fn App.reselect(edit self, take name: Text?) {
  row = @outlooks.find_where(disk => some(disk.name) == name)
  if row is none { @cursor = none }
  @selected = row else 0
}

pub fn App.select(edit self, row: Size) {
  if row != @selected { @cursor = none }
  if row != @selected and @notice == no_surge { @notice.clear() }
  @selected = row
}

// Returns the position of the selected cleanup among the selected disk's.
fn App.cleanup_index(self) -> Int? {
  found = (try @outlooks.get(@selected)).cleanups
  found.find_where(cleanup => @cursor is some(span) and span.overlaps(cleanup.span))
    else Size.of(found.size - 1)
}

pub fn App.selected_cleanup(self) -> Cleanup? {
  index = try @cleanup_index()
  @outlooks[@selected].cleanups[index]
}

// Selects a later cleanup, or an earlier one if `steps` is negative.
pub fn App.move_cursor(edit self, steps: Int) {
  index = @cleanup_index() else return
  if @outlooks[@selected].cleanups.get(index + steps) is some(next) { @cursor = next.span }
}

pub fn App.set_marks(edit self, take marks: Marks) {
  claim keeps_trials(@outlooks, old @outlooks)

  selected = @selected_name()
  @marks = marks
  @outlooks = forecast_all(@feed, @marks, @local_zone, @outlooks)
  @reselect(selected)
}

// Tries one more step of capacity on the selected disk, or one fewer.
pub fn App.change_trial(edit self, steps: Int) {
  require steps is -1 | 1

  disk = @outlooks.get(@selected) else return
  extra = max(disk.extra + steps * trial_step(disk.history.capacity), 0)
  @set_trial(ByteCount.of(extra) else return)
}

pub fn App.set_trial(edit self, extra: ByteCount) {
  // It's the selected disk's trial that changes, and no other's.
  claim every disk in @outlooks {
    every row, before in old @outlooks {
      disk.name != before.name
        or disk.extra == if row == old @selected { extra } else { before.extra }
    }
  }

  name = @selected_name() else return
  @outlooks[@selected].try_extra(extra)
  outlook.rank(edit @outlooks)
  @reselect(name)
}

// A power of two, so that sizes stay round, between a 32nd and a 16th of the disk.
fn trial_step(capacity: Int) -> Int {
  var step = 1
  while step * 2 <= capacity / 16 { step *= 2 }
  step
}

expect [1, 200 << 30, 1 << 40].map(trial_step) == [1, 8 << 30, 64 << 30]
