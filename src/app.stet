// The state of the interface, and what the user can do to it. It uses no ports.
import zone { Zone }
import ./feed { Feed }
import ./hours { Hour }
import ./outlook { Outlook }

pub type App {
  pub readonly feed: Feed,
  pub readonly local_zone: Zone,
  pub readonly outlooks: List<Outlook> = [],
  pub readonly selected: Size = 0,
}
  // Whatever has happened, no disk is listed below one that runs out of room later.
  claim outlook.is_ranked(@outlooks)

pub fn App.new(take feed: Feed, take local_zone: Zone) -> App {
  var app = App { feed, local_zone }
  app.refit()
  app
}

pub fn App.now(self) -> Hour { hours.containing(@feed.now) }

fn App.refit(edit self) {
  var fitted = @feed.disks.map((name, history) => Outlook.new(name, history, @local_zone, @now()))
  outlook.rank(edit fitted)
  @outlooks = fitted
}

pub fn App.select(edit self, row: Size) { @selected = row }
