// What the check says: a line for each disk that needs its administrator.
import ./app { App }
import ./disk_table
import ./feed
import ./hours
import ./outlook { Outlook }

// How far ahead the check looks. A forecast goes no further than this.
pub type Days = Int where 1 <= it <= 90, "has to be from 1 to 90"

// The lines are in the screen's order. Having none is an all-clear, so too little history gets one.
pub fn lines(app: App, days: Days) -> List<Text> {
  // There's no all-clear unless there are disks, and every one is known to have room.
  claim result.is_empty()
    == (app.outlooks.size > 0 and every disk in app.outlooks { has_room(disk, app.feed.now, days) })

  claim if app.outlooks.size > 0 {
    result == app.outlooks
      .filter(disk => not has_room(disk, app.feed.now, days))
      .map(disk => disk_table.line(app, disk))
  }

  if app.outlooks.is_empty() { return [feed.no_samples] }
  app.outlooks
    .filter(disk => needs_attention(app, disk, days))
    .map(disk => disk_table.line(app, disk))
}

fn needs_attention(app: App, disk: Outlook, days: Days) -> Bool {
  claim result == not has_room(disk, app.feed.now, days)

  disk.is_stale(app.feed.now) or disk.may_fill_before(app.now() + days * hours.per_day)
}

// Whether it had room at a sample of the last 12 hours, and is forecast to in each hour of those
// days.
spec fn has_room(disk: Outlook, now: Moment, days: Int) -> Bool {
  now - disk.history.usage.latest_at <= 12h
    and disk.has_room_before(hours.containing(now) + days * 24)
}
