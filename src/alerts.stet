// What the check says: a line for each disk that needs its administrator.
import ./app { App }
import ./feed
import ./hours
import ./outlook { Outlook }
import ./ranking

// How far ahead the check looks. A forecast goes no further than this.
pub type Days = Int where 1 <= it <= 90, "has to be from 1 to 90"

// The lines are in the screen's order. Having none is an all-clear, so too little history gets one.
pub fn lines(app: App, days: Days) -> List<Text> {
  if app.outlooks.is_empty() { return [feed.no_samples] }
  app.outlooks.filter(disk => needs_attention(app, disk, days)).map(disk => ranking.line(app, disk))
}

fn needs_attention(app: App, disk: Outlook, days: Days) -> Bool {
  ranking.is_stale(app, disk) or match disk.verdict {
    :full | :unknown => true
    :overflows(hour) => hour - app.now() < days * hours.per_day
    :fits(_) => false
  }
}
