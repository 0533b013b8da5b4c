// A Session runs the view with no terminal.
import ./feed { Feed }

test "the screen lists the disks, and the lines that were skipped" {
  var feed = Feed.new(), session = ui.Session.new((80, 24))
  for line in ["/var,512,2048,2027-01-06T00:00:00Z", "oops"] { feed.add_line(line) }
  var app = App.new(feed)
  screen = session.render((edit provider) => with ui.View = edit provider { show(edit app) }).text()
  expect screen.contains("/var") and screen.contains("512 B  25%")
  expect screen.contains("Skipped 1 line: line 2 isn't disk,used,capacity,time")
}
