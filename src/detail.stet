// The panel about the selected disk: what was learned of it, and its chart.
import extra/term_ui as ui
import extra/tui { Run, Style }
import ./app { App }
import ./chart
import ./cleanups { Cleanup }
import ./disk_table
import ./forecast { Forecast }
import ./hours { Hour }
import ./outlook { Outlook }
import ./plot { Ink }
import ./shape
import ./surge/surges { Surge }
import ./words

pub fn show(app: App, disk: Outlook) {
  ui.panel(disk.name, height: :fill, () => {
    ui.label(headline(app, disk), Style { color: disk_table.color_of(app, disk), bold: true })
    if disk.forecast is some(known) { ui.label(learned(known)) }
    if disk.surge() is some(surge) { ui.label(describe_surge(app, disk, surge)) }
    if disk.extra > 0 { ui.label(describe_trial(app, disk), Ink.trial.style) }
    if disk.is_stale(app.feed.now) {
      age = words.span(app.now() - hours.containing(disk.history.usage.latest_at))
      ui.label("The latest sample is {age} old.", Style { color: :yellow })
    }

    selected = app.selected_cleanup()
    ui.canvas(
      (edit frame) => chart.draw(edit frame, disk, app.now(), app.local_zone, selected?.span)
    )
    if selected is some(cleanup) { ui.label(describe_cleanup(app, cleanup)) }
    legend(disk)
  })
}

fn headline(app: App, disk: Outlook) -> Text {
  match disk.verdict {
    :full => "It had no room left at its latest sample."
    :overflows(hour) => {
      missing = shortfall(disk, hour)
      lack = if missing == 0 { "leaves no room" } else { "needs {words.size(missing)} more" }
      "Runs out on {words.date_and_time(hour, app.local_zone)}, in a peak that {lack}."
    }
    :fits(percent) =>
      "Every peak in {forecast.horizon_days} days fits. The highest takes {percent}%."
    :unknown => "No forecast: too little history. It takes {shape.min_days} whole days of samples."
  }
}

// How far over the disk goes, in the day that begins with its overflow, before it next fits.
fn shortfall(disk: Outlook, overflow: Hour) -> Int {
  known = disk.forecast else panic("an overflow comes from a forecast")
  var most = 0
  for peak in known.peaks[overflow - known.start..].first_items(hours.per_day) {
    if peak < disk.capacity() { break }
    most = max(most, peak - disk.capacity())
  }

  most
}

fn learned(known: Forecast) -> Text {
  swell = words.size(known.pattern.daily_swell.to_int_clamped(0, Int.max_value()))
  days = known.pattern.shape.days_learned
  "Steady growth {words.change(known.trend.growth)} a day, daily swell {swell}, from {days} days."
}

fn describe_surge(app: App, disk: Outlook, surge: Surge) -> Text {
  since = words.recent(surge.since, app.now(), app.local_zone)
  without = disk_table.verdict_text(app, disk.verdict_without_surge())
  kind = if surge.is_planned { "Planned" } else { "Surge" }
  "{kind}: {words.change(surge.pace)} an hour since {since}. Without it: {without}."
}

fn describe_trial(app: App, disk: Outlook) -> Text {
  trying = "* Trying {words.size(disk.extra)} more."
  without = disk.verdict_without_extra()
  if without == disk.verdict { return trying }
  "{trying} Without it: {disk_table.verdict_text(app, without)}."
}

fn describe_cleanup(app: App, cleanup: Cleanup) -> Text {
  when = words.date_and_time(cleanup.span.to, app.local_zone)
  note = if cleanup.is_unusual { " Unusual: not learned from." } else { "" }
  "{chart.cleanup_symbol(cleanup)} Cleanup by {when}, {words.change(-cleanup.freed)}.{note}"
}

fn legend(disk: Outlook) {
  var inks: List<Ink> = [:recorded, :capacity]
  if disk.forecast is not none { inks.extend([:projected, :trend]) }
  if disk.extra > 0 { inks.push(:trial) }
  ui.styled_text(
    inks.map(ink => Run { text: "  ⠒⠒ {ink.name}", style: ink.style }),
    wraps: false,
    align: :right,
  )
}
