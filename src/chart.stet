// Draws a week of one disk's past and a week of its projection, against its capacity.
import zone { Zone }
import extra/tui { Frame, Style }
import ./cleanups { Cleanup }
import ./hours { Hour, Span }
import ./outlook { Outlook }
import ./plot { Ink, Plot }
import ./words

const hours_shown = 2 * hours.per_week

// The sizes are written to the left of the plot. Below it are a row of markers and one of days.
const gutter = 9
const rows_below = 2

const muted = Style { dim: true }

// Where hours and sizes fall on the plot.
type Scale { first: Hour, low: F64, high: F64, width: Int, height: Int }

fn Scale.x(self, hour: Hour) -> Int { (hour - @first) * @width / hours_shown }

fn Scale.y(self, bytes: F64) -> Int {
  ((bytes - @low) / (@high - @low) * F64(@height - 1)).round().to_int_clamped(0, @height - 1)
}

fn Scale.column(self, hour: Hour) -> Int { gutter + @x(hour) / 2 }

fn Scale.row(self, bytes: F64) -> Int { (@height - 1 - @y(bytes)) / 4 }

fn Scale.shows(self, hour: Hour) -> Bool { @first <= hour < @first + hours_shown }

// On a wide screen an hour has several columns of dots, and on a narrow one hours share a column.
fn Scale.xs(self, hour: Hour) -> (Int, Int) { (@x(hour), max(@x(hour + 1), @x(hour) + 1)) }

// If the `selected` cleanup is more than a week old, the chart moves back to show it.
pub fn draw(edit frame: Frame, disk: Outlook, now: Hour, local_zone: Zone, selected: Span? = none) {
  if frame.columns <= gutter or frame.rows <= rows_below { return }

  var plot = Plot.new(frame.columns - gutter, frame.rows - rows_below)
  first = min(now - hours.per_week, selected?.from else now)
  scale = scale_for(disk, first, plot)
  plot_capacity(edit plot, scale, disk)
  if disk.extra > 0 { plot_trial(edit plot, scale, disk, now) }
  plot_trend(edit plot, scale, disk)
  plot_usage(edit plot, scale, disk)

  if scale.shows(now) {
    for row in 0..frame.rows - 1 { frame.put(scale.column(now), row, "┊", muted) }
  }

  plot.draw(edit frame, gutter)
  draw_sizes(edit frame, scale, disk)
  draw_days(edit frame, scale, local_zone)
  draw_overflow(edit frame, scale, disk)
  draw_cleanups(edit frame, scale, disk, selected)
}

// Returns the hour's peak, and whether it was recorded or projected.
fn usage_at(disk: Outlook, hour: Hour) -> (Int, Ink)? {
  if disk.forecast is some(known) and hour >= known.start {
    return (try known.peaks.get(hour - known.start), :projected)
  }

  (try disk.history.usage.peaks.get(hour), :recorded)
}

fn capacity_at(disk: Outlook, hour: Hour) -> Int? {
  if hour >= hours.containing(disk.history.usage.latest_at) { return disk.history.capacity }
  try disk.history.capacities.get(hour)
}

fn scale_for(disk: Outlook, first: Hour, plot: Plot) -> Scale {
  var low: Int = disk.history.usage.latest, high = disk.capacity()
  for hour in first..first + hours_shown {
    for size in [usage_at(disk, hour)?.0, capacity_at(disk, hour)] {
      if size is some(bytes) { (low, high) = (min(low, bytes), max(high, bytes)) }
    }
  }

  // The margin keeps the line off the bottom edge, and the range from being empty.
  margin = max(F64(high - low), F64(high) / 100.0) / 20.0
  bottom = max(F64(low) - margin, 0.0)
  Scale { first, low: bottom, high: F64(high), width: plot.width(), height: plot.height() }
}

fn plot_capacity(edit plot: Plot, scale: Scale, disk: Outlook) {
  for hour in scale.first..scale.first + hours_shown {
    capacity = capacity_at(disk, hour) else continue
    (from, to) = scale.xs(hour)
    for x in from..to { plot.dot(x, scale.y(F64(capacity)), :capacity) }
  }
}

fn plot_trial(edit plot: Plot, scale: Scale, disk: Outlook, now: Hour) {
  for x in scale.x(now)..scale.width { plot.dot(x, scale.y(F64(disk.capacity())), :trial) }
}

// The steady growth is a dotted line under the projected cycles.
fn plot_trend(edit plot: Plot, scale: Scale, disk: Outlook) {
  known = disk.forecast else return
  for hour in known.start..scale.first + hours_shown {
    if scale.x(hour) % 2 == 0 {
      plot.dot(scale.x(hour), scale.y(known.trend.floor_at(hour)), :trend)
    }
  }
}

// Every hour is drawn, however narrow the screen is, so that no peak is averaged away.
fn plot_usage(edit plot: Plot, scale: Scale, disk: Outlook) {
  var previous: Int? = none
  for hour in scale.first..scale.first + hours_shown {
    (used, ink) = usage_at(disk, hour) else continue
    extra = if ink is :projected { disk.extra } else { 0 }
    is_over = capacity_at(disk, hour) is some(capacity) and used >= capacity + extra
    (from, to) = scale.xs(hour)
    y = scale.y(F64(used))
    for joining in min(y, previous else y)..=max(y, previous else y) {
      plot.dot(from, joining, ink)
    }

    for x in from..to {
      plot.dot(x, y, if is_over { :overflow } else { ink })
    }

    previous = y
  }
}

fn draw_sizes(edit frame: Frame, scale: Scale, disk: Outlook) {
  draw_size(edit frame, scale, scale.low, muted)
  draw_size(edit frame, scale, (scale.low + scale.high) / 2.0, muted)
  draw_size(edit frame, scale, scale.high, muted)
  draw_size(edit frame, scale, F64(disk.history.capacity), Style { bold: true })
  if disk.extra > 0 {
    draw_size(edit frame, scale, F64(disk.capacity()), Ink.trial.style)
  }
}

fn draw_size(edit frame: Frame, scale: Scale, bytes: F64, style: Style) {
  text = words.size(bytes.to_int_clamped(0, Int.max_value()))
  frame.put(0, scale.row(bytes), text.pad_start(gutter - 1), style)
}

// Each day's name starts at its midnight.
fn draw_days(edit frame: Frame, scale: Scale, local_zone: Zone) {
  columns_per_day = scale.width / 2 * hours.per_day / hours_shown
  pattern = if columns_per_day >= 7 { "%a %-d" } else { "%a" }
  var free_from = 0
  for hour in scale.first..scale.first + hours_shown {
    if hours.of_day(hours.to_local(hour, local_zone)) != 0 { continue }
    (name, column) = (local_zone.format(pattern, hours.start(hour)), scale.column(hour))
    if column < free_from or column + name.size > frame.columns { continue }
    frame.put(column, frame.rows - 1, name, muted)
    free_from = column + name.size + 1
  }
}

fn draw_overflow(edit frame: Frame, scale: Scale, disk: Outlook) {
  :overflows(hour) = disk.verdict else return
  if not scale.shows(hour) { return }

  (word, column, row) = ("overflow", scale.column(hour), frame.rows - rows_below)
  if column + word.size + 2 <= frame.columns {
    frame.put(column, row, "▲ {word}", Ink.overflow.style)
  } else {
    frame.put(column - word.size - 1, row, "{word} ▲", Ink.overflow.style)
  }
}

pub fn cleanup_symbol(cleanup: Cleanup) -> Str {
  if cleanup.is_unusual { "×" } else { "▿" }
}

// Cleanups may share a column, so the marked ones are drawn later, and the selected one last.
fn draw_cleanups(edit frame: Frame, scale: Scale, disk: Outlook, selected: Span?) {
  for cleanup in disk.cleanups.sorted_by(it => (some(it.span) == selected, it.is_unusual)) {
    if not scale.shows(cleanup.span.to) { continue }
    is_selected = some(cleanup.span) == selected
    style = Style { reverse: is_selected, dim: not is_selected and not cleanup.is_unusual }
    frame.put(
      scale.column(cleanup.span.to),
      frame.rows - rows_below,
      cleanup_symbol(cleanup),
      style,
    )
  }
}
