// The movement across the bracketed layer against time, and its rates.
import time
import extra/term_ui as ui
import extra/tui { Frame }
import /src/app { App }
import /src/layer { Rate }
import /src/profile { Sum }
import /src/viewer { Viewer }
import ./plot { Plot, Point, dots_across, dots_down }
import ./scale { Scale }
import ./styles

const margin = 9

pub fn show(state: App) {
  view = state.viewer()
  hole = view.hole()
  bracket = view.chosen_layer()
  hint = if view.bracket is none { "   (bracket a thicker layer with [ and ])" } else { "" }
  ui.label("Movement across {bracket.span(hole)}{hint}", style: styles.strong)
  ui.canvas((edit frame) => draw_chart(edit frame, view, state.gain))

  ui.row(gap: 1, () => {
    rate_column("Latest", bracket.recent_rate(hole, view.survey(), 1))
    rate_column("Past year", bracket.recent_rate(hole, view.survey(), layer.about_a_year))
    rate_column("Overall", overall_rate(view))
  })
}

fn overall_rate(view: Viewer) -> Rate? {
  // It runs between the named baseline and this survey, whichever of them came first.
  claim result
    == if view.study.baseline <= view.at {
      view.chosen_layer().rate(view.hole(), view.study.baseline_survey(), view.survey())
    } else {
      view.chosen_layer().rate(view.hole(), view.survey(), view.study.baseline_survey())
    }

  hole = view.hole()
  earlier = hole.surveys[min(view.at, view.study.baseline)]
  later = hole.surveys[max(view.at, view.study.baseline)]
  view.chosen_layer().rate(hole, earlier, later)
}

fn charted(view: Viewer) -> List<Sum?> {
  // Every survey is charted, and is measured from the named baseline.
  claim result.size == view.hole().surveys.size
  claim every at, found in view.hole().surveys {
    result[at] == view.chosen_layer().movement(view.hole(), view.study.baseline_survey(), found)
  }

  hole = view.hole()
  hole.surveys.map(found => view.chosen_layer().movement(hole, view.study.baseline_survey(), found))
}

fn rate_column(title: Str, rate: Rate?) {
  ui.column(width: :fill, () => {
    ui.text("{title} {rate?.text() else "unknown"}", style: styles.strong)
    period = rate.map(known => "{known.days.with_noun("day", "days")} from {known.since}")
    ui.label(period else "", style: styles.faint)
  })
}

fn draw_chart(edit frame: Frame, view: Viewer, gain: Int) {
  rows = frame.rows - 2
  width = frame.columns - margin
  if rows < 2 or width < 2 { return }

  hole = view.hole()
  values = charted(view)
  shifts = values.filter_map(value => value?.shift)
  upward = Scale(shifts.min() else 0, shifts.max() else 0, gain, rows * dots_down)
  points = List.filled_by(values.size, at => Point {
    x: dot_for(view, hole.surveys[at].date, width),
    y: upward.dots - 1 - upward.dot(values[at]),
    ink: upward.ink(values[at]),
  })

  draw_scale(edit frame, upward, width)
  draw_years(edit frame, rows, view, width)

  // A survey that read none of the layer has no height, so it's marked on the time axis, and the
  // line passes it by.
  var known = List<Point>()
  for at, point in points {
    column = margin + point.x / dots_across
    if view.study.is_suspect(at) { frame.put(column, rows, "!", styles.instrument) }
    if values[at] is none { frame.put(column, rows, "?", styles.plain) } else { known.push(point) }
  }

  var chart = Plot()
  chart.trace_line(known, styles.bracket)
  chart.draw(edit frame, margin, 0)

  here = points[view.at]
  row = if values[view.at] is none { rows } else { here.y / dots_down }
  frame.put(margin + here.x / dots_across, row, here.ink.glyph("+"), styles.cursor)
}

fn dot_for(view: Viewer, date: time.Date, width: Int) -> Int {
  surveys = view.hole().surveys
  days = time.days_between(surveys[0].date, surveys[view.hole().latest()].date)
  if days == 0 { return 0 }
  time.days_between(surveys[0].date, date) * (width * dots_across - 1) / days
}

fn draw_scale(edit frame: Frame, upward: Scale, width: Int) {
  last_row = upward.dots / dots_down - 1
  zero = last_row - upward.zero() / dots_down
  frame.put(margin, zero, "┄".repeat(width), styles.faint)
  top_label = if zero == 0 { "0" } else { upward.high_label() }
  frame.put(0, 0, "{top_label} mm".pad_start(margin - 1), styles.plain)
  frame.put(0, last_row, upward.low_label().pad_start(margin - 1), styles.plain)
  if zero > 0 { frame.put(0, zero, "0".pad_start(margin - 1), styles.plain) }
}

fn draw_years(edit frame: Frame, row: Int, view: Viewer, width: Int) {
  surveys = view.hole().surveys
  first = "{surveys[0].date}"
  frame.put(margin, row, "─".repeat(width), styles.faint)
  frame.put(0, row + 1, first, styles.faint)
  var free_from = first.size + 1
  for year in surveys[0].date.year + 1..=surveys[view.hole().latest()].date.year {
    new_year = time.Date.of(year, 1, 1) else panic("it's between two dates")
    column = margin + dot_for(view, new_year, width) / dots_across
    name = "{year}"
    if free_from <= column <= frame.columns - name.size {
      frame.put(column, row, "┬", styles.faint)
      frame.put(column, row + 1, name, styles.faint)
      free_from = column + name.size + 1
    }
  }
}
