// Displacement against depth, for the survey under the cursor and any that are overlaid.
import extra/tui { Frame, Style }
import /src/app { App }
import /src/profile { Measure, Profile, Sum }
import /src/units
import ./depth_axis { DepthAxis }
import ./plot { Plot, Point, dots_across, dots_down }
import ./scale { Scale }
import ./styles

const narrowest_legend = 24
const overlay_colors: [u8; 6] = [39, 41, 170, 208, 99, 37]
const letters = "abcdefghijklmnopqrstuvwxyz"

// `tag` is at the top of the line, and beside its name in the legend.
type Line { at: Size, tag: Text, style: Style }

pub fn draw(edit frame: Frame, state: App) {
  width = frame.columns - depth_axis.width - max(narrowest_legend, frame.columns / 4)
  if frame.rows < 2 or width < 2 { return }
  view = state.viewer()
  axis = DepthAxis(view, state.is_zoomed, frame.rows - 1)
  lines = chosen_lines(state)
  (least, greatest) = view.study.extremes(state.measure)
  across = Scale(least, greatest, state.gain, width * dots_across)

  axis.draw(edit frame, 0, view)
  draw_scale(edit frame, across)
  var chart = Plot()
  for line in lines {
    values = values_by_height(view.study.profiles[line.at], state.measure, axis)
    points = values.map(((y, value)) => Point { x: across.dot(value), y, ink: across.ink(value) })
    chart.trace_line(points, line.style)
    frame.put(depth_axis.width + points[0].x / dots_across + 1, 0, line.tag, line.style)
  }

  chart.draw(edit frame, depth_axis.width, 0)
  draw_legend(edit frame, depth_axis.width + width + 1, state, lines.reversed())
}

// The survey under the cursor is last, so that it's drawn on top.
fn chosen_lines(state: App) -> List<Line> {
  view = state.viewer()
  var lines = List<Line>(), current = Line { at: view.at, tag: "*", style: styles.strong }
  for order, at in view.overlays {
    tag = "{Char(letters[order % letters.size])}"
    style = Style { color: :numbered(overlay_colors[order % overlay_colors.size]) }
    if at == view.at { current.tag = tag } else { lines.push(Line { at, tag, style }) }
  }

  lines + [current]
}

// Each visible level's row of dots and its value, from the top down.
fn values_by_height(found: Profile, measure: Measure, axis: DepthAxis) -> List<(Int, Sum?)> {
  var values = List<(Int, Sum?)>()
  for row in 0..axis.rows {
    levels = axis.levels_in(row)
    count = levels.high + 1 - levels.low
    for below in 0..count {
      y = row * dots_down + below * dots_down / count
      values.push((y, found.value(measure, levels.high - below)))
    }

    if levels.low == 0 and measure == :total {
      fixed_bottom = Sum { shift: 0, is_certain: true }
      values.push(((row + 1) * dots_down - 1, fixed_bottom))
    }
  }

  values
}

fn draw_scale(edit frame: Frame, across: Scale) {
  rows = frame.rows - 1
  left = depth_axis.width
  width = across.dots / dots_across
  zero = left + across.zero() / dots_across
  for row in 0..rows { frame.put(zero, row, "│", styles.faint) }
  frame.put(left, rows, "─".repeat(width), styles.faint)
  frame.put(zero, rows, "0", styles.plain)
  frame.put(0, rows, across.low_label().pad_start(left - 1), styles.plain)
  frame.put(left + width + 1, rows, "{across.high_label()} mm", styles.plain)
}

fn draw_legend(edit frame: Frame, left: Int, state: App, lines: [Line]) {
  view = state.viewer()
  frame.put(left, 0, state.measure.title, styles.strong)
  frame.put(left, 1, "mm at {units.metres(view.hole().depths[view.level()])} m", styles.faint)

  listed = lines.first_items(max(frame.rows - 4, 0))
  for row, line in listed {
    value = view.study.profiles[line.at].value(state.measure, view.level())?.text() else "?"
    value_left = frame.columns - value.size
    name = "{line.tag}  {view.hole().surveys[line.at].name()}"
    frame.put(left, row + 2, tui.truncate(name, value_left - left - 1), line.style)
    frame.put(value_left, row + 2, value, line.style)
    if view.study.is_suspect(line.at) { frame.put(left + 1, row + 2, "!", styles.instrument) }
  }

  if listed.size < lines.size {
    frame.put(left, listed.size + 2, "and {lines.size - listed.size} more", styles.faint)
  }
}
