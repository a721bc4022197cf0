// Depth by date, with a column for each survey. A shear is an edge or a band across the map, and
// a drifting probe is a stripe down it.
import extra/tui { Frame, Style }
import /src/app { App }
import /src/layer { Layer }
import /src/profile { Measure, Profile, Sum }
import /src/units
import /src/viewer { Viewer }
import ./depth_axis { DepthAxis }
import ./scale
import ./styles

const shades = ["·", "░", "░", "▒", "▒", "▓", "▓", "█", "█"]
const warm: [u8; 9] = [244, 186, 222, 221, 215, 214, 208, 202, 196]
const cool: [u8; 9] = [244, 152, 153, 117, 81, 75, 39, 33, 27]

// The marks above the cells, and the dates and the legend below them.
const other_rows = 3
const widest_column = 11

// The surveys that are on the screen.
type Columns { first: Int, count: Int, width: Int }

fn Columns.left_of(self, at: Int) -> Int { depth_axis.width + (at - @first) * @width }

pub fn draw(edit frame: Frame, state: App) {
  if frame.rows <= other_rows { return }
  view = state.viewer()
  axis = DepthAxis(view, state.is_zoomed, frame.rows - other_rows)
  (least, greatest) = view.study.extremes(state.measure)
  largest = max(-least, greatest)
  reach = scale.reaching(units.in_mm(largest), state.gain)
  longest_figure = Sum { shift: largest, is_certain: false }.text().size
  columns = fit_columns(view, frame.columns, if state.is_zoomed { longest_figure + 1 } else { 1 })

  axis.draw(edit frame, 1, view)
  for at in columns.first..columns.first + columns.count {
    for row in 0..axis.rows {
      levels = axis.levels_in(row)
      value = strongest(view.study.profiles[at], state.measure, levels)
      has_cursor = at == view.at and levels.has(view.level())
      (shade, color) = shading(units.in_mm(value?.shift else 0) / reach)
      is_certain = value is some(sum) and sum.is_certain
      glyph = if not is_certain { "?" } else if has_cursor { "+" } else { shade }
      text = if state.is_zoomed {
        figure(value, columns.width)
      } else {
        glyph.repeat(columns.width)
      }

      style = if has_cursor { styles.cursor } else { color }
      frame.put(columns.left_of(at), row + 1, text, style)
    }
  }

  draw_marks(edit frame, view, columns)
  draw_dates(edit frame, axis.rows + 1, view, columns)
  draw_legend(edit frame, axis.rows + 2, state.measure, reach)
}

fn fit_columns(view: Viewer, screen_width: Int, narrowest: Int) -> Columns {
  surveys = view.hole().surveys.size
  room = max(screen_width - depth_axis.width, narrowest)
  width = max(min(room / surveys, widest_column), narrowest)
  count = min(room / width, surveys)
  Columns { first: (view.at - count / 2).clamp(0, surveys - count), count, width }
}

// The value that's furthest from zero, so that a thin zone isn't averaged away. It's uncertain if
// any in these levels is.
fn strongest(found: Profile, measure: Measure, levels: Layer) -> Sum? {
  require levels.high < found.steps.size

  // One uncertain depth is enough to make its row uncertain.
  claim (result is some(shown) and shown.is_certain) == every level in levels.low..=levels.high {
    found.value(measure, level) is some(sum) and sum.is_certain
  }

  // So a displacement never looks certain with a gap anywhere below the top of its row.
  claim if measure == :total and result is some(shown) and shown.is_certain {
    every below in 0..=levels.high { found.steps[below] is not none }
  }

  // The figure is one of the row's, and none of them is further from zero.
  claim if result is some(shown) {
    any level in levels.low..=levels.high { found.value(measure, level)?.shift == shown.shift }
  }

  claim every level in levels.low..=levels.high {
    if found.value(measure, level) is some(sum) {
      result is some(shown) and sum.shift.abs() <= shown.shift.abs()
    }
  }

  values =
    List.filled_by(levels.high + 1 - levels.low, above => found.value(measure, levels.low + above))
  furthest = try values.filter_map(value => value).max_by(value => value.shift.abs())
  Sum {
    shift: furthest.shift,
    is_certain: values.all(value => value is some(sum) and sum.is_certain),
  }
}

// `share` is 1 or -1 at the ends of the scale.
fn shading(share: F64) -> (Str, Style) {
  grade = (share.abs() * F64(shades.size - 1)).round().to_int_clamped(0, shades.size - 1)
  (shades[grade], Style { color: :numbered(if share < 0.0 { cool[grade] } else { warm[grade] }) })
}

// The last place is kept for a question mark, so that the points line up.
fn figure(value: Sum?, width: Int) -> Text {
  claim (value is some(known) and known.is_certain) or result.ends_with("?")

  sum = value else return "?".pad_start(width)
  "{sum.text()}{if sum.is_certain { " " } else { "" }}".pad_start(width)
}

fn draw_marks(edit frame: Frame, view: Viewer, columns: Columns) {
  for at in columns.first..columns.first + columns.count {
    is_suspect = view.study.is_suspect(at)
    var marks = ""
    if is_suspect { marks.add("!") }
    if at == view.study.baseline { marks.add("B") }
    if view.overlays.has(at) { marks.add("o") }
    style = Style {
      ..(if is_suspect { styles.instrument } else { styles.strong }),
      reverse: at == view.at,
    }

    centered = marks.pad_start((columns.width + marks.size) / 2).pad_end(columns.width)
    frame.put(columns.left_of(at), 0, centered, style)
  }
}

// Names each year at its first survey, or each survey if the columns are wide enough.
fn draw_dates(edit frame: Frame, row: Int, view: Viewer, columns: Columns) {
  var free_from = 0, previous = ""
  for at in columns.first..columns.first + columns.count {
    date = view.hole().surveys[at].date
    text = if columns.width >= widest_column { "╵{date}" } else { "╵{date.year}" }
    left = columns.left_of(at)
    if text != previous and free_from <= left <= frame.columns - text.char_count() {
      frame.put(left, row, text, styles.faint)
      free_from = left + text.char_count()
    }

    previous = text
  }
}

fn draw_legend(edit frame: Frame, row: Int, measure: Measure, reach: F64) {
  frame.put(0, row, "{measure.title} -{scale.label(reach)} ", styles.plain)
  for quarter in -4..=4 {
    (shade, color) = shading(F64(quarter) / 4.0)
    frame.append(shade, color)
  }

  frame.append(" +{scale.label(reach)} mm", styles.plain)
  frame.append("  ? uncertain ! suspect B base o overlay", styles.faint)
}
