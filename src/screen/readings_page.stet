// A survey's readings as they were recorded, beside the baseline's and what follows from them.
import unicode
import extra/term_ui as ui
import extra/tui
import ./styles
import /src/survey { Survey }
import /src/units { Depth }
import /src/viewer { Viewer }

const titles: List<Text> = [
  "Depth", "A0", "A180", "Checksum", "Base A0", "Base A180", "Shift", "Total mm",
]

// A longer cell, such as a remark in place of a reading, widens only its own row.
const widest_column = 20

// What's said at the end of a row.
table Remark      | words: Str         | is_fault: Bool {
  nothing         | ""                 | false
  below_bottom    | "below the bottom" | false
  out_of_step     | "out of step"      | true
  missing         | "missing"          | true
  odd_checksum    | "odd checksum"     | true
  not_in_baseline | "not in baseline"  | true
  odd_in_baseline | "odd in baseline"  | true
}

pub fn show(view: Viewer) {
  depths = view.rows()
  rows = depths.map(depth => cells(view, depth).map(cell => visible(cell)))
  widths = column_widths(rows)
  selected = depths.partition_point(depth => depth < view.depth)

  ui.label(aligned(titles, widths), style: styles.strong)
  ui.with_size((width, height) => {
    first = (selected - height / 2).clamp(0, max(depths.size - height, 0))
    for at in first..min(first + height, depths.size) {
      remark = remark_on(view, depths[at])
      var style = if remark.is_fault { styles.instrument } else { styles.plain }
      style.reverse = at == selected
      ui.label("{fitted(rows[at], widths, width)} {remark.words}", style: style)
    }
  })

  // A row that's too wide for the screen is repeated in full while it's under the cursor.
  ui.with_size(height: :fit, (width, _) => {
    row = rows[selected]
    if tui.display_width(aligned(row, widths)) >= width {
      ui.text(List.filled_by(row.size, column => "{titles[column]}: {row[column]}").join("   "))
    }
  })
}

// A character that the screen would drop, replace or leave blank is given by its code.
fn visible(cell: Str) -> Text {
  var shown = ""
  for c in cell.chars {
    if unicode.is_printable(c) and not unicode.is_default_ignorable(c) {
      shown.push_char(c)
    } else {
      shown.add("<U+{Int(c).hex(4).upper_ascii()}>")
    }
  }

  shown
}

expect visible(" −12,5° é?") == " −12,5° é?"

fn column_widths(rows: [List<Text>]) -> List<Int> {
  var widths: List<Int> = titles.map(title => max(title.size, 5))
  for row in rows {
    for column, cell in row {
      width = tui.display_width(cell)
      if width <= widest_column { widths[column] = max(widths[column], width) }
    }
  }

  widths
}

fn aligned(row: [Text], widths: [Int]) -> Text {
  var line = ""
  for column, cell in row {
    line.add(" {" ".repeat(max(widths[column] - tui.display_width(cell), 0))}{cell}")
  }

  line
}

// It drops whole cells, since one that was cut could lose its digits or its question mark. The
// screen's last column is left for an ellipsis.
fn fitted(row: [Text], widths: [Int], room: Int) -> Text {
  for column in 0..row.size {
    if tui.display_width(aligned(row[..column + 1], widths)) >= room {
      return "{aligned(row[..column], widths)} …"
    }
  }

  aligned(row, widths)
}

fn cells(view: Viewer, depth: Depth) -> List<Text> {
  claim if view.survey().pairs.get(depth) is some(pair) {
    result[1] == pair.a0.raw and result[2] == pair.a180.raw
  } else {
    result[1].is_empty() and result[2].is_empty()
  }

  // Beside them are the named baseline's, from the same depth.
  claim if view.study.baseline_survey().pairs.get(depth) is some(pair) {
    result[4] == pair.a0.raw and result[5] == pair.a180.raw
  } else {
    result[4].is_empty() and result[5].is_empty()
  }

  claim if view.hole().level_at(depth) is some(level) {
    result[7] == view.study.profiles[view.at].totals[level].text()
  } else {
    result[7].is_empty()
  }

  (a0, a180) = recorded(view.survey(), depth)
  (base_a0, base_a180) = recorded(view.study.baseline_survey(), depth)
  checksum = view.survey().pairs.get(depth)?.checksum()
  var shift = "", total = ""
  if view.hole().level_at(depth) is some(level) {
    shift = view.profile().value(:step, level)?.text() else "?"
    total = view.profile().totals[level].text()
  }

  sum = checksum.map(sine => units.as_reading(sine, view.study.settings.constant)) else ""
  [units.metres(depth), a0, a180, sum, base_a0, base_a180, shift, total]
}

fn recorded(found: Survey, depth: Depth) -> (Text, Text) {
  pair = found.pairs.get(depth) else return ("", "")
  (pair.a0.raw, pair.a180.raw)
}

// Nothing under a named bottom is summed, so it can't be a gap. But its checksums are still judged.
fn remark_on(view: Viewer, depth: Depth) -> Remark {
  level = view.hole().level_at(depth)
  is_below_bottom = view.hole().is_below_bottom(depth)
  if level is none and not is_below_bottom { return :out_of_step }
  if level is not none and not view.survey().has_read(depth) { return :missing }
  if view.study.is_stray(view.at, depth) { return :odd_checksum }
  if level is some(summed) and view.profile().steps[summed] is none { return :not_in_baseline }
  if view.study.is_stray(view.study.baseline, depth) { return :odd_in_baseline }
  if is_below_bottom { :below_bottom } else { :nothing }
}
