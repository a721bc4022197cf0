// Movement warnings and doubts about the probe, side by side below every page. Each has a column
// of its own, so that no number of doubts can crowd out a warning.
import extra/term_ui as ui
import extra/tui { Style }
import ./styles
import /src/analysis { Analysis }
import /src/findings
import /src/viewer { Viewer }
import /src/warning { Warning }

const rows = 3

pub fn show(view: Viewer) {
  ui.row(height: :fixed(rows + 1), gap: 1, () => {
    column("Movement", movement_lines(view.study.value, view.at))
    column("Instrument", instrument_lines(view.study.value, view.at))
  })
}

pub fn movement_lines(study: Analysis, at: Size) -> List<(Text, Style)> {
  var movement = movement_warnings(study, at)
  if movement.is_empty() {
    movement.push((findings.no_movement(study.hole.value), styles.faint))
  }

  movement
}

pub fn instrument_lines(study: Analysis, at: Size) -> List<(Text, Style)> {
  var doubts = findings.instrument(study, at).map(line => ("! {line}", styles.instrument))
  if doubts.is_empty() { doubts.push((findings.no_doubts(study, at), styles.faint)) }

  for line in findings.gaps(study, study.hole.surveys[at]) {
    doubts.push(("? {line}", styles.plain))
  }

  doubts
}

// The worst trigger as of one survey, and a count of the others that aren't Clear.
pub fn alarm_line(study: Analysis, at: Size) -> (Text, Style) {
  alarms = study.alarms_at(at)
  worst = alarms.first() else return ("No trigger", styles.faint)
  others = alarms[1..].count(other => other.severity != :clear)
  count = if others == 0 { "" } else { " ({others} more in Findings)" }
  ("{findings.alarm_summary(study, at, worst)}{count}", styles.of_alarm(worst.severity))
}

fn movement_warnings(study: Analysis, at: Size) -> List<(Text, Style)> {
  // The column has a line for each warning, in order of recent movement.
  claim result.size == warning.ranked(study, at).size
  claim every row, about in warning.ranked(study, at) {
    result[row].0 == findings.movement(study, at, about)
  }

  warning.ranked(study, at).map(about => (findings.movement(study, at, about), style_of(about)))
}

table style_of(about: Warning) -> Style {
  :zone(_) => styles.movement
  :slip(_) => styles.strong
}

fn column(title: Str, lines: [(Text, Style)]) {
  ui.canvas((edit frame) => {
    frame.put(0, 0, "─".repeat(frame.columns), styles.faint)
    frame.put(1, 0, " {title} ", styles.strong)
    if lines.size > rows {
      frame.append("({lines.size - rows} more in Findings) ", lines[rows].1)
    }

    for row, (line, style) in lines.first_items(rows) {
      frame.put(0, row + 1, shortened(line, frame.columns), style)
    }
  })
}

// It drops whole words, since a figure that was cut could lose its digits or its question mark.
fn shortened(line: Str, width: Int) -> Text {
  if tui.display_width(line) <= width { return line }
  var kept = ""
  for word in line.words() {
    if tui.display_width("{kept}{word} …") > width { break }
    kept.add("{word} ")
  }

  "{kept}…"
}

expect shortened("at +12.5? mm", 12) == "at +12.5? mm" and shortened("at +12.5? mm", 9) == "at …"
