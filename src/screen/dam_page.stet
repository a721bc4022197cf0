// Every borehole as of its latest survey, worst first.
import extra/term_ui as ui
import extra/tui { Run, Style }
import /src/app { App }
import /src/trigger { Severity }
import /src/viewer { Viewer }
import ./styles
import ./title { Phrase }
import ./warnings

// They close an entry, so that the trigger's line below the page isn't read as part of the last.
const middle_edge = "  │ "
const last_edge = "  └ "

pub fn show(edit state: App) {
  counts(state.viewers)
  entries = state.entries()
  clicked = ui.list("dam", entries.size, state.current_entry(), takes_focus: false, at => {
    entry(state.viewers[entries[at]], entries[at] == state.current)
  })

  state.go_to_entry(clicked)
}

fn counts(viewers: [Viewer]) {
  var runs = List<Run>()
  for severity in Severity.all {
    count = viewers.count(view => view.standing.severity == severity)
    style = if count > 0 { styles.of_alarm(severity) } else { styles.faint }
    runs += [Run { text: "{count} {severity.title}", style }, Run { text: ", " }]
  }

  runs.push(Run { text: "{viewers.count(view => view.standing.severity is none)} with no trigger" })
  ui.styled_text(runs)
}

fn entry(view: Viewer, is_current: Bool) {
  study = view.study.value
  latest = view.hole().latest()
  movement = warnings.movement_lines(study, latest)
  start: List<Phrase> = [
    [
      Run { text: if is_current { "> " } else { "  " } },
      Run { text: view.hole().name, style: styles.strong },
    ],
    [Run { text: "Survey {view.hole().surveys[latest].name()}" }],
  ]

  var rest = title.origin(study, styles.plain)
  if movement.size > 1 { rest.push([Run { text: "{movement.size} warnings" }]) }
  title.show(start, rest, names_bottom: study.hole.is_bottom_named, edge: middle_edge)
  row(middle_edge, warnings.alarm_line(study, latest))
  side_by_side(movement[0], warnings.instrument_lines(study, latest)[0])
}

fn row(edge: Str, line: (Text, Style)) {
  ui.styled_text([Run { text: edge }, Run { text: line.0, style: line.1 }])
}

// They line up with the columns below the page. If they don't fit, each gets a row, and isn't cut.
fn side_by_side(left: (Text, Style), right: (Text, Style)) {
  ui.with_size(height: :fit, (width, _) => {
    used = tui.display_width(last_edge + left.0)
    gap = max(width.ceil_div(2) - used, 1)
    if used + gap + tui.display_width(right.0) > width {
      row(middle_edge, left)
      return row(last_edge, right)
    }

    ui.styled_text([
      Run { text: last_edge },
      Run { text: left.0, style: left.1 },
      Run { text: " ".repeat(gap) + right.0, style: right.1 },
    ])
  })
}
