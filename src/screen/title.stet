// The row that heads the screen, or an entry of the Dam page: a survey, and what it's measured
// from.
import extra/term_ui as ui
import extra/tui { Run, Style }
import /src/analysis { Analysis }
import /src/units

// Words that belong together.
pub type Phrase = List<Run>

const usual_gap = "   "
const narrow_gap = "  "

// The baseline, and the fixed bottom if that's named.
pub fn origin(study: Analysis, style: Style) -> List<Phrase> {
  var phrases: List<Phrase> = [
    [Run { text: "Baseline " }, Run { text: study.baseline_survey().name(), style }],
  ]
  if study.hole.is_bottom_named {
    depth = units.metres(study.hole.fixed_bottom())
    phrases.push([Run { text: "Bottom " }, Run { text: "{depth} m", style }])
  }

  phrases
}

// It wraps, so that nothing is cut off. A named bottom often needs more than 80 columns, and
// mustn't be parted from its depth or the baseline. So then all of `rest` may go below, after
// `edge`.
pub fn show(start: [Phrase], rest: [Phrase], names_bottom: Bool, edge: Str = "") {
  all = start + rest
  if not names_bottom { return ui.styled_text(joined(all, usual_gap)) }
  ui.component("title", () => ui.with_size(height: :fit, (width, _) => {
    for gap in [usual_gap, narrow_gap] {
      runs = joined(all, gap)
      if runs.sum(run => tui.display_width(run.text)) <= width { return ui.styled_text(runs) }
    }

    ui.styled_text(joined(start, usual_gap))
    ui.styled_text([Run { text: edge }] + joined(rest, usual_gap))
  }))
}

fn joined(phrases: [Phrase], gap: Str) -> List<Run> { phrases.join([Run { text: gap }]) }
