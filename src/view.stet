// The whole screen: a page, with what has to stay in sight above and below it.
import extra/term_ui as ui
import extra/tui { Run }
import ./app { App, Page }
import ./findings
import ./keys
import ./screen/dam_page
import ./screen/findings_page
import ./screen/map_page
import ./screen/profiles_page
import ./screen/rate_page
import ./screen/readings_page
import ./screen/styles
import ./screen/title { Phrase }
import ./screen/warnings
import ./units
import ./viewer { Viewer }

pub fn show(edit state: App) {
  ui.on_event(event => event is :key(key, :plain) and keys.press(edit state, key))
  if ui.is_pressed(:char('q')) { ui.quit() }

  heading(state)
  page_tabs(state.page)

  // On a short screen all of these give way, so that an alarm can't push the warnings off it.
  ui.column(height: :fill, () => {
    ui.column(height: :fill, () => page(edit state))
    if state.page != :dam { ui.text(under_cursor(state.viewer())) }
    bracket_line(state.viewer())
    if state.has_triggers() { alarm_line(state.viewer()) }
  })

  warnings.show(state.viewer())
  ui.label(
    "? help  q quit  ↑↓←→ move  n next borehole  {keys.hint(state.page)}",
    style: styles.faint,
  )
  if state.shows_help { help_dialog(edit state) }
}

fn help_dialog(edit state: App) {
  ui.dialog("help", "Keys (Esc to close)", width: :fixed(62), () => {
    for (key, action) in keys.help { ui.label("{key.pad_end(15)}{action}") }
    ui.separator()
    ui.label("▲ keeps shifting   △ sharp shift   ! suspect probe")
    ui.label("? summed through a missing reading   × off the scale")
    ui.label("Red, Amber: a trigger of --alarms has reached that level")
    ui.label("Clear: certainly under amber   Unknown: may not be")
    if ui.is_pressed(:escape) or ui.is_pressed(:char('?')) { state.shows_help = false }
    if ui.is_pressed(:char('q')) { ui.quit() }
  })
}

fn page(edit state: App) {
  view = state.viewer()
  match state.page {
    :map => ui.canvas((edit frame) => map_page.draw(edit frame, state))
    :profiles => ui.canvas((edit frame) => profiles_page.draw(edit frame, state))
    :rate => rate_page.show(state)
    :readings => readings_page.show(view)
    :findings => findings_page.show(view, state.has_triggers())
    :dam => dam_page.show(edit state)
  }
}

fn heading(state: App) {
  view = state.viewer()
  hole: Phrase = [
    Run { text: view.hole().name, style: styles.strong },
    Run { text: " ({state.current + 1}/{state.viewers.size})" },
  ]

  survey: Phrase = [
    Run { text: "Survey " },
    Run { text: view.survey().name(), style: styles.strong },
    Run { text: " ({view.at + 1}/{view.hole().surveys.size})" },
  ]

  origin = title.origin(view.study.value, styles.strong)
  title.show([hole, survey], origin, names_bottom: view.hole().is_bottom_named)
}

fn page_tabs(current: Page) {
  ui.styled_text(
    Page.all.map(tab => Run {
      text: " {Int(tab) + 1} {tab.title} ",
      style: if tab == current { styles.cursor } else { styles.faint },
    }),
    wraps: false,
  )
}

fn under_cursor(view: Viewer) -> Text {
  place = "At {units.metres(view.depth)} m"
  if view.hole().is_below_bottom(view.depth) { return "{place}: below the fixed bottom" }
  level = view.hole().level_at(view.depth) else return "{place}: out of step with the other depths"
  steps = view.profile().steps
  total = "{place}: {view.profile().totals[level].text()} mm"
  if steps[..level + 1].find_where(step => step is none) is some(gap) {
    owner = if view.study.profiles[view.study.baseline].steps[gap] is none {
      "the baseline"
    } else {
      "this survey"
    }

    return "{total}, uncertain: {owner} has a gap at {units.metres(view.hole().depths[gap])} m"
  }

  own = steps[level] else panic("there's no gap up to here")
  "{total}, with {units.signed(units.in_mm(own))} mm in this interval"
}

fn alarm_line(view: Viewer) {
  (line, style) = warnings.alarm_line(view.study.value, view.at)
  ui.text(line, style: style)
}

fn bracket_line(view: Viewer) {
  if view.bracket is none { return }
  summary = findings.layer_summary(view.hole(), view.study.baseline, view.at, view.chosen_layer())
  hint = if view.bracket is some(:open(_)) { "  (move, then press ])" } else { "" }
  ui.text("Bracket {summary}{hint}", style: styles.bracket)
}
