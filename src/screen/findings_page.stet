// Every finding about the borehole, including those that don't fit below the other pages.
import extra/term_ui as ui
import extra/tui { Style }
import /src/findings
import /src/viewer { Viewer }
import ./styles

pub fn show(view: Viewer, has_triggers: Bool) {
  study = view.study.value
  surveys = view.hole().surveys
  zones = study.zones.reversed().map(zone => {
    "{findings.movement(study, view.at, :zone(zone))}, confirmed {surveys[zone.since].name()}"
  })

  watched = study.slips.listed(view.at).map(slip => {
    line = findings.movement(study, view.at, :slip(slip))
    if slip.seen == view.at { line } else { "{line}, last read {surveys[slip.seen].name()}" }
  })

  var doubts = List<Text>(), gaps = List<Text>()
  for at, found in reverse surveys {
    for doubt in study.doubts[at] {
      doubts.push("! {found.name()}: {findings.describe(study, doubt)}")
    }

    for gap in findings.gaps(study, found) { gaps.push("? {found.name()}: {gap}") }
  }

  var lines = if has_triggers { triggers(view) } else { [] }
  lines += section("Narrow zones that have kept shifting", zones, styles.movement)
    + section("Other sharp shifts", watched, styles.strong)
    + section("Suspected instrument errors", doubts, styles.instrument)
    + section("Gaps in the readings", gaps, styles.plain)
  ui.scroll_list(view.hole().name, lines.size, at => ui.text(lines[at].0, style: lines[at].1))
}

fn triggers(view: Viewer) -> List<(Text, Style)> {
  alarms = view.study.alarms_at(view.at)
  var lines: List<(Text, Style)> = [("Triggers: {alarms.size}", styles.strong)]
  for about in alarms {
    summary = findings.alarm_summary(view.study.value, view.at, about)
    details = findings.alarm_details(view.hole(), about)
    lines.push(("{summary}\n  {details}", styles.of_alarm(about.severity)))
  }

  lines
}

fn section(title: Str, items: [Text], style: Style) -> List<(Text, Style)> {
  var lines: List<(Text, Style)> = [("{title}: {items.size}", styles.strong)]
  for item in items { lines.push((item, style)) }
  lines
}
