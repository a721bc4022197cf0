// Puts into words what an analysis has found, as of one survey.
import ./advances
import ./alarm { Alarm }
import ./analysis { Analysis }
import ./borehole { Borehole }
import ./layer { Layer, Rate }
import ./probe { Doubt }
import ./slip { Slip }
import ./survey { Survey }
import ./units { Depth }
import ./warning { Warning }
import ./zones { Zone }

pub fn movement(study: Analysis, at: Size, about: Warning) -> Text {
  match about {
    :zone(zone) => "▲ {zone_summary(study, at, zone)}"
    :slip(slip) => "△ {slip_summary(study, at, slip)}"
  }
}

fn zone_summary(study: Analysis, at: Size, zone: Zone) -> Text {
  ground = study.whole.ground.value
  last_year = layer.rate_start(ground, ground.surveys[at], layer.about_a_year)
  is_bulge = [study.baseline, last_year].any(
    from => zone.layer.has_bulged(study.whole, from, at, study.settings.advance)
  )
  summary = layer_summary(ground, study.baseline, at, zone.layer.levels)
  if is_bulge { "Bulge {summary}" } else { summary }
}

fn slip_summary(study: Analysis, at: Size, slip: Slip) -> Text {
  is_bulge = slip.layer.has_bulged(study.whole, study.baseline, slip.seen, study.settings.advance)
  kind = if is_bulge { "Bulge" } else { "Watch" }
  tense = if slip.seen == at { "" } else { "was " }
  moved = displacement(study.whole.ground.value, study.baseline, slip.seen, slip.layer.levels)
  "{kind} {slip.layer.span(study.whole)}: {tense}{moved}"
}

// What to say in place of warnings. Ground that wasn't read isn't called still.
pub fn no_movement(hole: Borehole) -> Text {
  if hole.surveys.size < advances.fewest_surveys { return "Too few surveys to confirm a zone" }
  unjudged = hole.depths.count(depth => not can_judge(hole, depth))
  if unjudged == 0 { return "No narrow zone keeps shifting" }
  "Too few readings to judge {unjudged.with_noun("depth", "depths")}"
}

// It takes enough readings to show a zone, and one of them has to be the latest survey's.
fn can_judge(hole: Borehole, depth: Depth) -> Bool {
  var readings = 0
  for found in reverse hole.surveys {
    if found.has_read(depth) { readings += 1 }
    if readings == 0 { return false }
    if readings == advances.fewest_surveys { return true }
  }

  false
}

// A layer's movement since the baseline, and its rate over the year before this survey.
pub fn layer_summary(hole: Borehole, baseline: Size, at: Size, levels: Layer) -> Text {
  rate = levels.recent_rate(hole, hole.surveys[at], layer.about_a_year)
  "{levels.span(hole)}: {displacement(hole, baseline, at, levels)}"
    + (rate.map(yearly => ", {yearly.text()}") else "")
}

fn displacement(hole: Borehole, baseline: Size, at: Size, levels: Layer) -> Text {
  moved = levels.movement(hole, hole.surveys[baseline], hole.surveys[at])
  moved.map(sum => "{sum.text()} mm") else "not read"
}

pub fn alarm_summary(study: Analysis, at: Size, about: Alarm) -> Text {
  start = "{about.severity.title} {about.trigger.layer.span(study.hole.value)}:"
  figure = about.figure else return "{start} no figure"
  tense = if about.seen == at { "" } else { "was " }
  since = study.hole.surveys[about.from].date
  amount = figure.days.map(days => Rate { moved: figure.moved, since, days }.text())
    else "{figure.moved.text()} mm"
  doubt = if study.is_suspect(about.from) or study.is_suspect(about.seen) { " !" } else { "" }
  "{start} {tense}{amount} at {units.metres(figure.depth)} m{doubt}"
}

// The trigger's levels, and the two surveys that its figure compares.
pub fn alarm_details(hole: Borehole, about: Alarm) -> Text {
  (amber, red) = (units.exact_mm(about.trigger.amber), units.exact_mm(about.trigger.red))
  unit = if about.trigger.days is none { "mm" } else { "mm/yr" }
  "amber {amber} and red {red} {unit}, "
    + "from {hole.surveys[about.from].name()} to {hole.surveys[about.seen].name()}"
}

// Other surveys' errors are mentioned too. The baseline's is in every displacement, last year's is
// in each warning's rate, and any survey's can have made a zone.
pub fn instrument(study: Analysis, at: Size) -> List<Text> {
  // Every doubt has its line, whatever has moved.
  claim result.size >= study.doubts[at].size

  // There's nothing to say just when no survey of the borehole is suspect.
  claim result.is_empty() == every doubts in study.doubts { doubts.is_empty() }

  var lines = study.doubts[at].map(doubt => describe(study, doubt))
  if at != study.baseline and study.is_suspect(study.baseline) {
    lines.push("The baseline itself is suspect")
  }

  surveys = study.hole.surveys
  start = layer.rate_start(study.hole.value, surveys[at], layer.about_a_year)
  if start != study.baseline
      and surveys[start].date < surveys[at].date
      and study.is_suspect(start) {
    lines.push("Rate starts at suspect {surveys[start].name()}")
  }

  suspects = study.doubts.count(doubts => not doubts.is_empty())
  if lines.is_empty() and suspects > 0 {
    lines.push("{suspects.with_noun("other survey is", "other surveys are")} suspect")
  }

  lines
}

// What to say in place of doubts.
pub fn no_doubts(study: Analysis, at: Size) -> Text {
  can_compare = has_checksum(study.hole.surveys[at]) and has_checksum(study.baseline_survey())
  if can_compare { "No sign of error in the checksums" } else { "No checksums to compare" }
}

fn has_checksum(found: Survey) -> Bool { found.pairs.any((_, pair) => pair.checksum() is not none) }

pub fn describe(study: Analysis, doubt: Doubt) -> Text {
  constant = study.settings.constant
  match doubt {
    :offset(change) => {
      lean = units.in_mm(probe.false_lean(study.hole.value, change)).to_fixed(1)
      "Offset {units.as_reading(change, constant)} can fake {lean} mm of lean"
    }
    :drift(change) => "Checksums drift {units.as_reading(change, constant)} up the hole"
    :strays(depths) => "Odd checksum at {some_depths(depths)}"
  }
}

// The readings that this survey lacks, and those that it has but that can't be matched.
pub fn gaps(study: Analysis, found: Survey) -> List<Text> {
  hole = study.hole.value
  unread = hole.depths.filter(depth => not found.has_read(depth))
  unmatched = found.pairs.keys().filter(depth => {
    hole.level_at(depth) is none and not hole.is_below_bottom(depth)
  })

  var lines = List<Text>()
  if not unread.is_empty() { lines.push("Missing at {some_depths(unread)}") }
  if not unmatched.is_empty() {
    lines.push("Out of step and unused at {some_depths(unmatched)}")
  }

  lines
}

fn some_depths(depths: [Depth]) -> Text {
  names = depths.sorted().map(depth => units.metres(depth))
  if names.size <= 2 { return "{names.join(" and ")} m" }
  "{names.size} depths, {names[0]}–{names[names.size - 1]} m"
}
