// Finds narrow zones that keep shifting.
//
// A drifting probe tilts neighbouring intervals alike, while a shear moves a few and leaves the
// rest. So each interval is judged by how far it has moved beyond those around it. Where most of
// those have moved too, a narrow layer still stands out from the hole's still ground.
//
// Narrow layers are looked for again without the unsound pairs, which can only
// add marks. The chosen baseline plays no part in a zone.
part proofs/zones

import ./advances { confirmation, earlier, has_three_advances, is_move, keeps_shifting }
import ./borehole { Borehole, Interval }
import ./histories { History, Origin }
import ./layer { Layer }
import ./lean
import ./median { is_median, median }
import ./narrow { Contrast, is_even, neighbourhood }
import ./probe
import ./profile
import ./settings { Settings }
import ./units { Shift, Sine }

// `since` is the survey that completed the third advance.
pub data Zone { layer: Layer, since: Size }

pub spec fn is_in_zone(found: [Zone], level: Int) -> Bool {
  any zone in found { zone.layer.low <= level <= zone.layer.high }
}

// Returns the zones, deepest first. An interval is in one once it has advanced three times the
// same way, by at least `advance` each time.
pub fn find(hole: Borehole, settings: Settings) -> List<Zone> {
  // Every interval that keeps shifting is in a zone, and no other is. The checksums play no part in
  // `measures`, so no doubt takes an interval out of one.
  claim every zone in result { zone.layer.high < hole.depths.size }
  claim every level in 0..hole.depths.size {
    is_in_zone(result, level)
      == ((any by_level in measures(History(hole), hole.interval, settings.advance) {
        keeps_shifting(by_level[level], settings.advance)
      })
        or keeps_shifting(
          sound_measure(
            History(hole),
            soundness(hole, settings.tolerance),
            hole.interval,
            settings.advance,
          )[level],
          settings.advance,
        ))
  }

  record = History(hole)
  is_sound = soundness(hole, settings.tolerance)
  by_tilts = measures(record, hole.interval, settings.advance)
  soundly = sound_measure(record, is_sound, hole.interval, settings.advance)
    .map(history => confirmation(history, settings.advance))
  since = List.filled_by(hole.depths.size, level => {
    earlier(
      by_tilts.filter_map(by_level => confirmation(by_level[level], settings.advance)).min(),
      soundly[level],
    )
  })

  gathered(since, soundly, record, is_sound)
}

// Joins the confirmed levels into zones. A layer that sound pairs confirm is kept apart from levels
// that unsound pairs confirmed the other way. Each is taken as it was when it was confirmed.
fn gathered(
  since: [Size?],
  soundly: [Size?],
  record: History,
  is_sound: [List<Bool>],
) -> List<Zone> {
  claim every zone in result { zone.layer.high < since.size }
  claim every level, at in since { is_in_zone(result, level) == (at is not none) }

  shifts = record.shifts(:first)
  steps = List.filled_by(since.size, level => {
    at = try (soundly[level] else since[level])
    if soundly[level] is none and is_sound[at][level] { return none }
    shifts[at][level].map(shift => shift - record.leans[at])
  })

  is_soundly_confirmed = soundly.map(at => at is not none)
  is_marked = since.map(at => at is not none)
  layer.runs(is_marked, cuts_between(is_marked, steps, is_soundly_confirmed)).map(levels => Zone {
    layer: levels,
    since: since[levels.low..levels.high + 1].filter_map(at => at).min()
      else panic("every level in a run has a date"),
  })
}

// Layers outside the known zones that stand out in one survey by as much as three advances. A
// sudden slip may matter long before there are enough surveys to say that it keeps shifting.
// The `upheld` layers are marked whole, whether or not they stand out.
pub fn unconfirmed(
  steps: [Shift?],
  is_sound: [Bool],
  interval: Interval,
  advance: Shift,
  known: [Zone],
  upheld: [Layer],
) -> List<Layer> {
  spec seen = Contrast(steps, interval, advance)
  claim every slip in result { slip.high < steps.size }
  claim every slip in result {
    every level in slip.low..=slip.high {
      steps[level] is not none or any other in upheld { other.has(level) }
    }
  }

  claim every level in 0..steps.size {
    (any slip in result { slip.has(level) })
      == (not is_in_zone(known, level)
        and ((is_slip(beyond_neighbours(steps, interval)[level], advance)
            and not seen.is_bystander[level])
          or (any slip in upheld { slip.has(level) })
          or is_slip(seen.past_still[level], advance)
          or is_slip(
            sound_contrast(steps, is_sound, interval, advance).past_still[level],
            advance,
          )))
  }

  contrast = Contrast(steps, interval, advance)
  measured = [
    among_neighbours(steps, contrast, interval),
    contrast.past_still,
    sound_contrast(steps, is_sound, interval, advance).past_still,
  ]

  is_marked = List.filled_by(steps.size, level => {
    (measured.any(shifts => is_slip(shifts[level], advance)) or upheld.any(slip => slip.has(level)))
      and not known.any(zone => zone.layer.has(level))
  })

  var cuts = cuts_between(is_marked, steps, is_sound)
  cuts.retain(level => not upheld.any(slip => slip.low < level <= slip.high))
  layer.runs(is_marked, cuts)
}

// Where to cut the runs of marked levels. Sound and unsound parts that have moved opposite ways are
// kept apart, or an error would cancel real movement in their figure.
fn cuts_between(is_marked: [Bool], steps: [Shift?], is_sound: [Bool]) -> Set<Size> {
  var cuts = Set<Size>()
  for run in layer.runs(is_marked) {
    levels = List.filled_by(run.high - run.low + 1, above => Size(run.low + above))
    var way = 0
    for part in levels.chunks_by(level => is_sound[level]) {
      moved = part.filter_map(level => steps[level]).sum().sign()
      if moved * way < 0 { cuts.add(part[0]) }
      if moved != 0 { way = moved }
    }
  }

  cuts
}

pub fn is_slip(shift: Shift?, advance: Shift) -> Bool {
  shift is some(known) and known.abs() >= 3 * advance
}

// The ways in which the tilts alone can make a level stand out. Each has an item for each level,
// which has one for each survey.
//
// Errors in the first survey can mask a zone that's measured from there, and errors in many later
// ones can mask one that's measured from the median. So it's looked for both ways.
fn measures(record: History, interval: Interval, advance: Shift) -> [List<List<Shift?>>; 3] {
  contrasts = contrasts_in(record, interval, advance)
  [
    standing_out(record, :first, contrasts, interval),
    standing_out(record, :median, contrasts, interval),
    past_still(contrasts, record.levels),
  ]
}

// One more way, since a layer may not stand out from ground that a faulty probe has tilted.
fn sound_measure(
  record: History,
  is_sound: [List<Bool>],
  interval: Interval,
  advance: Shift,
) -> List<List<Shift?>> {
  claim result.size == record.levels
  claim every history in result {
    history.size == record.slants.size and every at, shift in history {
      if is_even(record.shifts(:first)[at]) { (shift else 0) == 0 }
    }
  }

  steps = record.shifts(:first)
  contrasts =
    List.filled_by(steps.size, at => sound_contrast(steps[at], is_sound[at], interval, advance))
  past_still(contrasts, record.levels)
}

// For each survey, which levels' checksums haven't strayed from their first.
fn soundness(hole: Borehole, tolerance: Sine) -> List<List<Bool>> {
  expected = probe.first_checksums(hole)
  hole.surveys.map(found => probe.sound_levels(hole, found, expected, tolerance))
}

fn sound_contrast(
  steps: [Shift?],
  is_sound: [Bool],
  interval: Interval,
  advance: Shift,
) -> Contrast {
  claim if is_even(steps) {
    every shift in result.past_still { (shift else 0) == 0 }
  }

  sound = List.filled_by(steps.size, level => if is_sound[level] { steps[level] } else { none })
  Contrast(sound, interval, advance)
}

fn contrasts_in(record: History, interval: Interval, advance: Shift) -> List<Contrast> {
  claim result.size == record.slants.size
  claim every at, contrast in result {
    contrast.past_still.size == record.levels
      and contrast.is_bystander.size == record.levels
      and if is_even(record.shifts(:first)[at]) {
        every shift in contrast.past_still { (shift else 0) == 0 }
      }
  }

  record.shifts(:first).map(steps => Contrast(steps, interval, advance))
}

// For each level, how far it has moved beyond its neighbours in each survey.
fn standing_out(
  record: History,
  origin: Origin,
  contrasts: [Contrast],
  interval: Interval,
) -> List<List<Shift?>> {
  require contrasts.size == record.slants.size
  require every contrast in contrasts { contrast.is_bystander.size == record.levels }
  claim result.size == record.levels
  claim every history in result { history.size == record.slants.size }
  claim every level, history in result {
    every at, shift in history {
      shift
        == if contrasts[at].is_bystander[level] {
          none
        } else {
          beyond_neighbours(record.shifts(origin)[at], interval)[level]
        }
    }
  }

  steps = record.shifts(origin)
  by_survey = List.filled_by(steps.size, at => among_neighbours(steps[at], contrasts[at], interval))
  List.filled_by(record.levels, level => by_survey.map(shifts => shifts[level]))
}

// For each level, how far it has moved past the still ground in each survey.
fn past_still(contrasts: [Contrast], levels: Size) -> List<List<Shift?>> {
  List.filled_by(levels, level => contrasts.map(contrast => contrast.past_still[level]))
}

// A bystander is left out, or it would be the odd one among neighbours that have moved.
fn among_neighbours(steps: [Shift?], contrast: Contrast, interval: Interval) -> List<Shift?> {
  beyond = beyond_neighbours(steps, interval)
  List.filled_by(steps.size, level => if contrast.is_bystander[level] {
    none
  } else {
    beyond[level]
  })
}

// Each step, less the median of those around it.
fn beyond_neighbours(steps: [Shift?], interval: Interval) -> List<Shift?> {
  claim result.size == steps.size
  claim every level, step in steps { (result[level] is none) == (step is none) }
  claim every level, step in steps {
    if step is some(own) and result[level] is some(beyond) {
      is_median(own - beyond, steps_around(steps, level, interval))
    }
  }

  List.filled_by(steps.size, level => {
    step = try steps[level]
    near = neighbourhood(level, steps.size, interval)
    step - median_beside(step, steps[near.low..near.high + 1].filter_map(other => other))
  })
}

spec fn steps_around(steps: [Shift?], level: Size, interval: Interval) -> [Shift] {
  near = neighbourhood(level, steps.size, interval)
  steps[near.low..near.high + 1].filter_map(other => other)
}

// At the edge of a thick layer the steps may split evenly, and then a level goes with its own side.
fn median_beside(own: Shift, take steps: List<Shift>) -> Shift {
  claim is_median(result, old steps)

  if steps.size % 2 == 0 { steps.push(own) }
  median(steps) else panic("an odd number of steps isn't none")
}
