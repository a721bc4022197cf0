// What follows for the zones, all the way from a borehole's readings.
part of zones

// A probe that leans the whole hole makes no zone, however its lean changes from one survey to the
// next, and whichever readings are missing.
pub proof fn a_lean_is_never_marked(
  hole: Borehole,
  settings: Settings,
  ground: List<Shift>,
  drift: [Shift],
) {
  require settings.advance > 0, ground.size == hole.depths.size, drift.size == hole.surveys.size
  require every at, found in hole.surveys {
    every level, depth in hole.depths {
      if profile.slant(found, depth, hole.interval) is some(slant) {
        slant == ground[level] + drift[at]
      }
    }
  }

  claim if find(hole, settings) returns found { found.is_empty() }

  if find(hole, settings) returns found and found.first() is some(zone) {
    record = History(hole)
    prove lean.all_keep_shape(record.slants, ground)
    prove is_in_zone(found, zone.layer.low)
    every_survey_is_even(record)
    nothing_is_measured(record, hole.interval, settings.advance, zone.layer.low)
    sound =
      sound_measure(record, soundness(hole, settings.tolerance), hole.interval, settings.advance)
    prove every shift in sound[zone.layer.low] { (shift else 0) == 0 }
  }
}

proof fn nothing_is_measured(record: History, interval: Interval, advance: Shift, level: Size) {
  require level < record.levels, advance > 0
  require every other in 0..record.levels { lean.is_explained(record.slants, record.leans, other) }

  claim if measures(record, interval, advance) returns measured {
    every by_level in measured { not keeps_shifting(by_level[level], advance) }
  }

  if measures(record, interval, advance) returns measured {
    contrasts = contrasts_in(record, interval, advance)
    nothing_stands_out(record, :first, contrasts, interval, level)
    nothing_stands_out(record, :median, contrasts, interval, level)
    every_survey_is_even(record)
    prove every shift in measured[2][level] { (shift else 0) == 0 }
  }
}

proof fn every_survey_is_even(record: History) {
  require every level in 0..record.levels { lean.is_explained(record.slants, record.leans, level) }
  claim if record.shifts(:first) returns by_survey {
    every steps in by_survey { is_even(steps) }
  }
}

proof fn nothing_stands_out(
  record: History,
  origin: Origin,
  contrasts: [Contrast],
  interval: Interval,
  level: Size,
) {
  require level < record.levels
  require every other in 0..record.levels { lean.is_explained(record.slants, record.leans, other) }
  require contrasts.size == record.slants.size
  require every contrast in contrasts { contrast.is_bystander.size == record.levels }

  claim if standing_out(record, origin, contrasts, interval) returns by_level {
    every shift in by_level[level] { (shift else 0) == 0 }
  }

  if standing_out(record, origin, contrasts, interval) returns by_level {
    prove every at, shift in by_level[level] { (shift else 0) == 0 } by {
      shifts = record.shifts(origin)[at]
      prove every other in shifts { other is none or other == record.leans[at] }
      around = steps_around(shifts, level, interval)
      prove every other in around { other == record.leans[at] }
      prove shift is none or around.size > 0
    }
  }
}

// One survey's steps since the first, and how far a level stands out in them.
pub data Sighting { at: Size, steps: List<Shift?>, beyond: Shift }

// A shear is marked if four surveys show it advancing past most of the ground around it. It doesn't
// matter how far the probe leans in those, or what the others show.
// - The first survey has to have read every depth, and the four are measured from it.
// - In none of them is it still ground beside a narrow layer.
pub proof fn a_shear_is_marked(
  hole: Borehole,
  settings: Settings,
  level: Size,
  way: Int,
  seen: [Sighting; 4],
) {
  require level < hole.depths.size, way == 1 or way == -1
  require every depth in hole.depths { profile.is_read(hole.surveys[0], depth) }
  require every sighting in seen { is_true_of(sighting, hole, level) }
  require every sighting in seen {
    not contrasts_in(
      History(hole),
      hole.interval,
      settings.advance,
    )[sighting.at].is_bystander[level]
  }

  require every next in 1..4 {
    seen[next].at > seen[next - 1].at
      and way * (seen[next].beyond - seen[next - 1].beyond) >= settings.advance
  }

  claim if find(hole, settings) returns found { is_in_zone(found, level) }

  if find(hole, settings) returns _ {
    record = History(hole)
    history = measures(record, hole.interval, settings.advance)[0][level]
    prove every sighting in seen { history[sighting.at] == sighting.beyond } by {
      shifts = record.shifts(:first)[sighting.at]
      prove is_offset(shifts, sighting.steps, record.leans[0])
      offset_keeps_standing(
        shifts,
        sighting.steps,
        record.leans[0],
        level,
        hole.interval,
        sighting.beyond,
      )
    }

    prove is_move(history, seen[0].at, seen[1].at, way, settings.advance)
    prove is_move(history, seen[1].at, seen[2].at, way, settings.advance)
    prove is_move(history, seen[2].at, seen[3].at, way, settings.advance)
    prove has_three_advances(history, way, settings.advance)
  }
}

spec fn is_true_of(sighting: Sighting, hole: Borehole, level: Size) -> Bool {
  sighting.at < hole.surveys.size
    and sighting.steps.size == hole.depths.size
    and stands_out(sighting.steps, level, hole.interval, sighting.beyond)
    and every other, depth in hole.depths {
      sighting.steps[other]
        == profile.step_at(hole.surveys[0], hole.surveys[sighting.at], depth, hole.interval)
    }
}

// The level has moved just this much further than most of its neighbours that were read.
spec fn stands_out(steps: [Shift?], level: Size, interval: Interval, beyond: Shift) -> Bool {
  if level >= steps.size { return false }
  own = steps[level] else return false
  around = steps_around(steps, level, interval)
  2 * around.count(step => step == own - beyond) > around.size
}

spec fn is_offset(shifts: [Shift?], steps: [Shift?], offset: Int) -> Bool {
  shifts.size == steps.size and every level, step in steps {
    if step is some(known) {
      shifts[level] is some(shift) and shift == known + offset
    } else {
      shifts[level] is none
    }
  }
}

proof fn offset_keeps_counts(shifts: [Shift?], steps: [Shift?], offset: Int, value: Int) {
  require is_offset(shifts, steps, offset)
  claim shifts.filter_map(other => other).size == steps.filter_map(other => other).size
  claim shifts.filter_map(other => other).count(shift => shift == value + offset)
    == steps.filter_map(other => other).count(step => step == value)
}

proof fn offset_keeps_standing(
  shifts: [Shift?],
  steps: [Shift?],
  offset: Int,
  level: Size,
  interval: Interval,
  beyond: Shift,
) {
  require is_offset(shifts, steps, offset), stands_out(steps, level, interval, beyond)
  claim if beyond_neighbours(shifts, interval) returns found { found[level] == beyond }

  near = neighbourhood(level, steps.size, interval)
  offset_keeps_counts(
    shifts[near.low..near.high + 1],
    steps[near.low..near.high + 1],
    offset,
    (steps[level] else 0) - beyond,
  )

  // Most of the neighbours still agree, so theirs is the median.
  prove stands_out(shifts, level, interval, beyond)
}
