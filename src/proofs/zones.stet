// What follows for the zones, all the way from a borehole's readings.
part of zones

// A probe that leans the whole hole makes no zone, however its lean changes from one survey to the
// next, and whichever readings are missing.
pub proof fn a_lean_is_never_marked(
  whole: WholeHole,
  settings: Settings,
  ground: List<Shift>,
  drift: [Shift],
) {
  spec hole = whole.ground.value

  require settings.advance > 0, ground.size == hole.depths.size, drift.size == hole.surveys.size
  require every at, found in hole.surveys {
    every level, depth in hole.depths {
      if profile.slant(found, depth, hole.interval) is some(slant) {
        slant == ground[level] + drift[at]
      }
    }
  }

  claim if find(whole, settings) returns found { found.is_empty() }

  if find(whole, settings) returns found and found.first() is some(zone) {
    record = History(hole)
    prove lean.all_keep_shape(record.slants, ground)
    nothing_keeps_shifting(
      record,
      soundness(hole, settings.tolerance),
      hole.interval,
      settings.advance,
      zone.layer.levels.low,
    )
  }
}

proof fn nothing_keeps_shifting(
  record: History,
  is_sound: [List<Bool>],
  interval: Interval,
  advance: Shift,
  level: Size,
) {
  require level < record.levels, advance > 0
  require every other in 0..record.levels { lean.is_explained(record.slants, record.leans, other) }
  require is_sound.size == record.slants.size,
    every by_level in is_sound { by_level.size == record.levels }

  claim if standouts(record, is_sound, interval, advance) returns surveys {
    every comparison: Comparison {
      not keeps_shifting(history(surveys, comparison, level), advance)
    }
  }

  if standouts(record, is_sound, interval, advance) returns surveys {
    every_survey_is_even(record, :first)
    every_survey_is_even(record, :median)  // The lean explains the shifts from either origin.
    prove every at, found in surveys {
      every comparison: Comparison { (found.by(comparison, level) else 0) == 0 }
    } by {
      standout.nothing_stands_out(
        record.shifts(:first)[at],
        record.shifts(:median)[at],
        is_sound[at],
        interval,
        advance,
        level,
      )
    }
  }
}

proof fn every_survey_is_even(record: History, origin: Origin) {
  require every level in 0..record.levels { lean.is_explained(record.slants, record.leans, level) }
  claim if record.shifts(origin) returns by_survey {
    every steps in by_survey { is_even(steps) }
  }
}

// No doubt about the probe takes an interval out of a zone. If it keeps shifting by the tilts
// alone, it's in one, whichever pairs are taken to be sound.
pub proof fn checksums_only_add_to_zones(
  whole: WholeHole,
  settings: Settings,
  is_sound: [List<Bool>],
  comparison: Comparison,
  level: Size,
) {
  spec hole = whole.ground.value

  require level < hole.depths.size, comparison != :sound_still_ground
  require keeps_shifting(
    history(standouts(History(hole), is_sound, hole.interval, settings.advance), comparison, level),
    settings.advance,
  )

  claim if find(whole, settings) returns found { is_in_zone(found, level) }

  if find(whole, settings) returns _ {
    record = History(hole)
    supposed = standouts(record, is_sound, hole.interval, settings.advance)
    actual = standouts(record, soundness(hole, settings.tolerance), hole.interval, settings.advance)
    prove if history(actual, comparison, level) returns shifts {
      shifts == history(supposed, comparison, level)
    }
  }
}

// One survey's steps since the first, and how far a level stands out in them.
pub data Sighting { at: Size, steps: List<Shift?>, beyond: Shift }

// A shear is marked if four surveys show it advancing past most of the ground around it. It doesn't
// matter how far the probe leans in those, or what the others show.
// - The first survey has to have read every depth, and the four are measured from it.
// - In none of them is it still ground beside a narrow layer.
pub proof fn a_shear_is_marked(
  whole: WholeHole,
  settings: Settings,
  level: Size,
  way: Int,
  seen: [Sighting; 4],
) {
  spec hole = whole.ground.value

  require level < hole.depths.size, way == 1 or way == -1
  require every depth in hole.depths { profile.is_read(hole.surveys[0], depth) }
  require every sighting in seen { is_true_of(sighting, hole, level) }
  require every sighting in seen {
    steps = History(hole).shifts(:first)[sighting.at]
    not Contrast(steps, hole.interval, settings.advance).is_bystander[level]
  }

  require every next in 1..4 {
    seen[next].at > seen[next - 1].at
      and way * (seen[next].beyond - seen[next - 1].beyond) >= settings.advance
  }

  claim if find(whole, settings) returns found { is_in_zone(found, level) }

  if find(whole, settings) returns _ {
    record = History(hole)
    surveys =
      standouts(record, soundness(hole, settings.tolerance), hole.interval, settings.advance)
    prove every found in surveys { level < found.beyond.size }
    beyond = history(surveys, :neighbours, level)
    prove beyond.size == hole.surveys.size
    prove every sighting in seen { sighting.at < beyond.size }
    prove every sighting in seen { beyond[sighting.at] == sighting.beyond } by {
      shifts = record.shifts(:first)[sighting.at]
      prove standout.is_offset(shifts, sighting.steps, record.leans[0])
      standout.offset_keeps_standing(
        shifts,
        sighting.steps,
        record.leans[0],
        level,
        hole.interval,
        sighting.beyond,
      )
    }

    prove is_move(beyond, seen[0].at, seen[1].at, way, settings.advance)
    prove is_move(beyond, seen[1].at, seen[2].at, way, settings.advance)
    prove is_move(beyond, seen[2].at, seen[3].at, way, settings.advance)
    prove has_three_advances(beyond, way, settings.advance)
  }
}

spec fn is_true_of(sighting: Sighting, hole: Borehole, level: Size) -> Bool {
  sighting.at < hole.surveys.size
    and sighting.steps.size == hole.depths.size
    and standout.stands_out(sighting.steps, level, hole.interval, sighting.beyond)
    and every other, depth in hole.depths {
      sighting.steps[other]
        == profile.step_at(hole.surveys[0], hole.surveys[sighting.at], depth, hole.interval)
    }
}
