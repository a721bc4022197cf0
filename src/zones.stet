// Finds narrow zones that keep shifting, from a borehole's whole record. The chosen baseline plays
// no part in them.
part proofs/zones

import ./advances { has_three_advances, is_move, keeps_shifting }
import ./borehole { Borehole, Interval }
import ./histories { History, Origin }
import ./layer
import ./lean
import ./narrow { Contrast, is_even }
import ./probe
import ./profile
import ./settings { Settings }
import ./standout { Comparison, Standout }
import ./units { Shift, Sine }
import ./whole_hole { WholeHole, WholeLayer }

// `since` is the survey that completed the third advance.
pub data Zone { layer: WholeLayer, since: Size }

pub spec fn is_in_zone(found: [Zone], level: Int) -> Bool {
  any zone in found { zone.layer.levels.low <= level <= zone.layer.levels.high }
}

// Returns the zones, deepest first. An interval is in one once it has advanced three times the
// same way, by any one comparison.
pub fn find(whole: WholeHole, settings: Settings) -> List<Zone> {
  spec ground = whole.ground.value
  spec seen = standouts(
    History(ground),
    soundness(ground, settings.tolerance),
    ground.interval,
    settings.advance,
  )

  // Every interval that keeps shifting is in a zone, and no other is.
  claim every zone in result { zone.layer.levels.high < ground.depths.size }
  claim every level in 0..ground.depths.size {
    is_in_zone(result, level) == any comparison: Comparison {
      keeps_shifting(history(seen, comparison, level), settings.advance)
    }
  }

  hole = whole.ground.value
  record = History(hole)
  is_sound = soundness(hole, settings.tolerance)
  surveys = standouts(record, is_sound, hole.interval, settings.advance)
  confirmed =
    List.filled_by(hole.depths.size, level => confirmation(surveys, level, settings.advance))
  gathered(confirmed, record, is_sound)
}

// For each survey, how far its levels stand out.
fn standouts(
  record: History,
  is_sound: [List<Bool>],
  interval: Interval,
  advance: Shift,
) -> List<Standout> {
  claim result.size == record.slants.size
  claim every at, found in result {
    found == Standout(
      record.shifts(:first)[at],
      is_sound[at],
      interval,
      advance,
      record.shifts(:median)[at],
    )
  }

  (from_first, from_median) = (record.shifts(:first), record.shifts(:median))
  List.filled_by(
    from_first.size,
    at => Standout(from_first[at], is_sound[at], interval, advance, from_median[at]),
  )
}

// For each survey, how far one level stands out by one comparison.
fn history(surveys: [Standout], comparison: Comparison, level: Size) -> List<Shift?> {
  require every found in surveys { level < found.beyond.size }
  claim never panics
  claim result.size == surveys.size
  claim every at, found in surveys { result[at] == found.by(comparison, level) }

  surveys.map(found => found.by(comparison, level))
}

// The first survey to complete a level's third advance, by any comparison and by the sound pairs'.
data Confirmation { since: Size, soundly: Size? }

fn confirmation(surveys: [Standout], level: Size, advance: Shift) -> Confirmation? {
  claim (result is not none)
    == any comparison: Comparison { keeps_shifting(history(surveys, comparison, level), advance) }

  thirds = Comparison.all.map(
    comparison => advances.confirmation(history(surveys, comparison, level), advance)
  )
  Confirmation {
    since: try thirds.filter_map(at => at).min(),
    soundly: thirds[Int(Comparison.sound_still_ground)],
  }
}

// Joins the confirmed levels into zones. A layer that sound pairs confirm is kept apart from levels
// that unsound pairs confirmed the other way. Each is taken as it was when it was confirmed.
fn gathered(confirmed: [Confirmation?], record: History, is_sound: [List<Bool>]) -> List<Zone> {
  claim every zone in result { zone.layer.levels.high < confirmed.size }
  claim every level, found in confirmed { is_in_zone(result, level) == (found is not none) }

  shifts = record.shifts(:first)
  steps = List.filled_by(confirmed.size, level => {
    Confirmation { since, soundly } = try confirmed[level]

    // Its pair was sound but it's in no narrow layer, so it's on neither side.
    if soundly is none and is_sound[since][level] { return none }
    at = soundly else since
    shifts[at][level].map(shift => shift - record.leans[at])
  })

  is_marked = confirmed.map(found => found is not none)
  is_soundly_confirmed = confirmed.map(found => found?.soundly is not none)
  layer.runs(is_marked, layer.cuts_between(is_marked, steps, is_soundly_confirmed))
    .map(levels => Zone {
      layer: WholeLayer { levels },
      since: confirmed[levels.low..levels.high + 1].filter_map(found => found?.since).min()
        else panic("every level in a run has a date"),
    })
}

// For each survey, which levels' checksums haven't strayed from their first.
fn soundness(hole: Borehole, tolerance: Sine) -> List<List<Bool>> {
  expected = probe.first_checksums(hole)
  hole.surveys.map(found => probe.sound_levels(hole, found, expected, tolerance))
}
