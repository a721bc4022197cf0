// Finds slips, which are layers outside the zones that stand out in one survey by as much as three
// advances. One may matter long before there are enough surveys to say that it keeps shifting.
//
// A survey *shows* its own slips. Each is then *kept* through the surveys that don't read its whole
// layer. The first that does *ends* it, unless that's a spot check which finds it still out. Then
// the slip *stands*, and the spot check shows it as its own. The slips that are *listed* as of a
// survey are those that it shows, and those that are kept.
part proofs/slip

import ./layer { Layer, is_all_read }
import ./narrow
import ./probe
import ./profile { Profile, is_read, step_at }
import ./settings { Settings }
import ./standout { Comparison, Standout }
import ./survey { Survey }
import ./units { Depth, Shift }
import ./whole_hole { WholeHole, WholeLayer }
import ./zones { Zone }

// `seen` is the survey that shows it.
pub data Slip { layer: WholeLayer, seen: Size }

// All that slips are found from.
data Search { whole: WholeHole, baseline: Size, settings: Settings, zones: List<Zone> }

// The earlier slips that one survey doesn't end.
data Earlier { kept: List<Slip> = [], standing: List<Slip> = [] }

// A borehole's slips against one baseline. `earlier` has an item for each survey. What a survey
// shows is slow to find, so that's left until it's asked for.
pub type Slips { search: Search, earlier: List<Earlier> }
  claim @search.baseline < @search.whole.ground.surveys.size
  claim @earlier == @search.earlier_by_survey()

pub fn Slips.new(whole: WholeHole, baseline: Size, settings: Settings, known: [Zone]) -> Slips {
  require baseline < whole.ground.surveys.size
  claim identical(result.search, Search { whole, baseline, settings, zones: known })

  search = Search { whole, baseline, settings, zones: known }
  Slips { earlier: search.earlier_by_survey(), search }
}

pub fn Slips.shown_by(self, at: Size) -> List<Slip> { @search.shown(at, @earlier[at].standing) }

// This survey's slips, and then the kept ones. Each kind is from the top down, and then the older
// first.
pub fn Slips.listed(self, at: Size) -> List<Slip> {
  require at < @search.whole.ground.surveys.size

  // A slip stays listed until a survey reads its whole layer again, however doubtful either is.
  claim every seen in 0..=at {
    every slip in @shown_by(seen) {
      slip.seen == seen and result.has(slip) == @search.stays_unread(slip, at)
    }
  }

  // If the survey that does is a spot check which confirms it, its own slips cover that layer.
  claim every seen in 0..at {
    every slip in @shown_by(seen) {
      if @search.stays_unread(slip, at - 1)
          and @search.is_read_by(slip, at)
          and @search.outlasts(slip, at) {
        covers(@shown_by(at), slip)
      }
    }
  }

  // Nothing else is listed.
  claim every slip in result { slip.seen <= at and @shown_by(slip.seen).has(slip) }

  (@earlier[at].kept + @shown_by(at)).sorted_by(
    slip => (slip.seen != at, -slip.layer.levels.high, slip.seen)
  )
}

fn Search.shown(self, at: Size, standing: [Slip]) -> List<Slip> {
  require at < @whole.ground.surveys.size
  proved require every slip in standing { @is_read_by(slip, at) }
  claim every slip in result {
    slip.seen == at and @is_outside_zones(slip) and @is_read_by(slip, at)
  }

  claim every slip in standing {
    if @is_outside_zones(slip) { covers(result, slip) }
  }

  hole = @whole.ground.value
  baseline = hole.surveys[@baseline]
  found = hole.surveys[at]
  steps = Profile(hole, baseline, found).steps
  is_sound =
    probe.sound_levels(hole, found, probe.checksums_in(hole, baseline), @settings.tolerance)
  @marked_layers(steps, is_sound, standing.map(slip => slip.layer.levels))
    .map(levels => Slip { layer: WholeLayer { levels }, seen: at })
}

// The layers outside the zones that stand out by three advances. A slip that stands is marked
// whole, whether or not it stands out.
fn Search.marked_layers(self, steps: [Shift?], is_sound: [Bool], standing: [Layer]) -> List<Layer> {
  spec seen = Standout(steps, is_sound, @whole.ground.interval, @settings.advance)
  claim every slip in result { slip.high < steps.size }
  claim every slip in result {
    every level in slip.low..=slip.high {
      steps[level] is not none or any other in standing { other.has(level) }
    }
  }

  claim every level in 0..steps.size {
    (any slip in result { slip.has(level) })
      == (not zones.is_in_zone(@zones, level)
        and ((any comparison: Comparison { is_slip(seen.by(comparison, level), @settings.advance) })
          or any slip in standing { slip.has(level) }))
  }

  standout = Standout(steps, is_sound, @whole.ground.interval, @settings.advance)
  is_marked = List.filled_by(steps.size, level => {
    (Comparison.all.any(comparison => is_slip(standout.by(comparison, level), @settings.advance))
        or standing.any(slip => slip.has(level)))
      and not @zones.any(zone => zone.layer.levels.has(level))
  })

  var cuts = layer.cuts_between(is_marked, steps, is_sound)
  cuts.retain(level => not standing.any(slip => slip.low < level <= slip.high))
  layer.runs(is_marked, cuts)
}

fn is_slip(shift: Shift?, advance: Shift) -> Bool {
  shift is some(known) and known.abs() >= 3 * advance
}

fn Search.earlier_by_survey(self) -> List<Earlier> {
  require @baseline < @whole.ground.surveys.size
  claim result.size == @whole.ground.surveys.size
  claim every at, earlier in result {
    every slip in earlier.standing { @is_read_by(slip, at) and @outlasts(slip, at) }
  }

  // Each that's kept or stands was shown before, and hasn't been read since.
  claim every at, earlier in result {
    every slip in earlier.kept {
      slip.seen < at
        and @shown(slip.seen, result[slip.seen].standing).has(slip)
        and @stays_unread(slip, at)
    }
  }

  claim every at, earlier in result {
    every slip in earlier.standing {
      slip.seen < at
        and @shown(slip.seen, result[slip.seen].standing).has(slip)
        and @stays_unread(slip, at - 1)
    }
  }

  // None that outlasts the survey is left out.
  claim every at, earlier in result {
    every seen in 0..at {
      every slip in @shown(seen, result[seen].standing) {
        if @stays_unread(slip, at - 1) and @outlasts(slip, at) {
          if @is_read_by(slip, at) { earlier.standing.has(slip) } else { earlier.kept.has(slip) }
        }
      }
    }
  }

  var by_survey: List<Earlier> = [Earlier {}]
  for at in 1..@whole.ground.surveys.size { by_survey.push(@earlier_at(at, by_survey[at - 1])) }
  by_survey
}

// What one survey makes of the slips that were listed as of the one before.
fn Search.earlier_at(self, at: Size, before: Earlier) -> Earlier {
  require 0 < at < @whole.ground.surveys.size, @baseline < @whole.ground.surveys.size
  proved require every slip in before.standing { @is_read_by(slip, at - 1) }
  claim every slip: Slip {
    was_listed = before.kept.has(slip) or @shown(at - 1, before.standing).has(slip)
    result.kept.has(slip) == (was_listed and not @is_read_by(slip, at))
      and result.standing.has(slip)
        == (was_listed and @is_read_by(slip, at) and @outlasts(slip, at))
  }

  // Finding slips is slow, and most surveys end any that there could be.
  if before.kept.is_empty() and @ends_all_shown_before(at) { return Earlier {} }

  listed = before.kept + @shown(at - 1, before.standing)
  Earlier {
    kept: listed.filter(
      slip => not slip.layer.levels.is_read_in(@whole.ground.value, @whole.ground.surveys[at])
    ),
    standing: listed.filter(slip => @stands(slip, at)),
  }
}

// This survey read the slip's whole layer, but missed a depth within 5 m, and finds it still out.
fn Search.stands(self, slip: Slip, at: Size) -> Bool {
  require at < @whole.ground.surveys.size,
    @baseline < @whole.ground.surveys.size,
    slip.layer.levels.high < @whole.ground.depths.size
  claim result == (@is_read_by(slip, at) and @outlasts(slip, at))

  hole = @whole.ground.value
  levels = slip.layer.levels
  found = hole.surveys[at]
  levels.is_read_in(hole, found)
    and not narrow.surroundings(levels, hole.depths.size, hole.interval).is_read_in(hole, found)
    and hole.depths[levels.low..levels.high + 1].any(depth => @is_out(depth, found))
}

// A quick test that this survey ends whatever slips the one before it shows. That's so if it read
// every depth. It's also so if it read all that the other did, and finds nothing outside the zones
// three advances out.
fn Search.ends_all_shown_before(self, at: Size) -> Bool {
  require 0 < at < @whole.ground.surveys.size
  claim every slip: Slip {
    if result and @is_outside_zones(slip) and @is_read_by(slip, at - 1) { not @outlasts(slip, at) }
  }

  hole = @whole.ground.value
  found = hole.surveys[at]
  hole.depths.all(depth => found.has_read(depth)) or every level, depth in hole.depths {
    (found.has_read(depth) or not hole.surveys[at - 1].has_read(depth))
      and (not @is_out(depth, found) or @zones.any(zone => zone.layer.levels.has(level)))
  }
}

// The interval is three advances or more from the baseline.
fn Search.is_out(self, depth: Depth, found: Survey) -> Bool {
  claim result == @is_three_advances_out(depth, found)

  is_slip(
    step_at(@whole.ground.surveys[@baseline], found, depth, @whole.ground.interval),
    @settings.advance,
  )
}
