// Which slips are listed as of each survey. That depends on those listed as of the one before.
import ./borehole { Borehole }
import ./layer { Layer, is_all_read }
import ./narrow
import ./probe
import ./profile { Profile, is_read, step_at }
import ./units { Depth, Shift, Sine }
import ./zones { Zone }

// `seen` is the survey that shows it.
pub data Slip { layer: Layer, seen: Size }

// All that slips are found from.
pub data Basis {
  hole: Frozen<Borehole>,
  baseline: Size,
  advance: Shift,
  tolerance: Sine,
  zones: List<Zone>,
}

// The layers of one survey's own slips. `carried` has the earlier slips that it didn't end.
pub fn Basis.shown(self, at: Size, carried: [Slip]) -> List<Layer> {
  hole = @hole.value
  found = hole.surveys[at]
  moved = Profile(hole, hole.surveys[@baseline], found)
  expected = probe.first_checksums(hole, hole.surveys[@baseline..@baseline + 1])
  is_suspect = probe.suspect_levels(hole, found, expected, @tolerance)
  upheld = carried.map(slip => slip.layer).filter(levels => levels.is_read_in(hole, found))
  zones.unconfirmed(moved.steps, is_suspect, hole.interval, @advance, @zones, upheld)
}

// The earlier slips whose layers this survey didn't read in full, and then its own.
pub fn Basis.listed(self, at: Size, carried: [Slip]) -> List<Slip> {
  require at < @hole.surveys.size
  claim every slip: Slip {
    result.has(slip)
      == ((slip.seen == at and @shown(at, carried).has(slip.layer))
        or (carried.has(slip) and not is_all_read(@hole.value, slip.layer, @hole.surveys[at])))
  }

  carried.filter(slip => not slip.layer.is_read_in(@hole.value, @hole.surveys[at]))
    + @shown(at, carried).map(levels => Slip { layer: levels, seen: at })
}

// For each survey, the slips that were listed before it and that it doesn't end.
pub fn Basis.carried(self) -> List<List<Slip>> {
  claim result.size == @hole.surveys.size and result[0].is_empty()
  claim every at in 1..result.size {
    every slip: Slip {
      result[at].has(slip)
        == (@listed(at - 1, result[at - 1]).has(slip) and @outlasts(slip.layer, at))
    }
  }

  var by_survey: List<List<Slip>> = [[]]
  for at in 1..@hole.surveys.size { by_survey.push(@carried_into(at, by_survey[at - 1])) }
  by_survey
}

fn Basis.carried_into(self, at: Size, before: [Slip]) -> List<Slip> {
  require 0 < at < @hole.surveys.size
  claim every slip: Slip {
    result.has(slip) == (@listed(at - 1, before).has(slip) and @outlasts(slip.layer, at))
  }

  // Finding slips is slow, and most surveys end any that there could be.
  if before.is_empty() and @ends_all_shown(at) { return [] }
  @listed(at - 1, before).filter(slip => @outlasts(slip.layer, at))
}

// It does if it's whole, or if it read all that the last survey did and finds no slip still out.
fn Basis.ends_all_shown(self, at: Size) -> Bool {
  require 0 < at < @hole.surveys.size

  hole = @hole.value
  found = hole.surveys[at]
  hole.depths.all(depth => found.has_read(depth)) or every level, depth in hole.depths {
    (found.has_read(depth) or not hole.surveys[at - 1].has_read(depth))
      and (not @is_out(depth, at) or @zones.any(zone => zone.layer.has(level)))
  }
}

fn Basis.is_out(self, depth: Depth, at: Size) -> Bool {
  step = step_at(@hole.surveys[@baseline], @hole.surveys[at], depth, @hole.interval)
  zones.is_slip(step, @advance)
}

// Whether a listed slip is still listed after this survey, whatever stands out in that.
pub fn Basis.outlasts(self, levels: Layer, at: Size) -> Bool {
  require at < @hole.surveys.size, @baseline < @hole.surveys.size, levels.high < @hole.depths.size

  // It is if it wasn't all read. Otherwise it takes a missed depth with under 5 m of ground between
  // them, and an interval that's still three advances from the baseline.
  spec is_spot_check = any level, depth in @hole.depths {
    (max(levels.low - level, level - levels.high) - 1) * @hole.interval < 5000
      and not is_read(@hole.surveys[at], depth)
  }

  spec is_still_out = any level, depth in @hole.depths {
    levels.has(level)
      and step_at(@hole.surveys[@baseline], @hole.surveys[at], depth, @hole.interval) is some(step)
      and step.abs() >= 3 * @advance
  }

  claim result
    == (not is_all_read(@hole.value, levels, @hole.surveys[at]) or (is_spot_check and is_still_out))

  hole = @hole.value
  found = hole.surveys[at]
  if not levels.is_read_in(hole, found) { return true }
  if narrow.surroundings(levels, hole.depths.size, hole.interval).is_read_in(hole, found) {
    return false
  }

  hole.depths[levels.low..levels.high + 1].any(depth => @is_out(depth, at))
}
