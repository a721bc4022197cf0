// Which slips are listed as of each survey. That depends on those listed as of the one before.
import ./borehole { Borehole, Interval }
import ./layer { Layer, is_all_read }
import ./narrow
import ./probe
import ./profile { Profile, is_read, step_at }
import ./standout { Comparison, Standout }
import ./units { Depth, Shift, Sine }
import ./zones { Zone }
import ./survey { Survey }

// `seen` is the survey that shows it.
pub data Slip { layer: Layer, seen: Size }

// All that slips are found from.
pub data Basis {
  hole: Frozen<Borehole>,
  baseline: Size,
  advance: Shift,
  tolerance: Sine,
  zones: List<Zone>,
}

pub spec fn is_outside_zones(basis: Basis, levels: Layer) -> Bool {
  levels.high < basis.hole.depths.size
    and every level in levels.low..=levels.high { not zones.is_in_zone(basis.zones, level) }
}

// No survey after `seen`, up to `at`, has read all of the layer.
pub spec fn stays_unread(hole: Borehole, levels: Layer, seen: Int, at: Int) -> Bool {
  every later, found in hole.surveys {
    if seen < later <= at { not is_all_read(hole, levels, found) }
  }
}

// The layers of one survey's own slips. `carried` has the earlier slips that it didn't end.
pub fn Basis.shown(self, at: Size, carried: [Slip]) -> List<Layer> {
  require at < @hole.surveys.size

  // Each was all read, and lies outside the zones.
  claim every levels in result {
    is_outside_zones(self, levels) and is_all_read(@hole.value, levels, @hole.surveys[at])
  }

  // They cover every carried slip that was all read.
  claim every slip in carried {
    if is_outside_zones(self, slip.layer)
        and is_all_read(@hole.value, slip.layer, @hole.surveys[at]) {
      every level in slip.layer.low..=slip.layer.high {
        any levels in result { levels.has(level) }
      }
    }
  }

  hole = @hole.value
  found = hole.surveys[at]
  moved = Profile(hole, hole.surveys[@baseline], found)
  expected = probe.checksums_in(hole, hole.surveys[@baseline])
  is_sound = probe.sound_levels(hole, found, expected, @tolerance)
  upheld = carried.map(slip => slip.layer).filter(levels => levels.is_read_in(hole, found))
  layers_in(moved.steps, is_sound, hole.interval, @advance, @zones, upheld)
}

// Layers outside the known zones that stand out in one survey by as much as three advances. A
// sudden slip may matter long before there are enough surveys to say that it keeps shifting.
// The `upheld` layers are marked whole, whether or not they stand out.
fn layers_in(
  steps: [Shift?],
  is_sound: [Bool],
  interval: Interval,
  advance: Shift,
  known: [Zone],
  upheld: [Layer],
) -> List<Layer> {
  spec seen = Standout(steps, is_sound, interval, advance)
  claim every slip in result { slip.high < steps.size }
  claim every slip in result {
    every level in slip.low..=slip.high {
      steps[level] is not none or any other in upheld { other.has(level) }
    }
  }

  claim every level in 0..steps.size {
    (any slip in result { slip.has(level) })
      == (not zones.is_in_zone(known, level)
        and ((any comparison: Comparison { is_slip(seen.by(comparison, level), advance) })
          or any slip in upheld { slip.has(level) }))
  }

  standout = Standout(steps, is_sound, interval, advance)
  is_marked = List.filled_by(steps.size, level => {
    (Comparison.all.any(comparison => is_slip(standout.by(comparison, level), advance))
        or upheld.any(slip => slip.has(level)))
      and not known.any(zone => zone.layer.has(level))
  })

  var cuts = layer.cuts_between(is_marked, steps, is_sound)
  cuts.retain(level => not upheld.any(slip => slip.low < level <= slip.high))
  layer.runs(is_marked, cuts)
}

fn is_slip(shift: Shift?, advance: Shift) -> Bool {
  shift is some(known) and known.abs() >= 3 * advance
}

// The earlier slips whose layers this survey didn't read in full, and then its own.
pub fn Basis.listed(self, at: Size, carried: [Slip]) -> List<Slip> {
  require at < @hole.surveys.size
  claim every slip: Slip {
    result.has(slip)
      == ((slip.seen == at and @shown(at, carried).has(slip.layer))
        or (carried.has(slip) and not is_all_read(@hole.value, slip.layer, @hole.surveys[at])))
  }

  carried.filter(slip => not slip.layer.is_read_in(@hole.value, @hole.surveys[at]))
    + @shown(at, carried).map(levels => Slip { layer: levels, seen: at })
}

// For each survey, the slips that were listed before it and that it doesn't end.
pub fn Basis.carried(self) -> List<List<Slip>> {
  require @baseline < @hole.surveys.size
  claim result.size == @hole.surveys.size
  claim every at, slips in result {
    every slip in slips {
      slip.seen < at
        and @shown(slip.seen, result[slip.seen]).has(slip.layer)
        and stays_unread(@hole.value, slip.layer, slip.seen, at - 1)
        and @outlasts(slip.layer, at)
    }
  }

  claim every at, slips in result {
    every seen in 0..at {
      every levels in @shown(seen, result[seen]) {
        if stays_unread(@hole.value, levels, seen, at - 1) and @outlasts(levels, at) {
          slips.has(Slip { layer: levels, seen })
        }
      }
    }
  }

  var by_survey: List<List<Slip>> = [[]]
  for at in 1..@hole.surveys.size { by_survey.push(@carried_into(at, by_survey[at - 1])) }
  by_survey
}

fn Basis.carried_into(self, at: Size, before: [Slip]) -> List<Slip> {
  require 0 < at < @hole.surveys.size, @baseline < @hole.surveys.size
  claim every slip in result {
    @outlasts(slip.layer, at)
      and ((before.has(slip) and not is_all_read(@hole.value, slip.layer, @hole.surveys[at - 1]))
        or (slip.seen == at - 1 and @shown(at - 1, before).has(slip.layer)))
  }

  claim every slip in before {
    if not is_all_read(@hole.value, slip.layer, @hole.surveys[at - 1])
        and @outlasts(slip.layer, at) {
      result.has(slip)
    }
  }

  claim every levels in @shown(at - 1, before) {
    if @outlasts(levels, at) { result.has(Slip { layer: levels, seen: at - 1 }) }
  }

  // Finding slips is slow, and most surveys end any that there could be.
  if before.is_empty() and @ends_all_shown(at) { return [] }
  @listed(at - 1, before).filter(slip => not @ends(slip.layer, at))
}

// A slip outlasts a survey that doesn't read all of it. It also outlasts one that misses a depth
// with under 5 m of ground between them, and finds any of its intervals still out.
pub spec fn Basis.outlasts(self, levels: Layer, at: Int) -> Bool {
  found = @hole.surveys.get(at) else return false
  is_spot_check = any level, depth in @hole.depths {
    (max(levels.low - level, level - levels.high) - 1) * @hole.interval < 5000
      and not is_read(found, depth)
  }

  not is_all_read(@hole.value, levels, found)
    or (is_spot_check and any level, depth in @hole.depths {
      levels.low <= level <= levels.high and @is_three_advances_out(depth, found)
    })
}

spec fn Basis.is_three_advances_out(self, depth: Depth, found: Survey) -> Bool {
  baseline = @hole.surveys.get(@baseline) else return false
  is_read(baseline, depth)
    and is_read(found, depth)
    and (tilt(found, depth) - tilt(baseline, depth)).abs() * @hole.interval * units.millimetre
      >= 3 * @advance * 2 * units.full_sine
}

spec fn tilt(found: Survey, depth: Depth) -> Int {
  pair = found.pairs.get(depth) else return 0
  (pair.a0.sine else 0) - (pair.a180.sine else 0)
}

fn Basis.ends(self, levels: Layer, at: Size) -> Bool {
  require at < @hole.surveys.size, @baseline < @hole.surveys.size, levels.high < @hole.depths.size
  claim result == not @outlasts(levels, at)

  hole = @hole.value
  found = hole.surveys[at]
  if not levels.is_read_in(hole, found) { return false }
  narrow.surroundings(levels, hole.depths.size, hole.interval).is_read_in(hole, found)
    or not hole.depths[levels.low..levels.high + 1].any(depth => @is_out(depth, found))
}

// It does if it's whole, or if it read all that the last survey did and finds no slip still out.
fn Basis.ends_all_shown(self, at: Size) -> Bool {
  require 0 < at < @hole.surveys.size
  claim every levels: Layer {
    if result
        and is_outside_zones(self, levels)
        and is_all_read(@hole.value, levels, @hole.surveys[at - 1]) {
      not @outlasts(levels, at)
    }
  }

  hole = @hole.value
  found = hole.surveys[at]
  hole.depths.all(depth => found.has_read(depth)) or every level, depth in hole.depths {
    (found.has_read(depth) or not hole.surveys[at - 1].has_read(depth))
      and (not @is_out(depth, found) or @zones.any(zone => zone.layer.has(level)))
  }
}

fn Basis.is_out(self, depth: Depth, found: Survey) -> Bool {
  claim result == @is_three_advances_out(depth, found)

  is_slip(step_at(@hole.surveys[@baseline], found, depth, @hole.interval), @advance)
}
