// The terms of the claims about slips. They say again what the code does, from the rules alone, and
// have to stay apart from it.
part of slip

spec fn Search.is_outside_zones(self, slip: Slip) -> Bool {
  slip.layer.levels.high < @whole.ground.depths.size
    and every level in slip.layer.levels.low..=slip.layer.levels.high {
      not zones.is_in_zone(@zones, level)
    }
}

spec fn covers(slips: [Slip], slip: Slip) -> Bool {
  every level in slip.layer.levels.low..=slip.layer.levels.high {
    any other in slips { other.layer.levels.has(level) }
  }
}

// This survey has read the slip's whole layer.
spec fn Search.is_read_by(self, slip: Slip, at: Int) -> Bool {
  @whole.ground.surveys.get(at) is some(found)
    and is_all_read(@whole.ground.value, slip.layer.levels, found)
}

// No survey after the one that shows it, up to `at`, has.
spec fn Search.stays_unread(self, slip: Slip, at: Int) -> Bool {
  every later in slip.seen + 1..at + 1 { not @is_read_by(slip, later) }
}

// A slip outlasts a survey that doesn't read all of it. It also outlasts one that misses a depth
// with under 5 m of ground between them, and finds any of its intervals still out.
spec fn Search.outlasts(self, slip: Slip, at: Int) -> Bool {
  levels = slip.layer.levels
  found = @whole.ground.surveys.get(at) else return false
  is_spot_check = any level, depth in @whole.ground.depths {
    (max(levels.low - level, level - levels.high) - 1) * @whole.ground.interval < 5000
      and not is_read(found, depth)
  }

  not is_all_read(@whole.ground.value, levels, found)
    or (is_spot_check and any level, depth in @whole.ground.depths {
      levels.low <= level <= levels.high and @is_three_advances_out(depth, found)
    })
}

spec fn Search.is_three_advances_out(self, depth: Depth, found: Survey) -> Bool {
  baseline = @whole.ground.surveys.get(@baseline) else return false
  is_read(baseline, depth)
    and is_read(found, depth)
    and (tilt(found, depth) - tilt(baseline, depth)).abs() * @whole.ground.interval
        * units.millimetre
      >= 3 * @settings.advance * 2 * units.full_sine
}

spec fn tilt(found: Survey, depth: Depth) -> Int {
  pair = found.pairs.get(depth) else return 0
  (pair.a0.sine else 0) - (pair.a180.sine else 0)
}
