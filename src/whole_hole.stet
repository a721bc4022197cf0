// A borehole down to its deepest reading, even if `--bottom` ends it higher up. Zones and slips are
// found and measured here, so that naming a bottom can't hide or change one.
//
// Levels count up from the bottom. So under a named bottom, the same ground has one level in the
// Borehole and another in its WholeHole. To keep them apart, a layer that leaves the search for
// zones and slips is a WholeLayer, and a plain Layer outside it is the Borehole's.
import ./borehole { Borehole }
import ./layer { Layer }
import ./profile { step_at }
import ./units { Shift }

pub type WholeHole { pub readonly ground: Frozen<Borehole> }
  claim not @ground.is_bottom_named and @ground.cut_off.is_empty()

pub fn WholeHole.new(hole: Frozen<Borehole>) -> WholeHole {
  claim identical(result.ground.value, hole.without_named_bottom())

  // Most boreholes are whole already. Sharing one saves a copy of all its readings.
  if not hole.is_bottom_named and hole.cut_off.is_empty() { return WholeHole { ground: hole } }
  WholeHole { ground: Frozen.of(hole.without_named_bottom()) }
}

// `levels` are those of a WholeHole's `ground`.
pub data WholeLayer { levels: Layer }

// The part that the charts and brackets reach, in the Borehole's own levels. Returns none if it's
// all under the named bottom.
pub fn WholeLayer.above_bottom(self, hole: Borehole) -> Layer? {
  // It has just those of the Borehole's depths that this layer has.
  claim every level in 0..hole.depths.size {
    (result is some(part) and part.has(level)) == @levels.has(hole.cut_off.size + level)
  }

  cut = hole.cut_off.size
  high = try Size.of(@levels.high - cut)
  Layer { low: max(@levels.low - cut, 0), high }
}

pub fn WholeLayer.span(self, whole: WholeHole) -> Text { @levels.span(whole.ground.value) }

pub fn WholeLayer.recent_movement(self, whole: WholeHole, at: Size) -> Shift {
  @levels.recent_movement(whole.ground.value, at)
}

// Intervals that move opposite ways cancel in a layer's figures, which would make it look still.
pub fn WholeLayer.has_bulged(self, whole: WholeHole, from: Size, to: Size, advance: Shift) -> Bool {
  hole = whole.ground.value
  steps = hole.depths[@levels.low..@levels.high + 1].filter_map(
    depth => step_at(hole.surveys[from], hole.surveys[to], depth, hole.interval)
  )
  net = steps.sum().abs()
  steps.any(step => step.abs() >= advance and step.abs() > 2 * net)
}
