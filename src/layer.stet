// The movement across a layer of ground, and its rate.
import time { Date }
import ./borehole { Borehole, Interval }
import ./profile { Sum, step_at }
import ./survey { Survey }
import ./units { Depth, Shift }

const days_in_year = 365.25

// Last year's visit may have been a few weeks later in its season than this year's.
pub const about_a_year = 335

// The levels from `low` up to `high`, including both.
pub data Layer { low: Size, high: Size } where low <= high

pub fn Layer.between(one: Size, other: Size) -> Layer {
  Layer { low: min(one, other), high: max(one, other) }
}

pub fn Layer.has(self, level: Int) -> Bool { @low <= level <= @high }

pub fn Layer.overlaps(self, other: Layer) -> Bool { @low <= other.high and other.low <= @high }

// Joins neighbouring levels that are marked into layers, deepest first. Each of `cuts` is a
// level that isn't joined to the one below.
pub fn runs(is_marked: [Bool], cuts: Set<Size> = Set()) -> List<Layer> {
  claim every run in result { run.high < is_marked.size }
  claim every level in 0..is_marked.size {
    is_marked[level] == any run in result { run.has(level) }
  }

  var found = List<Layer>()
  for level, is_in_run in is_marked {
    if not is_in_run { continue }
    if found.last() is some(below) and below.high == level - 1 and not cuts.has(level) {
      found[found.size - 1] = Layer { low: below.low, high: level }
    } else {
      found.push(Layer { low: level, high: level })
    }
  }

  found
}

// Where to cut the runs of marked levels. Sound and unsound parts that have moved opposite ways are
// kept apart, or an error would cancel real movement in their figure.
pub fn cuts_between(is_marked: [Bool], steps: [Shift?], is_sound: [Bool]) -> Set<Size> {
  var cuts = Set<Size>()
  for run in runs(is_marked) {
    levels = List.filled_by(run.high - run.low + 1, above => Size(run.low + above))
    var way = 0
    for part in levels.chunks_by(level => is_sound[level]) {
      moved = part.filter_map(level => steps[level]).sum().sign()
      if moved * way < 0 { cuts.add(part[0]) }
      if moved != 0 { way = moved }
    }
  }

  cuts
}

// The depths from `top` to `bottom`, leaving out `bottom`. Returns none if the hole has none there.
pub fn within(hole: Borehole, top: Int, bottom: Int) -> Layer? {
  claim if every level, depth in hole.depths { depth == hole.depths[0] - level * hole.interval } {
    every level, depth in hole.depths {
      (result is some(found) and found.has(level)) == (top <= depth < bottom)
    }
  }

  low = try hole.depths.find_where(depth => top <= depth < bottom)
  Layer.between(low, try hole.depths.find_last_where(depth => top <= depth < bottom))
}

// The ground that its readings cover, which ends an interval below the deepest.
pub fn Layer.span(self, hole: Borehole) -> Text {
  "{units.metres(hole.depths[@high])}–{units.metres(hole.depths[@low] + hole.interval)} m"
}

// The survey has both readings at every one of the layer's depths.
pub spec fn is_all_read(hole: Borehole, levels: Layer, found: Survey) -> Bool {
  every level, depth in hole.depths {
    if levels.low <= level <= levels.high { profile.is_read(found, depth) }
  }
}

pub fn Layer.is_read_in(self, hole: Borehole, found: Survey) -> Bool {
  claim result == is_all_read(hole, self, found)

  hole.depths[@low..@high + 1].all(depth => found.has_read(depth))
}

// How far the layer's top has moved past its bottom. Returns none if no depth in it was read in
// both surveys.
pub fn Layer.movement(self, hole: Borehole, from: Survey, to: Survey) -> Sum? {
  require @high < hole.depths.size

  // Just the depths in the bracket count, and a gap among them makes the answer uncertain.
  claim (result is none)
    == hole.depths[@low..@high + 1].all(depth => step_at(from, to, depth, hole.interval) is none)
  claim if result is some(moved) {
    moved.shift
      == hole.depths[@low..@high + 1].sum(depth => step_at(from, to, depth, hole.interval) else 0)
  }

  claim if result is some(moved) {
    moved.is_certain == every level in @low..=@high {
      profile.is_read(from, hole.depths[level]) and profile.is_read(to, hole.depths[level])
    }
  }

  steps = hole.depths[@low..@high + 1].map(depth => step_at(from, to, depth, hole.interval))
  if steps.all(step => step is none) { return none }
  Sum { shift: steps.sum(step => step else 0), is_certain: steps.all(step => step is not none) }
}

pub data Rate { moved: Sum, since: Date, days: Int } where days > 0

// Returns none unless `to` is on a later day, and some of the layer was read both times.
pub fn Layer.rate(self, hole: Borehole, from: Survey, to: Survey) -> Rate? {
  spec passed = time.days_between(from.date, to.date)
  claim (result is not none) == (passed > 0 and @movement(hole, from, to) is not none)
  claim if result is some(found) {
    found.moved == @movement(hole, from, to) and found.days == passed and found.since == from.date
  }

  days = time.days_between(from.date, to.date)
  if days <= 0 { return none }
  Rate { moved: try @movement(hole, from, to), since: from.date, days }
}

pub spec fn is_older_by(found: Survey, than: Survey, days: Int) -> Bool {
  time.days_between(found.date, than.date) >= days
}

// The rate since the latest survey that's at least this many days before `to`, or since the first
// if none is that old.
pub fn Layer.recent_rate(self, hole: Borehole, to: Survey, days: Int) -> Rate? {
  claim every start, from in hole.surveys {
    if (start == 0 or is_older_by(from, to, days)) and every later in start + 1..hole.surveys.size {
      not is_older_by(hole.surveys[later], to, days)
    } {
      result == @rate(hole, from, to)
    }
  }

  @rate(hole, hole.surveys[rate_start(hole, to, days)], to)
}

pub fn rate_start(hole: Borehole, to: Survey, days: Int) -> Size {
  hole.surveys.find_last_where(found => time.days_between(found.date, to.date) >= days) else 0
}

pub fn Rate.text(self) -> Text {
  claim @moved.is_certain or result.ends_with("? mm/yr")

  yearly = units.in_mm(@moved.shift) * days_in_year / F64(@days)
  "{profile.marked(yearly, @moved.is_certain)} mm/yr"
}

// How much the layer has moved lately, as of one survey. Its intervals count without their signs,
// so that a bulge doesn't cancel.
pub fn Layer.recent_movement(self, hole: Borehole, at: Size) -> Shift {
  hole.depths[@low..@high + 1].sum(
    depth => recent_step(hole.surveys[..at + 1], depth, hole.interval).abs()
  )
}

// One interval's movement in the year up to its last reading. Surveys that missed it are passed
// over, so that ground which has blocked the probe doesn't count as still.
fn recent_step(surveys: [Survey], depth: Depth, interval: Interval) -> Shift {
  to = surveys.last_where(found => found.has_read(depth)) else return 0
  from = surveys.last_where(found => {
    time.days_between(found.date, to.date) >= about_a_year and found.has_read(depth)
  })
    else surveys.first_where(found => found.has_read(depth))
    else panic("one has read it")
  step_at(from, to, depth, interval) else panic("both have read it")
}
