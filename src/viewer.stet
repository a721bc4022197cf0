// Where the user is in one borehole. This module knows nothing about the screen.
import ./analysis { Analysis }
import ./borehole { Borehole }
import ./dam { Standing }
import ./layer { Layer }
import ./profile { Profile }
import ./survey { Survey }
import ./units { Depth }

// An open bracket stretches from a level to the cursor.
pub type Bracket = open(Size) | closed(Layer)

// `at` is the position of the survey under the cursor. `depth` is a level's, unless the cursor is
// on a reading that's out of step or below the bottom. `standing` is kept, as it's too slow to work
// out for every borehole at every key.
pub type Viewer {
  pub readonly study: Frozen<Analysis>,
  pub readonly standing: Standing,
  pub readonly at: Size,
  pub readonly depth: Depth,
  pub readonly overlays: List<Size> = [],
  pub readonly bracket: Bracket? = none,
}
  claim @at < @study.hole.surveys.size
  claim @standing == Standing(@study.value)

// It starts at the latest survey, on the shallowest zone if there is one.
pub fn Viewer.new(take study: Analysis) -> Viewer {
  at = study.hole.latest()
  level = study.zones_above_bottom().last()?.high else (study.hole.depths.size - 1)
  depth = study.hole.depths[level]
  Viewer { standing: Standing(study), study: Frozen.of(study), at, depth }
}

pub fn Viewer.hole(self) -> read Borehole { @study.hole.value }

pub fn Viewer.survey(self) -> read Survey {
  claim identical(result, @study.hole.surveys[@at])

  @study.hole.surveys[@at]
}

pub fn Viewer.profile(self) -> read Profile { @study.profiles[@at] }

pub fn Viewer.level(self) -> Size { @hole().nearest_level(@depth) }

// From the top down: every level, and every other depth that this survey recorded.
pub fn Viewer.rows(self) -> List<Depth> {
  // No recorded row is left out of the table.
  claim every depth, _ in @survey().pairs { result.has(depth) }

  var depths = Set.of(@hole().depths)
  depths.extend(@survey().pairs.keys())
  depths.keys().sorted()
}

pub fn Viewer.move_down(edit self, count: Int) {
  rows = @rows()
  row = rows.partition_point(depth => depth < @depth)
  @depth = rows[(row + count).clamp(0, rows.size - 1)]
}

pub fn Viewer.keep_above_bottom(edit self) {
  if not @hole().is_below_bottom(@depth) { return }
  @depth = @rows().last_where(depth => not @hole().is_below_bottom(depth))
    else panic("the deepest level is above the bottom")
}

pub fn Viewer.move_later(edit self, count: Int) { @go_to((@at + count).clamp(0, @hole().latest())) }

pub fn Viewer.go_to(edit self, at: Size) {
  require at < @hole().surveys.size

  @at = at
  if not @survey().pairs.has(@depth) { @depth = @hole().depths[@level()] }
}

pub fn Viewer.use_as_baseline(edit self) {
  claim @study.baseline == @at and @study.zones == old @study.zones

  @study = Frozen.of(@study.with_baseline(@at))
  @standing = Standing(@study.value)
}

pub fn Viewer.toggle_overlay(edit self) {
  if @overlays.find(@at) is some(order) { _ = @overlays.remove(order) } else { @overlays.push(@at) }
}

// Overlays the last survey of each year, in place of any others.
pub fn Viewer.overlay_years(edit self) {
  var latest = Map<Int, Size>()
  for at, found in @hole().surveys { latest[found.date.year] = at }
  @overlays = latest.values()
}

pub fn Viewer.clear_marks(edit self) {
  @overlays.clear()
  @bracket = none
}

// The bracketed layer, or else the interval under the cursor.
pub fn Viewer.chosen_layer(self) -> Layer {
  match @bracket {
    none => Layer.between(@level(), @level())
    some(:open(start)) => Layer.between(start, @level())
    some(:closed(levels)) => levels
  }
}

pub fn Viewer.open_bracket(edit self) { @bracket = :open(@level()) }

pub fn Viewer.close_bracket(edit self) { @bracket = :closed(@chosen_layer()) }

// Brackets the zone under the cursor, or if that's done, the next one down, and then the top one
// again.
pub fn Viewer.bracket_next_zone(edit self) {
  level = @level()
  zones = @study.zones_above_bottom()
  below = zones.last_where(zone => zone.low <= level and @bracket != :closed(zone))
  next = below else zones.last() else return
  @bracket = :closed(next)
  @depth = @hole().depths[next.high]
}

// After the last suspect survey, it goes back to the first.
pub fn Viewer.go_to_next_suspect(edit self) {
  count = @hole().surveys.size
  for ahead in 1..count {
    at = (@at + ahead) % count
    if @study.is_suspect(at) { return @go_to(at) }
  }
}
