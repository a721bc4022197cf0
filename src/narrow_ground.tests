// Draws holes that are still but for one or two narrow layers, and expects just those to be marked.
import random
import ./analysis { Analysis }
import ./borehole { Borehole, Interval }
import ./layer { Layer }
import ./samples

// In each survey it tilts by `speed` units more than in the last.
data Shear { layer: Layer, speed: Int }

// The first survey is whole, and the others miss `unread`. Each pass of a survey may be offset,
// and its first may be out by one of `knocks` at the levels that are `knocked`.
data Ground {
  interval: Interval,
  levels: Size,
  shears: List<Shear> = [],
  unread: List<Layer> = [],
  offsets: [(Int, Int); 4] = [(0, 0); 4],
  knocked: Layer? = none,
  knocks: [Int; 4] = [0; 4],
}

fn Ground.hole(self) -> Borehole {
  samples.spaced_hole(@interval, 4, @levels, (at, level) => {
    if at > 0 and @unread.any(gap => gap.has(level)) { return none }
    tilt =
      7 * level + at * @shears.sum(shear => if shear.layer.has(level) { shear.speed } else { 0 })
    knock = if @knocked is some(levels) and levels.has(level) { @knocks[at] } else { 0 }
    samples.pair(@offsets[at].0 + knock + tilt, @offsets[at].1 - tilt)
  })
}

// The zones of all four surveys, and the slips that the last would show if it were the second.
fn marks(hole: Borehole) -> (List<Layer>, List<Layer>) {
  sudden = Borehole { ..hole, surveys: [hole.surveys[0], hole.surveys[3]] }
  (
    Analysis(hole).zones.map(zone => zone.layer.levels),
    Analysis(sudden).slips.shown_by(1).map(slip => slip.layer.levels),
  )
}

fn expect_just_the_shears(ground: Ground) {
  layers = ground.shears.map(shear => shear.layer)
  expect marks(ground.hole()) == (layers, layers)
  expect Analysis(ground.hole()).slips.shown_by(3).is_empty()
}

// Half of the draws are within two of a limit.
fn up_to(edit rng: random.Rng, most: Int) -> Int {
  match rng.below(4) {
    0 => min(rng.below(3), most)
    1 => max(most - rng.below(3), 0)
    else => rng.below(most + 1)
  }
}

// At least an advance in each survey, either way.
fn any_speed(edit rng: random.Rng, interval: Interval) -> Int {
  12_500.ceil_div(interval) * [1, 1, 4, 9, -1, -4][rng.below(6)]
}

// A 40 m hole with a layer of up to 5 m, and with a second if it's told how many levels part them.
fn any_ground(edit rng: random.Rng, apart: Int?) -> Ground {
  interval = Interval([500, 500, 250, 1000][rng.below(4)])
  (levels, thickest) = (40_000 / interval, 5000 / interval)
  sizes = List.filled_by(if apart is none { 1 } else { 2 }, _ => 1 + up_to(edit rng, thickest - 1))
  var low = up_to(edit rng, levels - sizes.sum() - (apart else 0))
  var ground = Ground { interval, levels }
  for size in sizes {
    speed = any_speed(edit rng, interval)
    ground.shears.push(Shear { layer: Layer.between(low, low + size - 1), speed })
    low += size + (apart else 0)
  }

  ground
}

fn one_or_two_layers(edit rng: random.Rng) -> Ground {
  apart = if rng.below(2) == 0 { none } else { some(1 + up_to(edit rng, 10)) }
  any_ground(edit rng, apart)
}

// It spares the layers, and the still interval under each, or else the one over it.
fn Ground.miss(edit self, level: Size) {
  is_spared = @shears.any(shear => {
    witness = if shear.layer.low > 0 { shear.layer.low - 1 } else { shear.layer.high + 1 }
    shear.layer.has(level) or level == witness
  })

  if not is_spared { @unread.push(Layer.between(level, level)) }
}

test "narrow layers are marked whole and alone, wherever they are and however the probe leans" {
  var rng = random.new(u64(each(0..400)))
  var ground = one_or_two_layers(edit rng)
  expect_just_the_shears(ground)

  // The two passes never cancel, so the checksums show each offset.
  for at in 1..4 { ground.offsets[at] = (100 * rng.between(-9, 9), 50) }
  expect_just_the_shears(ground)
}

test "narrow layers are marked whole and alone despite gaps, if still ground was read beside each" {
  var rng = random.new(u64(each(0..400)))
  var ground = one_or_two_layers(edit rng)
  reached = Layer.between(up_to(edit rng, ground.levels - 1), up_to(edit rng, ground.levels - 1))
  odds = 2 + rng.below(20)
  for level in 0..ground.levels {
    if not reached.has(level) or rng.below(odds) == 0 { ground.miss(level) }
  }

  expect_just_the_shears(ground)
}

test "two narrow layers with only unread ground between them are marked whole and alone" {
  var rng = random.new(u64(each(0..200)))
  apart = 2 + rng.below(4)
  var ground = any_ground(edit rng, apart)
  (lower, upper) = (ground.shears[0].layer, ground.shears[1].layer)
  ground.unread.push(Layer.between(lower.high + 1, upper.low - 1))
  if lower.low > 0 and upper.high < ground.levels - 1 { expect_just_the_shears(ground) }
}

// How far the marked layer that has all of the shear has moved its way, by the last survey.
fn warned_of(hole: Borehole, marked: [Layer], shear: Shear) -> Int {
  levels = marked.first_where(
    levels => levels.has(shear.layer.low) and levels.has(shear.layer.high)
  ) else return 0
  moved = levels.movement(hole, hole.surveys[0], hole.surveys[3]) else panic("the shear was read")
  moved.shift * shear.speed.sign()
}

// It's on one side of the first layer, and leaves sound still ground on the other.
fn Ground.knock(edit self, edit rng: random.Rng) {
  shear = @shears[0]
  (under, over) = (shear.layer.low, @levels - 1 - shear.layer.high)
  if min(under, over) == 0 { return }
  is_over = rng.below(2) == 0
  last = up_to(edit rng, (if is_over { over } else { under }) - 1)
  first = min(last, [0, 0, 1, 3][rng.below(4)])
  @knocked = if is_over {
    Layer.between(shear.layer.high + 1 + first, shear.layer.high + 1 + last)
  } else {
    Layer.between(under - 1 - first, under - 1 - last)
  }

  // Some errors fake just the layer's tilt, or just its opposite.
  size = [40, 80, 2 * shear.speed, 6 * shear.speed, 2000][rng.below(5)].abs()
  error = max(size, 40) * [1, -1][rng.below(2)]
  times = [[0, 0, 0, 1], [0, 0, 1, 0], [0, 1, 1, 1], [0, 1, 2, 3], [1, 0, 0, 0]][rng.below(5)]
  for at in 0..4 { @knocks[at] = error * times[at] }
}

test "no error that the checksums show on one side of a layer hides or shrinks its warning" {
  var rng = random.new(u64(each(0..1000)))
  var ground = any_ground(edit rng, none)
  ground.knock(edit rng)
  for _ in 0..rng.below(4) { ground.miss(rng.below(ground.levels)) }

  (hole, shear) = (ground.hole(), ground.shears[0])
  (zones, slips) = marks(hole)
  for marked in [zones, slips] {
    expect warned_of(hole, marked, shear) >= warned_of(hole, [shear.layer], shear)
  }
}
