import ./layer { Layer }
import ./samples { pair }
import ./survey { Pair }

const shear = Layer { low: 10, high: 11 }

fn zones_of(take hole: Borehole) -> List<Zone> { find(WholeHole(Frozen.of(hole)), Settings {}) }

fn zone_at(levels: Layer, since: Size) -> Zone { Zone { layer: WholeLayer { levels }, since } }

fn zones_in(surveys: Size, read: fn(Int, Int) -> Pair?) -> List<Zone> {
  zones_of(samples.hole(surveys, 40, read))
}

// 25 units of tilt are exactly one advance.
fn tilted(moving: Layer, level: Int, tilt: Int) -> Pair {
  if moving.has(level) { pair(tilt, -tilt) } else { pair(0, 0) }
}

test "a zone of up to 5 m is marked at its third advance either way" {
  moving = each(
    shear,
    Layer.between(0, 4),
    Layer.between(10, 19),
    Layer.between(35, 39),
    Layer.between(0, 9),
    Layer.between(30, 39),
  )
  speed = each(25, -25)
  expect zones_in(6, (at, level) => tilted(moving, level, speed * at))
    == [zone_at(moving, since: 3)]
}

test "narrow means 5 m at any interval, and not a count of readings" {
  interval: Interval = each(100, 250, 500, 1000, 2500)
  levels = 5000 / interval
  is_narrow = each(true, false)
  moving = Layer.between(2 * levels, 3 * levels - Int(is_narrow))
  hole =
    samples.spaced_hole(interval, 4, 5 * levels, (at, level) => tilted(moving, level, 125 * at))
  expected: List<Zone> = if is_narrow { [zone_at(moving, since: 3)] } else { [] }
  expect zones_of(hole) == expected
}

test "slow creep adds up, however often it's surveyed" {
  expect zones_in(80, (at, level) => tilted(shear, level, at)) == [zone_at(shear, since: 75)]
}

test "a zone dates from the first of its intervals to be confirmed, in either direction" {
  expect zones_in(
    8,
    (at, level) => tilted(shear, level, at * if level == shear.low { 13 } else { 25 }),
  ) == [zone_at(shear, since: 3)]
  expect zones_in(7, (at, level) => tilted(shear, level, 25 * (at - 3).abs()))
    == [zone_at(shear, since: 3)]
}

test "one jump, a spike or a wobble isn't a zone" {
  tilts = each([0, 0, 900, 900, 900], [0, -900, 0, 900, 0], [0, 40, 0, 40, 0], [0, 24, 48, 72, 72])
  expect zones_in(5, (at, level) => tilted(shear, level, tilts[at])).is_empty()
}

test "a thick layer that leans evenly isn't narrow" {
  expect zones_in(6, (at, level) => tilted(Layer.between(10, 29), level, 100 * at)).is_empty()
}

test "a gap doesn't make the edge of a thick layer a zone" {
  gap = each(0..40)
  expect zones_in(6, (at, level) => if level == gap {
    none
  } else {
    tilted(Layer.between(12, 27), level, 100 * at)
  }).is_empty()
}

test "a probe that drifts over the years, or during each survey, makes no zone" {
  expect zones_in(8, (at, _) => pair(200 * at, 0)).is_empty()
  expect zones_in(8, (at, level) => pair(at * level, 0)).is_empty()
}

type Error = Int where -10_000 <= it <= 10_000

test "no offset of the probe hides a zone, or adds one" (offsets: [(Error, Error); 5]) {
  expect zones_in(5, (at, level) => {
    tilt = if shear.has(level) { 25 * at } else { 0 }
    pair(tilt + offsets[at].0, -tilt + offsets[at].1)
  }) == [zone_at(shear, since: 3)]
}

test "a drifting probe makes no zone in a hole that's silting up, or being cleared" {
  expect zones_in(12, (at, level) => if level < at { none } else { pair(100 * at, 0) }).is_empty()
  expect zones_in(12, (at, level) => if level < 10 - at { none } else { pair(50 * at, 0) })
    .is_empty()
}

test "no offset of the probe makes a zone in still ground, whatever was missed" (
  as_drilled: [Error; 8],
  is_read: [[Bool; 8]; 7],
  offsets: [(Error, Error); 7],
) {
  hole = samples.hole(7, 8, (at, level) => {
    if not is_read[at][level] { return none }
    pair(offsets[at].0 + as_drilled[level], offsets[at].1 - as_drilled[level])
  })

  expect zones_of(hole).is_empty()
}

fn expect_zone_despite(nonsense: [(Error, Error)?]) {
  found = zones_in(8, (at, level) => {
    if at % 2 == 0 { return tilted(shear, level, 25 * at / 2) }
    nonsense[(level + at) % 40].map(((a0, a180)) => pair(a0, a180))
  })

  expect found.any(zone => zone.layer.levels.has(shear.low) and zone.layer.levels.has(shear.high))
}

test "surveys of nonsense among good ones never hide a zone" (nonsense: [(Error, Error)?; 40]) {
  expect_zone_despite(nonsense)
}

test "an odd pair that confirms one of a zone's intervals doesn't split the zone" {
  var nonsense = List<(Error, Error)?>.filled(40, none)
  nonsense[12] = (0, -100)
  nonsense[14] = (0, 0)
  nonsense[16] = (0, 50)
  expect_zone_despite(nonsense)
}

test "a zone that the first survey missed is still found" {
  expect zones_in(5, (at, level) => {
    if at == 0 and shear.has(level) { none } else { tilted(shear, level, 25 * at) }
  }) == [zone_at(shear, since: 4)]
}

test "a first survey whose probe wasn't reversed doesn't hide a zone" {
  expect zones_in(5, (at, level) => {
    tilt = 200 * level + if shear.has(level) { 25 * at } else { 0 }
    pair(tilt, if at == 0 { tilt } else { -tilt })
  }).map(zone => zone.layer.levels) == [shear]
}

// Measured from such a survey, the zone can be the median of a still interval's neighbours, and
// then that interval is marked too. No warning is dropped for a doubt, so it stays.
test "an unreversed first survey hides no zone at any depth, and adds none over 5 m away" {
  low = each(0..39)
  moving = Layer.between(low, low + 1)
  found = zones_in(5, (at, level) => {
    tilt = 200 * level + if moving.has(level) { 25 * at } else { 0 }
    pair(tilt, if at == 0 { tilt } else { -tilt })
  }).map(zone => zone.layer.levels)

  expect found.any(marked => marked.has(moving.low) and marked.has(moving.high))
  expect found.all(marked => moving.low - 10 <= marked.low and marked.high <= moving.high + 10)
}

test "patchy surveys that nudge the medians don't hide a zone that only just counts" {
  patches = "..-.-.-.-.+.+--+-+.+-----.-............."
  found = zones_in(8, (at, level) => {
    if at % 2 == 0 { return tilted(shear, level, 25 * at / 2) }
    match patches[(level + at) % 40] {
      '-' => pair(0, -1)
      '+' => pair(1, 0)
      else => none
    }
  })

  expect found == [zone_at(shear, since: 6)]
}

test "a drift doesn't widen a shear to the ground between it and an end of the hole" {
  moving = each(Layer.between(3, 4), Layer.between(35, 36))
  drift = each(4, -4)
  expect zones_in(5, (at, level) => {
    tilt = if moving.has(level) { 200 * at } else { 0 }
    pair(tilt + drift * at * level, -tilt)
  }) == [zone_at(moving, since: 3)]
}

test "a bulge in creeping ground isn't split because an offset survey confirmed half of it" {
  hole = samples.hole(5, 80, (at, level) => {
    tilt = match level {
      40 => 200 * at
      41 => 50 * at - 200 * max(at - 1, 0)
      28..=53 => 50 * at
      else => 0
    }

    offset = if at == 4 { 20 } else { 0 }
    pair(offset + tilt, offset - tilt)
  })

  expect zones_of(hole) == [zone_at(Layer.between(40, 41), since: 3)]
}

test "a slow shear between two layers that move the other way is confirmed with them" {
  expect zones_in(4, (at, level) => {
    tilted(Layer.between(6, 13), level, if shear.has(level) { -25 * at } else { 50 * at })
  }) == [zone_at(Layer.between(6, 13), since: 3)]
}
