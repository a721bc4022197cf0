import ./samples
import ./units { millimetre }

fn over(low: Size, high: Size, days: Days? = none) -> Trigger {
  Trigger { layer: Layer { low, high }, days, amber: 25 * millimetre, red: 50 * millimetre }
}

// Two surveys, 100 days apart. The second finds each level moved by this many millimetres.
fn hole_moved(steps: [Int?]) -> Borehole {
  samples.hole(2, steps.size, (at, level) => {
    tilt = if at == 0 { 0 } else { 50 * try steps[level] }
    samples.pair(tilt, -tilt)
  })
}

fn figure_for(watch: Trigger, steps: [Int?]) -> Text {
  hole = hole_moved(steps)
  found = watch.figure(hole, hole.surveys[0], hole.surveys[1]) else return "none"
  "{found.moved.text()} at {units.metres(found.depth)}"
}

test "the figure is the sum furthest from zero, and the deepest on a tie" {
  expect figure_for(over(0, 3), [4, 4, -10, 1]) == "+8.0 at 1.5"
  expect figure_for(over(0, 3), [4, -8, 8, 0]) == "+4.0 at 2.0"
  expect figure_for(over(0, 3), [4, -9, 8, 0]) == "-5.0 at 1.5"
}

test "movement and gaps outside the range don't count" {
  expect figure_for(over(1, 2), [each<Int?>(90, none), 1, 2, each<Int?>(90, none)]) == "+3.0 at 1.0"
}

test "a gap anywhere in the range makes the figure uncertain, and is never its depth" {
  expect figure_for(over(0, 2), [none, 0, 0]) == "0.0? at 1.0"
  expect figure_for(over(0, 2), [7, 0, none]) == "+7.0? at 1.5"
  expect figure_for(over(0, 1), [none, none, 7]) == "none"
}

test "a rate takes the days that passed, and there's none within a day" {
  hole = hole_moved([7])
  (first, second) = (hole.surveys[0], hole.surveys[1])
  expect over(0, 0, days: 28).figure(hole, first, second)?.days == 100
  expect over(0, 0, days: 28).figure(hole, first, Survey { ..second, date: first.date }) is none
  expect over(0, 0).figure(hole, first, Survey { ..second, date: first.date }) is not none
}

test "a level is reached exactly, either way, whether or not the figure is certain" {
  (way, is_certain) = (each(1, -1), each(true, false))

  // 1,461 days are four years.
  (days, years) = each<(Days?, Int)>((none, 1), (1461, 4))
  for (size, expected) in [
    (25 * millimetre * years - 1, if is_certain { Severity.clear } else { :unknown }),
    (25 * millimetre * years, Severity.amber),
    (50 * millimetre * years - 1, Severity.amber),
    (50 * millimetre * years, Severity.red),
  ] {
    found = Figure { moved: Sum { shift: way * size, is_certain }, depth: 500, days }
    expect over(0, 0, days).severity(found) == expected
  }
}

expect over(0, 0).severity(none) == :unknown

test "equal shares of the red level tie, whether they're movements or rates" {
  (days, size) = (Days(each(1, 28, 30, 366)), each(1, 7, 1_000_003))
  total = Figure { moved: Sum { shift: 1461 * size, is_certain: true }, depth: 500, days: none }
  rate = Figure { moved: Sum { shift: -12 * days * size, is_certain: false }, depth: 500, days }
  expect over(0, 0).share(total)
    == Trigger { ..over(0, 0, days), red: 150 * millimetre }.share(rate)
}

test "the largest movement in a day has its share of the smallest level" {
  // Two kilometres of casing turn from flat one way to flat the other.
  moved = Sum { shift: 2 * 2_010_000 * millimetre, is_certain: true }
  expect Trigger { ..over(0, 0, 1), amber: 1, red: 1 }.share(Figure { moved, depth: 0, days: 1 })
    > 0
}
