import ./samples { pair }

const middle = Layer { low: 2, high: 3 }

// Every interval moves 1 mm between surveys. One reading may be left out.
fn creeping(gap: (Int, Int)? = none) -> Borehole {
  samples.hole(6, 6, (at, level) => if gap == (at, level) { none } else { pair(50 * at, -50 * at) })
}

fn latest(hole: Borehole, bracket: Layer = middle) -> Text? {
  bracket.recent_rate(hole, hole.surveys[5], 1)?.text()
}

test "a rate counts only what moves inside the bracket" {
  expect latest(creeping()) == "+7.3 mm/yr"
  expect middle.span(creeping()) == "1.5–2.5 m"
}

test "a rate goes by the days that passed, and not by the count of surveys" {
  var hole = creeping()
  hole.surveys[5].date = samples.day(410)
  expect latest(hole) == "+73.0 mm/yr"
  expect middle.recent_rate(hole, hole.surveys[5], 365)?.days == 410
  expect middle.recent_rate(hole, hole.surveys[2], 365)?.days == 200
}

test "a gap below the layer moves both its ends alike" {
  expect latest(creeping((5, 1))) == "+7.3 mm/yr"
}

test "a gap in the layer makes the rate uncertain, and doesn't look like a jump" {
  at = each(4, 5)
  expect latest(creeping((at, 2))) == "+3.7? mm/yr"
  expect latest(creeping((at, 2)), Layer.between(2, 2)) is none
}

test "there's no rate over no time" {
  var hole = creeping()
  hole.surveys[5].date = hole.surveys[4].date
  expect middle.recent_rate(hole, hole.surveys[0], 1) is none
  expect middle.recent_rate(hole, hole.surveys[5], 1)?.since == hole.surveys[3].date
}

// One interval's recent movement in millimetres, from each survey's day and what it found.
fn recent(record: [(Int, Int?)]) -> F64 {
  var hole =
    samples.hole(record.size, 1, (at, _) => record[at].1.map(mm => samples.pair(50 * mm, -50 * mm)))
  for at, (day, _) in record { hole.surveys[at].date = samples.day(day) }
  units.in_mm(Layer.between(0, 0).recent_movement(hole, record.size - 1))
}

test "recent movement starts 335 days back or more, or else at the first reading" {
  expect recent([(0, 0), (100, 1), (101, 3), (435, 7)]) == 6.0
  expect recent([(0, none), (400, 7), (401, 3), (402, 1)]) == 6.0
}

test "recent movement passes over the surveys that missed the interval" {
  expect recent([(0, 0), (50, 1), (100, none), (400, 3), (500, 7), (2000, none)]) == 6.0
  expect recent([(0, none), (400, none)]) == 0.0 and recent([(0, none), (400, 5)]) == 0.0
}
