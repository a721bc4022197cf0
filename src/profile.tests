import ./samples { pair }
import ./survey { Pair }

// The displacements between two surveys, from the bottom up.
fn shown(levels: Size, read: fn(Int, Int) -> Pair?) -> List<Text> {
  hole = samples.hole(2, levels, read)
  Profile(hole, hole.surveys[0], hole.surveys[1]).totals.map(total => total.text())
}

test "a shift carries everything above it, however crooked the hole was drilled" {
  expect shown(4, (at, level) => {
    tilt = 300 * level + if at == 1 and level == 1 { 100 } else { 0 }
    pair(tilt, -tilt)
  }) == ["0.0", "+2.0", "+2.0", "+2.0"]
}

test "an offset that's in both readings cancels" {
  expect shown(2, (at, _) => pair(80 + 40 * at, -80 + 40 * at)) == ["0.0", "0.0"]
}

test "a gap in either survey makes everything from there up uncertain" {
  with_gap = each(0, 1)
  expect shown(4, (at, level) => if at == with_gap and level == 1 {
    none
  } else {
    pair(-50 * at, 50 * at)
  }) == ["-1.0", "-1.0?", "-2.0?", "-3.0?"]
}

test "a survey that stops short of the bottom is uncertain throughout" {
  expect shown(3, (at, level) => if at == 1 and level == 0 { none } else { pair(0, 0) })
    == ["0.0?", "0.0?", "0.0?"]
}

type Recorded = Int where -25_000 <= it <= 25_000

test "displacement agrees with the textbook formula" (rows: List<[Recorded; 4]>) {
  if rows.is_empty() { return }
  hole =
    samples.hole(2, rows.size, (at, level) => pair(rows[level][2 * at], rows[level][2 * at + 1]))
  totals = Profile(hole, hole.surveys[0], hole.surveys[1]).totals
  var expected = 0.0
  for level, row in rows {
    expected += 500.0 * F64((row[2] - row[3]) - (row[0] - row[1])) / 2.0 / 25_000.0
    expect (units.in_mm(totals[level].shift) - expected).abs() < 1e-6
  }
}
