import ./samples { pair }

// In millimetres, with a word for each survey and a dot for each level that it missed.
fn shown(hole: Borehole, origin: Origin) -> Text {
  History(hole).shifts(origin).map(shifts => shifts.map(shift => figure(shift)).join("")).join(" ")
}

fn figure(shift: Shift?) -> Text { shift.map(known => "{known / units.millimetre}") else "." }

test "a level that's first read by a drifted probe keeps pace with the rest" {
  hole = samples.hole(3, 4, (at, level) => {
    tilt = if level == 2 { 50 * at } else { 0 }
    if (at, level) == (0, 0) { none } else { pair(tilt + 300 * at, -tilt) }
  })

  expect shown(hole, :first) == ".000 3343 6686"
  expect shown(hole, :median) == ".0-10 3333 6676"
}

test "surveys that share no depth are tied together by a later one" {
  hole =
    samples.hole(4, 3, (at, level) => if at == level or at == 3 { pair(100 * at, 0) } else { none })
  expect shown(hole, :first) == "0.. .1. ..2 333"
}

test "depths that are never read along with the first survey's are still watched" {
  hole = samples.hole(3, 4, (at, level) => {
    tilt = if level == 2 { 50 * at } else { 0 }
    if (at == 0) == (level == 0) { pair(tilt, -tilt) } else { none }
  })

  expect shown(hole, :first) == "0... .000 .010"
}
