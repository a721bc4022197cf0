import ./samples { survey_at }

fn ended(choices: [Text]) -> List<Borehole> {
  var holes: List<Borehole> = [
    Borehole("A", [survey_at([500, 1000, 1500])]),
    Borehole("B=2", [survey_at([1_999_250, 1_999_500, 2_000_000])]),
  ]

  apply(edit holes, choices)
  holes
}

test "a borehole ends at the named foot and keeps its readings, and the other is left alone" {
  holes = ended([each("A=1.5", "A=1.500", "A= 1.5")])
  expect holes[0].depths == [1000, 500] and holes[0].fixed_bottom() == 1500
  expect holes[0].is_bottom_named and holes[0].surveys == ended([])[0].surveys
  expect not holes[1].is_bottom_named and holes[1] == ended([])[1]
}

test "the last choice counts, whichever is deeper" {
  expect ended(["A=2", "A=1"])[0].depths == [500]
  expect ended(["A=1", "B=2=1999.5", "A=2"])[0].depths == [1500, 1000, 500]
}

test "the bottom may be deeper than any reading can be, and a name may have an =" {
  hole = ended(["B=2=2000.25"])[1]
  expect hole.is_bottom_named and hole.depths == ended([])[1].depths
}

test "anything but an interval's foot is refused, even if a later choice would replace it" {
  metres = each("", "deep", "0", "0.5", "1.2", "1.5001", "2.5", "-1", "1e99", "NaN", "9".repeat(30))
  expect ended(["A={metres}", "A=1"]) fails :no_foot("A", _)
}

expect ended(["1.5"]) fails :no_equals("1.5")
expect ended(["C=1.5"]) fails :no_borehole("C")
