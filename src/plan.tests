import ./samples
import ./units { millimetre }

const header = "borehole,top,bottom,days,amber,red\n"

// A is read down to 10 m, and B to 40 m.
fn two_holes() -> List<Borehole> {
  [("A", 20), ("B", 80)].map(((name, levels)) => Borehole {
    ..samples.hole(1, levels, (_, _) => samples.pair(0, 0)),
    name,
  })
}

fn spans(rows: Str) -> List<List<Text>> {
  holes = two_holes()
  by_hole = read("{header}{rows}", holes)
  List.filled_by(holes.size, at => by_hole[at].map(found => found.layer.span(holes[at])))
}

test "each borehole gets its own triggers and those for all, in the file's order" {
  expect spans("B,20,22,28,20,60\n*,,,,25,50\n,,,,,\n B ,30,,,1,2")
    == [["0.5–10.5 m"], ["20.0–22.0 m", "0.5–40.5 m", "30.0–40.5 m"]]
  expect spans("") == [[], []]
}

test "a range has its top and leaves out its bottom" {
  (range, span) = each(
    ("2,3", "2.0–3.0 m"),
    ("2.001,3.001", "2.5–3.5 m"),
    (",0.501", "0.5–1.0 m"),
    ("10,10.5", "10.0–10.5 m"),
  )

  expect spans("A,{range},,25,50")[0] == [span]
}

test "columns are found by name, and numbers are read as spreadsheets write them" {
  text = "\u{feff}Red,note,Amber,Days,Bottom,Top,Borehole\r\n1E2,crest, 24.98 ,28.0, , ,A\r\n"
  expect read(text, two_holes())[0] == [
    Trigger {
      layer: Layer { low: 0, high: 19 },
      days: 28,
      amber: 2498 * millimetre / 100,
      red: 100 * millimetre,
    },
  ]
}

test "a trigger that makes no sense is refused, with its line" {
  (row, problem) = each(
    ("C,,,,25,50", Problem.no_borehole("C")),
    (",,,,25,50", :no_borehole("")),
    ("A,deep,,,25,50", :bad_depth("deep")),
    ("A,-1,,,25,50", :bad_depth("-1")),
    ("A,5,5,,25,50", :no_depth("A")),
    ("A,6,5,,25,50", :no_depth("A")),
    ("A,5.1,5.5,,25,50", :no_depth("A")),
    ("*,20,,,25,50", :no_depth("A")),
    ("A,,10.501,,25,50", :past_bottom("A", 10_500)),
    ("*,5,22,,25,50", :past_bottom("A", 10_500)),
    ("A,,,0,25,50", :bad_days("0")),
    ("A,,,1.5,25,50", :bad_days("1.5")),
    ("A,,,,0,50", :bad_levels),
    ("A,,,,50.001,50", :bad_levels),
    ("A,,,,25,", :bad_levels),
    ("A,,,,NaN,inf", :bad_levels),
  )

  expect spans("B,,,,50,50\n{row}") fails BadTrigger(bad) and bad == BadTrigger { line: 3, problem }
}

test "a column can't be left out" {
  expect read("borehole,top,bottom,amber,red\nA,,,25,50", two_holes()) fails records.BadLine {
    line: 1,
    problem: :missing_column("days"),
  }
}

test "a range can end at the fixed bottom of the deepest hole" {
  hole = Borehole("A", [samples.survey_at([1_999_500, 2_000_000])])
  expect read("{header}A,,2000.5,,25,50", [hole])[0][0].layer == Layer { low: 0, high: 1 }
}
