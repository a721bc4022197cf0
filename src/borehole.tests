import ./samples { survey_at }
import ./sessions { file_after }

test "the depths run up from the deepest that any survey reached" {
  hole = Borehole("A", [survey_at([1000, 2000]), survey_at([3000, 2000], days: 1)])
  expect hole.interval == 1000 and hole.depths == [3000, 2000, 1000]
}

test "a depth that every survey skipped is still a level" {
  expect Borehole("A", [survey_at([500, 1000, 2000])]).depths == [2000, 1500, 1000, 500]
}

test "a depth that's out of step isn't a level, even at the bottom" {
  hole = Borehole("A", [survey_at([700, 1200, 1700, 2200, 2350])])
  expect hole.depths == [2200, 1700, 1200, 700]
  expect hole.level_at(1200) == 2 and hole.level_at(each(2350, 1201, 200)) is none
  expect hole.nearest_level(1300) == 2 and hole.nearest_level(9000) == 0
}

test "ground that was only read out of step still has its levels" {
  expect Borehole("A", [survey_at([200, 1000, 1500, 2000, 2800])]).depths
    == [2500, 2000, 1500, 1000, 500]
}

test "any depths at all make a borehole that uses some of them" (
  first: Depth,
  others: List<Depth>,
) {
  recorded = others + [first]
  hole = Borehole("A", [survey_at(recorded)])
  expect recorded.any(depth => hole.level_at(depth) is not none)
  expect recorded.all(depth => hole.level_at(depth) == hole.depths.find(depth))
}

test "the interval can be given, and one reading has the usual one" {
  expect Borehole("A", [survey_at([1000, 2000])], 500).depths == [2000, 1500, 1000]
  expect Borehole("A", [survey_at([0])]).interval == 500
}

test "a survey is found by its name or its date" {
  first = Survey { ..survey_at([500]), label: "first" }
  hole = Borehole("A", [first, Survey { ..first, label: "repeat" }])
  expect hole.find_survey("2020-01-01") == 0 and hole.find_survey("2020-01-01 repeat") == 1
  expect hole.find_survey("2020-01-02") is none
}

test "readings that fall out of step part-way down don't move the fixed bottom up" {
  var text = "borehole,date,depth,a0,a180\n"
  for depth in ["0.5", "1.0", "1.5", "2.3", "2.8"] {
    text.add("A,2025-01-01,{depth},0,0\n")
    text.add("A,2026-01-01,{depth},{if depth == "2.3" { "900,-900" } else { "0,0" }}\n")
  }

  expect file_after(text, "").any(line => line.starts_with("At 0.5 m: 0.0? mm, uncertain"))
}
