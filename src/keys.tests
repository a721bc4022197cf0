import ./sessions { demo_after, file_after, heading_row, home, page_down }
import ./sites { untidy }

test "the cursor leaves a depth that's out of step when the survey changes" {
  expect file_after(untidy, page_down).has("At 1.62 m: out of step with the other depths")
  expect file_after(untidy, page_down + home).has("At 1.5 m: 0.0 mm, with 0.0 mm in this interval")
}

test "each borehole keeps its own place and baseline" {
  expect demo_after("hbn").lines()[heading_row].contains("(32/32) Baseline 2019-01-")
  expect demo_after("hbnp").lines()[heading_row].contains("(31/32) Baseline 2026-07-")
  expect demo_after("p").starts_with("Toe (3/3)")
}

test "a bracket follows the cursor until it's closed" {
  expect demo_after("k[jj").contains("Bracket 21.5–23.0 m")
  expect demo_after("jj[kkk]kk").contains("Bracket 21.5–23.5 m")
  expect not demo_after("[j]c").contains("Bracket")
}

test "w brackets each zone in turn" {
  expect demo_after("pw").contains("Bracket 5.5–7.0 m")
  expect demo_after("pww").contains("Bracket 17.5–19.0 m")
  expect demo_after("pwww").contains("Bracket 5.5–7.0 m")
}

test "e visits each suspect survey in turn" {
  expect demo_after("e").contains("(10/32)") and demo_after("ee").contains("(24/32)")
}
