import ./sessions {
  cursor_row, demo_after, down, file_after, heading_row, home, lines_after, page_down, to_the_foot,
}
import ./sites { opened, silted, untidy }

test "the cursor leaves a depth that's out of step when the survey changes" {
  expect file_after(untidy, page_down).has("At 1.62 m: out of step with the other depths")
  expect file_after(untidy, page_down + home).has("At 1.5 m: 0.0 mm, with 0.0 mm in this interval")
}

test "each borehole keeps its own place and baseline" {
  expect demo_after("hbn").lines()[heading_row].contains("(32/32) Baseline 2019-01-")
  expect demo_after("hbnp").lines()[heading_row].contains("(31/32) Baseline 2026-07-")
  expect demo_after("p").starts_with("Toe (3/3)")
}

test "a bracket follows the cursor until it's closed" {
  expect demo_after("k[jj").contains("Bracket 21.5–23.0 m")
  expect demo_after("jj[kkk]kk").contains("Bracket 21.5–23.5 m")
  expect not demo_after("[j]c").contains("Bracket")
}

test "w brackets each zone in turn" {
  expect demo_after("pw").contains("Bracket 5.5–7.0 m")
  expect demo_after("pww").contains("Bracket 17.5–19.0 m")
  expect demo_after("pwww").contains("Bracket 5.5–7.0 m")
}

test "e visits each suspect survey in turn" {
  expect demo_after("e").contains("(10/32)") and demo_after("ee").contains("(24/32)")
}

test "except on Readings, the cursor stops at the named bottom" {
  var state = opened(silted([0, 10]), bottom: ["BH=30"])
  page = each("1", "2", "3")
  typed = each("{page}{to_the_foot}", "4{to_the_foot}{page}")
  expect lines_after(edit state, typed)[cursor_row].starts_with("At 29.5 m: 0.0 mm")
  expect lines_after(edit state, "k")[cursor_row].starts_with("At 29.0 m: 0.0 mm")
}

test "a cursor that was left on a deeper reading comes up when its Map is opened" {
  var state = opened(silted([0, 10], "A") + silted([0, 10], "B"), bottom: ["B=30"])
  expect lines_after(edit state, "4n{to_the_foot}")[cursor_row]
    == "At 39.0 m: below the fixed bottom"
  expect lines_after(edit state, each("n6{down}\r", "n1n"))[cursor_row]
    .starts_with("At 29.5 m: 0.0 mm")
}
