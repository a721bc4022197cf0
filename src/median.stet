// The middle value, or halfway between the middle two. A few wild values hardly move it.
pub fn median(take values: List<Int>) -> Int? {
  if values.is_empty() { return none }
  values.sort()
  (values[(values.size - 1) / 2] + values[values.size / 2]).floor_div(2)
}

expect median([]) is none and median([9, -900, 4]) == 4 and median([900, 2, 6, 0]) == 4
