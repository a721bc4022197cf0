// At most half of the values lie on either side of it.
pub spec fn is_median(middle: Int, values: [Int]) -> Bool {
  2 * values.count(value => value < middle) <= values.size
    and 2 * values.count(value => value > middle) <= values.size
}

// A value that most share is the only median.
pub proof fn majority_is_median(values: [Int], shared: Int, middle: Int) {
  require 2 * values.count(value => value == shared) > values.size, is_median(middle, values)
  claim middle == shared
}

// The middle value, or halfway between the middle two. A few wild values hardly move it.
pub fn median(take values: List<Int>) -> Int? {
  claim (result is none) == (old values).is_empty()
  claim if result is some(middle) { is_median(middle, old values) }

  if values.is_empty() { return none }
  values.sort()
  (values[(values.size - 1) / 2] + values[values.size / 2]).floor_div(2)
}

expect median([]) is none and median([9, -900, 4]) == 4 and median([900, 2, 6, 0]) == 4
