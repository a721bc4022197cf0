// At most half of the values lie on either side of it.
pub spec fn is_median(middle: Int, values: [Int]) -> Bool {
  2 * values.count(value => value < middle) <= values.size
    and 2 * values.count(value => value > middle) <= values.size
}

pub spec fn halfway(in_order: [Int]) -> Int {
  if in_order.is_empty() { return 0 }
  (in_order[(in_order.size - 1) / 2] + in_order[in_order.size / 2]).floor_div(2)
}

pub proof fn median_follows_offset(moved: [Int], values: [Int], offset: Int) {
  require values.size > 0,
    moved.size == values.size,
    every at, value in values { moved[at] == value + offset }
  claim halfway(moved.sorted()) == halfway(values.sorted()) + offset

  in_order = values.sorted().map(value => value + offset)
  permutation_sorted(moved.sorted(), in_order, (one, other) => one < other)
}

// The middle value, or halfway between the middle two. A few wild values hardly move it.
pub fn median(take values: List<Int>) -> Int? {
  claim (result is none) == (old values).is_empty()
  claim if result is some(middle) { is_median(middle, old values) }
  claim if result is some(middle) {
    (old values).any(value => value <= middle) and (old values).any(value => value >= middle)
  }

  claim if result is some(middle) { middle == halfway((old values).sorted()) }

  if values.is_empty() { return none }
  values.sort()
  (values[(values.size - 1) / 2] + values[values.size / 2]).floor_div(2)
}

expect median([]) is none and median([9, -900, 4]) == 4 and median([900, 2, 6, 0]) == 4
