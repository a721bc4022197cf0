// Works out how far each survey leans as a whole, as a drifting probe would make it.
//
// `slants` has a list for each survey, with an item for each level.
part proofs/lean

import ./median { median }
import ./units { Shift }

// Each survey differs from the ground by the same amount at every level that it read.
pub spec fn all_keep_shape(slants: [List<Shift?>], ground: [Shift]) -> Bool {
  every by_level in slants {
    by_level.size == ground.size and every one, first in by_level {
      every other, second in by_level {
        if first is some(here) and second is some(there) {
          here - ground[one] == there - ground[other]
        }
      }
    }
  }
}

// Less their leans, all the surveys that read a level agree on it.
pub spec fn is_explained(slants: [List<Shift?>], leans: [Shift], level: Int) -> Bool {
  leans.size == slants.size and every one, first in slants {
    every other, second in slants {
      if first.get(level) is some(some(now)) and second.get(level) is some(some(then)) {
        now - leans[one] == then - leans[other]
      }
    }
  }
}

// A survey's lean is its median difference from the shape that the ones before it give the hole. If
// it shares no level with them, it waits for one that ties them together.
pub fn of_each(slants: [List<Shift?>], levels: Size) -> List<Shift> {
  proved require every by_level in slants { by_level.size == levels }
  claim result.size == slants.size
  claim every ground: List<Shift> {
    if all_keep_shape(slants, ground) {
      every level in 0..levels { is_explained(slants, result, level) }
    }
  }

  var leans = List.filled(slants.size, 0), shape = List<Shift?>.filled(levels, none)
  var waiting = List.filled_by(slants.size, at => at)
  while not waiting.is_empty() {
    invariant every ground: List<Shift> {
      if all_keep_shape(slants, ground) { follows_ground(shape, ground, slants, waiting) }
    }

    invariant every ground: List<Shift> {
      if all_keep_shape(slants, ground) {
        every done, by_level in slants {
          waiting.has(done) or has_lean(by_level, shape, leans[done])
        }
      }
    }

    spec was_waiting = waiting
    spec old_shape = shape
    at = waiting.remove(waiting.find_where(next => overlaps(slants[next], shape)) else 0)
    lean = median_difference(slants[at], shape)
    shape = filled_in(shape, slants[at], lean)
    leans[at] = lean
    prove every ground: List<Shift> {
      if all_keep_shape(slants, ground) {
        follows_ground(shape, ground, slants, was_waiting) and has_lean(slants[at], shape, lean)
      }
    } by {
      filling_in_follows_ground(old_shape, shape, ground, slants, was_waiting, at, lean)
    }
  }

  leans
}

fn overlaps(slants: [Shift?], shape: [Shift?]) -> Bool {
  claim result == share_a_level(slants, shape)

  any level, slant in slants { slant is not none and shape[level] is not none }
}

fn median_difference(slants: [Shift?], shape: [Shift?]) -> Shift {
  claim if share_a_level(slants, shape) { is_among_differences(result, slants, shape) }

  median(less(slants, shape).filter_map(shift => shift)) else 0
}

fn filled_in(shape: [Shift?], slants: [Shift?], lean: Shift) -> List<Shift?> {
  require slants.size == shape.size
  claim is_filled_in(result, shape, slants, lean)

  List.filled_by(shape.size, level => shape[level] else slants[level].map(slant => slant - lean))
}

pub fn less(slants: [Shift?], starts: [Shift?]) -> List<Shift?> {
  List.filled_by(slants.size, level => some((try slants[level]) - (try starts[level])))
}
