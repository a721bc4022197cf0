// Why the leans account for every change in ground that has kept its shape.
part of lean

spec fn share_a_level(slants: [Shift?], shape: [Shift?]) -> Bool {
  any level, slant in slants {
    slant is not none and level < shape.size and shape[level] is not none
  }
}

spec fn is_among_differences(lean: Shift, slants: [Shift?], shape: [Shift?]) -> Bool {
  (any level, slant in slants {
    slant is some(now) and level < shape.size and shape[level] is some(was) and now - was <= lean
  })
    and (any level, slant in slants {
      slant is some(now) and level < shape.size and shape[level] is some(was) and now - was >= lean
    })
}

spec fn is_filled_in(filled: [Shift?], shape: [Shift?], slants: [Shift?], lean: Shift) -> Bool {
  filled.size == shape.size == slants.size and every level, known in shape {
    if known is none and slants[level] is some(slant) {
      filled[level] is some(upright) and upright == slant - lean
    } else {
      filled[level] == known
    }
  }
}

spec fn has_lean(slants: [Shift?], shape: [Shift?], lean: Shift) -> Bool {
  shape.size == slants.size and every level, slant in slants {
    if slant is some(known) { shape[level] is some(upright) and upright == known - lean }
  }
}

spec fn is_read_by(surveys: [Int], slants: [List<Shift?>], level: Int) -> Bool {
  any at in surveys {
    0 <= at < slants.size and 0 <= level < slants[at].size and slants[at][level] is not none
  }
}

// The shape so far is the ground's, at least at the levels that a waiting survey has read.
spec fn follows_ground(
  shape: [Shift?],
  ground: [Shift],
  slants: [List<Shift?>],
  waiting: [Int],
) -> Bool {
  every one in 0..min(shape.size, ground.size) {
    every other in 0..min(shape.size, ground.size) {
      if shape[one] is some(here)
          and shape[other] is some(there)
          and is_read_by(waiting, slants, one)
          and is_read_by(waiting, slants, other) {
        here - ground[one] == there - ground[other]
      }
    }
  }
}

proof fn filling_in_follows_ground(
  shape: [Shift?],
  filled: [Shift?],
  ground: [Shift],
  slants: [List<Shift?>],
  waiting: [Int],
  at: Int,
  lean: Shift,
) {
  require 0 <= at < slants.size, waiting.has(at), is_filled_in(filled, shape, slants[at], lean)
  require all_keep_shape(slants, ground), follows_ground(shape, ground, slants, waiting)
  require is_among_differences(lean, slants[at], shape) or every next in waiting {
    0 <= next < slants.size and not share_a_level(slants[next], shape)
  }

  claim follows_ground(filled, ground, slants, waiting) and has_lean(slants[at], filled, lean)
}
