// How each interval has shifted through a borehole's whole record. These shifts are for finding
// zones, and don't depend on the chosen baseline.
import ./borehole { Borehole }
import ./lean { all_keep_shape, is_explained, less }
import ./median { median, median_follows_offset }
import ./profile
import ./units { Shift }

// What a level is measured from: its first reading, or the median of them all.
pub type Origin = first | median

fn Origin.among(self, values: [Shift]) -> Shift? {
  match self {
    :first => values.first()
    :median => median(values)
  }
}

// For each survey, `slants` has an item for each level, and `leans` what all its levels have in
// common.
pub type History {
  pub readonly levels: Size,
  pub readonly slants: List<List<Shift?>>,
  pub readonly leans: List<Shift>,
}
  claim @leans.size == @slants.size
  claim every by_level in @slants { by_level.size == @levels }
  // If the ground has kept one shape, the leans account for every change.
  claim every ground: List<Shift> {
    if all_keep_shape(@slants, ground) {
      every level in 0..@levels { is_explained(@slants, @leans, level) }
    }
  }

pub fn History.new(hole: Borehole) -> History {
  claim result.levels == hole.depths.size and result.slants.size == hole.surveys.size

  // No survey and no reading is left out, however doubtful.
  claim every at, found in hole.surveys {
    every level, depth in hole.depths {
      result.slants[at][level] == profile.slant(found, depth, hole.interval)
    }
  }

  slants =
    hole.surveys.map(found => hole.depths.map(depth => profile.slant(found, depth, hole.interval)))
  History { levels: hole.depths.size, leans: lean.of_each(slants, hole.depths.size), slants }
}

// For each survey, the shift at each level that it read.
pub fn History.shifts(self, origin: Origin) -> List<List<Shift?>> {
  claim result.size == @slants.size
  claim every by_level in result { by_level.size == @levels }
  claim every at, by_level in @slants {
    every level, slant in by_level {
      if slant is some(known) {
        @start(level, origin) is some(start)
          and result[at][level] is some(shift)
          and shift == known - start
      } else {
        result[at][level] is none
      }
    }
  }

  starts = List.filled_by(@levels, level => @start(level, origin))
  @slants.map(slants => less(slants, starts))
}

// Where there are gaps, neighbouring levels start from different surveys. Those surveys' lean is
// allowed for, or a drifting probe would make some of the levels stand out.
fn History.start(self, level: Size, origin: Origin) -> Shift? {
  require level < @levels

  // A level that any survey read is watched.
  claim (result is not none) == any by_level in @slants { by_level[level] is not none }

  // The levels that the first survey read all start from it alike.
  claim if origin == :first and @slants.size > 0 and @slants[0][level] is some(slant) {
    result is some(start) and start == slant - @leans[0]
  }

  claim if is_explained(@slants, @leans, level) {
    every at, by_level in @slants {
      if by_level[level] is some(slant) { result is some(start) and start == slant - @leans[at] }
    }
  }

  var slants = List<Shift>(), leans = List<Shift>()
  for at, by_level in @slants {
    invariant leans.size == slants.size
    invariant if is_explained(@slants, @leans, level) {
      every one, first in @slants {
        if first[level] is some(slant) {
          every place in 0..slants.size { slants[place] - leans[place] == slant - @leans[one] }
        }
      }
    }

    if by_level[level] is some(slant) {
      slants.push(slant)
      leans.push(@leans[at])
    }
  }

  proof if is_explained(@slants, @leans, level) and slants.size > 0 {
    median_follows_offset(slants, leans, slants[0] - leans[0])
  }

  (try origin.among(slants)) - (try origin.among(leans))
}
