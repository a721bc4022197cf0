// Ends boreholes at the fixed bottoms that the command line names.
import ./borehole { Borehole }
import ./units { Metres }

pub type BadChoice = no_equals(Text) | no_borehole(Text) | no_foot(Text, Text)

pub BadChoice is Shown {
  fn text(self) -> LogLine {
    match self {
      :no_equals(choice) => "{choice} isn't BOREHOLE=METRES"
      :no_borehole(name) => "there's no borehole {name}"
      :no_foot(hole, depth) => "borehole {hole} has no interval whose foot is at {depth} m"
    }
  }
}

// A choice is BOREHOLE=METRES. Of two for one borehole the last counts, though it may be the
// deeper.
pub fn apply(edit holes: List<Borehole>, choices: [Text]) {
  claim holes.size == (old holes).size

  // A borehole that no choice names is left as it was.
  claim every at, hole in old holes {
    if not choices.any(choice => names(choice, hole)) { identical(holes[at], hole) }
  }

  // No reading is lost, and no depth above the bottom.
  claim every at, hole in old holes {
    identical(holes[at].surveys, hole.surveys)
      and holes[at].interval == hole.interval
      and holes[at].depths.size <= hole.depths.size
      and holes[at].depths == hole.depths[hole.depths.size - holes[at].depths.size..]
  }

  // Movement warnings come from the whole borehole, which no choice changes.
  claim every at, hole in old holes {
    identical(holes[at].without_named_bottom(), hole.without_named_bottom())
  }

  // The bottom never moves without being named, and is then where a choice for that borehole says.
  claim every at, hole in old holes {
    identical(holes[at], hole)
      or (holes[at].is_bottom_named
        and choices.any(choice => names(choice, hole) and gives(choice, holes[at].fixed_bottom())))
  }

  chosen = choices.map(choice => locate(holes, choice))
  for at in 0..holes.size {
    if chosen.last_where(found => found.hole == at) is some(last) { holes[at].end_at(last.level) }
  }
}

spec fn names(choice: Str, hole: Borehole) -> Bool { choice.cut_last('=').0 == hole.name }

spec fn gives(choice: Str, bottom: Int) -> Bool {
  choice.cut_last('=').1 is some(metres) and Metres.read(metres.trim())?.units == bottom
}

// A borehole's position, and the level that's to be its deepest.
data Place { hole: Size, level: Size }

fn locate(holes: [Borehole], choice: Str) -> Place {
  claim if succeeds {
    holes.get(result.hole) is some(found)
      and names(choice, found)
      and found.depths.get(result.level) is some(depth)
      and gives(choice, depth + found.interval)
  }

  (name, some(metres)) = choice.cut_last('=') else fail BadChoice.no_equals(choice)
  hole = holes.find_where(found => found.name == name) else fail BadChoice.no_borehole(name)
  foot = Metres.read(metres.trim()) else fail BadChoice.no_foot(name, metres)
  level = holes[hole].level_standing_on(foot.units) else fail BadChoice.no_foot(name, metres)
  Place { hole, level }
}
