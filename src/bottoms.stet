// Ends boreholes at the fixed bottoms that the command line names.
import ./borehole { Borehole }
import ./units { Metres }

pub type BadChoice = no_equals(Text) | no_borehole(Text) | no_foot(Text, Text)

pub BadChoice is Shown {
  fn text(self) -> LogLine {
    match self {
      :no_equals(choice) => "{choice} isn't BOREHOLE=METRES"
      :no_borehole(name) => "there's no borehole {name}"
      :no_foot(hole, depth) => "borehole {hole} has no interval whose foot is at {depth} m"
    }
  }
}

// A choice is BOREHOLE=METRES. Of two for one borehole the last counts, though it may be the
// deeper.
pub fn apply(edit holes: List<Borehole>, choices: [Text]) {
  chosen = choices.map(choice => locate(holes, choice))
  for at in 0..holes.size {
    if chosen.last_where(found => found.hole == at) is some(last) { holes[at].end_at(last.level) }
  }
}

// A borehole's position, and the level that's to be its deepest.
data Place { hole: Size, level: Size }

fn locate(holes: [Borehole], choice: Str) -> Place {
  (name, some(metres)) = choice.cut_last('=') else fail BadChoice.no_equals(choice)
  hole = holes.find_where(found => found.name == name) else fail BadChoice.no_borehole(name)
  foot = Metres.read(metres.trim()) else fail BadChoice.no_foot(name, metres)
  level = holes[hole].level_standing_on(foot.units) else fail BadChoice.no_foot(name, metres)
  Place { hole, level }
}
