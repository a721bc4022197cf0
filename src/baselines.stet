// Finds the baseline surveys that the command line names.
import ./borehole { Borehole }

pub type Unknown = no_borehole(Text) | no_survey(Text, Text)

pub Unknown is Shown {
  fn text(self) -> LogLine {
    match self {
      :no_borehole(name) => "there's no borehole {name}"
      :no_survey(hole, name) => "borehole {hole} has no survey {name}"
    }
  }
}

// Returns each borehole's baseline. A choice is BOREHOLE=SURVEY, or SURVEY for all the rest. A
// borehole with no choice gets its earliest survey, but a wrong name never falls back to that.
pub fn choose(holes: [Borehole], choices: [Text]) -> List<Size> {
  var by_hole = Map<Text, Text>(), for_rest: Text? = none
  for choice in choices {
    if choice.cut('=') is (hole_name, some(name)) {
      if not holes.any(hole => hole.name == hole_name) { fail Unknown.no_borehole(hole_name) }
      by_hole[hole_name] = name
    } else {
      for_rest = choice
    }
  }

  holes.map(hole => {
    name = by_hole.get(hole.name) else for_rest else return 0
    hole.find_survey(name) else fail Unknown.no_survey(hole.name, name)
  })
}
