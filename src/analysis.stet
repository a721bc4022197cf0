// All that's worked out about one borehole, for one choice of baseline.
import ./borehole { Borehole }
import ./probe { Doubt }
import ./profile { Measure, Profile }
import ./survey { Survey }
import ./units { Constant, Depth, Shift, Sine }
import ./zones { Zone }

pub data Settings {
  constant: Constant = units.usual_constant,
  advance: Shift = zones.usual_advance,
  tolerance: Sine = probe.usual_tolerance,
}

// `profiles` and `doubts` have an item for each survey.
pub type Analysis {
  pub readonly hole: Frozen<Borehole>,
  pub readonly settings: Settings,
  pub readonly zones: List<Zone>,
  pub readonly baseline: Size,
  pub readonly profiles: List<Profile>,
  pub readonly doubts: List<List<Doubt>>,
}
  claim @baseline < @hole.surveys.size and @profiles.size == @hole.surveys.size
  // No profile is ever left over from another baseline.
  claim every at, found in @hole.surveys {
    @profiles[at] == Profile(@hole.value, @hole.surveys[@baseline], found)
  }
  // Nor is a doubt.
  claim @doubts.size == @hole.surveys.size
  claim every at, found in @hole.surveys {
    @doubts[at] == probe.doubts(found, @hole.surveys[@baseline], @settings.tolerance)
  }

pub fn Analysis.new(
  take hole: Borehole,
  baseline: Size = 0,
  settings: Settings = Settings {},
) -> Analysis {
  require baseline < hole.surveys.size
  claim result.baseline == baseline and result.settings == settings
  claim identical(result.hole.value, old hole)

  // Every zone that's found is kept, whatever the doubts about the probe.
  claim result.zones == zones.find(old hole, settings.advance)

  found = zones.find(hole, settings.advance)
  measured(Frozen.of(hole), settings, found, baseline)
}

pub fn Analysis.with_baseline(self, baseline: Size) -> Analysis {
  require baseline < @hole.surveys.size
  claim result.baseline == baseline and identical(result.hole, @hole)
  claim result.settings == @settings

  // A later baseline doesn't wipe out a warning.
  claim result.zones == @zones

  measured(@hole, @settings, copy @zones, baseline)
}

fn measured(
  hole: Frozen<Borehole>,
  settings: Settings,
  take found: List<Zone>,
  baseline: Size,
) -> Analysis {
  require baseline < hole.surveys.size

  reference = hole.surveys[baseline]
  profiles = hole.surveys.map(current => Profile(hole.value, reference, current))
  doubts = hole.surveys.map(current => probe.doubts(current, reference, settings.tolerance))
  Analysis { hole, settings, zones: found, baseline, profiles, doubts }
}

pub fn Analysis.baseline_survey(self) -> read Survey {
  claim identical(result, @hole.surveys[@baseline])

  @hole.surveys[@baseline]
}

pub fn Analysis.is_suspect(self, at: Size) -> Bool { not @doubts[at].is_empty() }

pub fn Analysis.is_stray(self, at: Size, depth: Depth) -> Bool {
  @doubts[at].any(doubt => doubt is :strays(depths) and depths.has(depth))
}

// The least and greatest values in any survey, or zero. Scales are set from these, so that they
// hold still while the user steps through time.
pub fn Analysis.extremes(self, measure: Measure) -> (Shift, Shift) {
  var least = 0, greatest = 0
  for found in @profiles {
    for level in 0..found.steps.size {
      sum = found.value(measure, level) else continue
      least = min(least, sum.shift)
      greatest = max(greatest, sum.shift)
    }
  }

  (least, greatest)
}
