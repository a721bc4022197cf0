// All that's worked out about one borehole, for one choice of baseline.
import ./alarm { Alarm }
import ./borehole { Borehole }
import ./layer { Layer }
import ./probe { Doubt }
import ./profile { Measure, Profile }
import ./settings { Settings }
import ./slip { Slips }
import ./survey { Survey }
import ./trigger { Trigger }
import ./units { Depth, Shift }
import ./whole_hole { WholeHole }
import ./zones { Zone }

// `profiles` and `doubts` have an item for each survey. `alarms` has one for each trigger, which
// has one for each survey.
//
// `hole` ends at a named bottom, and has the profiles and the triggers. `whole` goes on under it,
// and has the zones and the slips.
pub type Analysis {
  pub readonly hole: Frozen<Borehole>,
  pub readonly whole: WholeHole,
  pub readonly settings: Settings,
  pub readonly zones: List<Zone>,
  pub readonly baseline: Size,
  pub readonly profiles: List<Profile>,
  pub readonly doubts: List<List<Doubt>>,
  pub readonly slips: Slips,
  pub readonly triggers: List<Trigger>,
  pub readonly alarms: List<List<Alarm>>,
}
  claim @baseline < @hole.surveys.size and @profiles.size == @hole.surveys.size
  claim identical(@whole.ground.value, @hole.without_named_bottom())
  // No profile is ever left over from another baseline.
  claim every at, found in @hole.surveys {
    @profiles[at] == Profile(@hole.value, @hole.surveys[@baseline], found)
  }
  // Nor is a doubt.
  claim @doubts.size == @hole.surveys.size
  claim every at, found in @hole.surveys {
    @doubts[at] == probe.doubts(found, @hole.surveys[@baseline], @settings.tolerance)
  }
  // Nor is a slip.
  claim identical(@slips, Slips(@whole, @baseline, @settings, @zones))
  // Nor is an alarm, and none depends on the doubts or on their tolerance.
  claim @alarms.size == @triggers.size
  claim every order, watch in @triggers {
    @alarms[order] == alarm.history(@hole.value, @baseline, watch)
  }

pub fn Analysis.new(
  take hole: Borehole,
  baseline: Size = 0,
  settings: Settings = Settings {},
  triggers: [Trigger] = [],
) -> Analysis {
  require baseline < hole.surveys.size
  claim result.baseline == baseline and result.settings == settings
  claim identical(result.hole.value, old hole) and result.triggers == triggers

  // Every zone that's found is kept, whatever the doubts about the probe.
  claim result.zones == zones.find(result.whole, settings)

  shared_hole = Frozen.of(hole)
  whole = WholeHole(shared_hole)
  measured(shared_hole, whole, settings, zones.find(whole, settings), triggers, baseline)
}

pub fn Analysis.with_baseline(self, baseline: Size) -> Analysis {
  require baseline < @hole.surveys.size
  claim result.baseline == baseline and identical(result.hole, @hole)
  claim result.settings == @settings and result.triggers == @triggers

  // A later baseline doesn't wipe out a warning.
  claim result.zones == @zones

  measured(@hole, @whole, @settings, copy @zones, @triggers, baseline)
}

fn measured(
  hole: Frozen<Borehole>,
  whole: WholeHole,
  settings: Settings,
  take found: List<Zone>,
  triggers: [Trigger],
  baseline: Size,
) -> Analysis {
  require baseline < hole.surveys.size
  proved require identical(whole.ground.value, hole.without_named_bottom())

  reference = hole.surveys[baseline]
  profiles = hole.surveys.map(current => Profile(hole.value, reference, current))
  doubts = hole.surveys.map(current => probe.doubts(current, reference, settings.tolerance))
  slips = Slips(whole, baseline, settings, found)
  alarms = triggers.map(watch => alarm.history(hole.value, baseline, watch))
  Analysis {
    hole,
    whole,
    settings,
    zones: found,
    baseline,
    profiles,
    doubts,
    slips,
    triggers,
    alarms,
  }
}

// The parts of the zones that the charts and brackets reach, deepest first.
pub fn Analysis.zones_above_bottom(self) -> List<Layer> {
  @zones.filter_map(zone => zone.layer.above_bottom(@hole.value))
}

// Each trigger's alarm as of one survey, worst first.
pub fn Analysis.alarms_at(self, at: Size) -> List<Alarm> {
  require at < @hole.surveys.size
  claim result.size == @triggers.size

  // If the worst is Clear, every trigger has a certain figure under amber.
  claim if result.first()?.severity == :clear {
    every watch in @triggers { alarm.is_safe(@hole.value, @baseline, watch, at) }
  }

  alarm.worst_first(@alarms.map(history => history[at]))
}

pub fn Analysis.baseline_survey(self) -> read Survey {
  claim identical(result, @hole.surveys[@baseline])

  @hole.surveys[@baseline]
}

pub fn Analysis.is_suspect(self, at: Size) -> Bool { not @doubts[at].is_empty() }

pub fn Analysis.is_stray(self, at: Size, depth: Depth) -> Bool {
  @doubts[at].any(doubt => doubt is :strays(depths) and depths.has(depth))
}

// The least and greatest values in any survey, or zero. Scales are set from these, so that they
// hold still while the user steps through time.
pub fn Analysis.extremes(self, measure: Measure) -> (Shift, Shift) {
  var least = 0, greatest = 0
  for found in @profiles {
    for level in 0..found.steps.size {
      sum = found.value(measure, level) else continue
      least = min(least, sum.shift)
      greatest = max(greatest, sum.shift)
    }
  }

  (least, greatest)
}
