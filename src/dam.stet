// Compares the boreholes, each as of its latest survey.
import ./alarm
import ./analysis { Analysis }
import ./trigger { Severity }
import ./warning

// `severity` is the worst trigger's, and is none without one. `size` orders those that are alike in
// that: it's that trigger's share of its red level, or else the first warning's recent movement.
pub data Standing { severity: Severity?, size: i128 }

pub fn Standing.new(study: Analysis) -> Standing {
  claim (result.severity is none) == study.triggers.is_empty()

  // No borehole is called Clear unless all its triggers have certain figures under amber.
  claim if result.severity == :clear {
    every watch in study.triggers {
      alarm.is_safe(study.hole.value, study.baseline, watch, study.hole.surveys.size - 1)
    }
  }

  latest = study.hole.latest()
  if study.alarms_at(latest).first() is some(worst) {
    return Standing { severity: worst.severity, size: worst.share() }
  }

  first = warning.ranked(study, latest).first() else return Standing { severity: none, size: 0 }
  Standing { severity: none, size: first.layer().recent_movement(study.whole, latest) }
}

table rank(severity: Severity?) -> Int {
  some(:red)     => 0
  some(:amber)   => 1
  some(:unknown) => 2
  none           => 3
  some(:clear)   => 4
}

spec fn is_worse(one: Severity?, other: Severity?) -> Bool {
  one != other and match one {
    some(:red) => true
    some(:amber) => other != :red
    some(:unknown) => other is none | some(:clear)
    none => other == :clear
    some(:clear) => false
  }
}

// The boreholes' positions, worst first. Ties keep their order.
pub fn order(standings: [Standing]) -> List<Size> {
  // Every borehole has one entry, and none comes after one at a better level.
  claim result.size == standings.size and every at in 0..standings.size { result.has(at) }
  claim every place, at in result {
    every earlier in 0..place {
      not is_worse(standings[at].severity, standings[result[earlier]].severity)
    }
  }

  positions = List.filled_by(standings.size, at => Size(at))
  positions.sorted_by(at => (rank(standings[at].severity), -standings[at].size))
}
