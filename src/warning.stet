// Which movement warnings there are as of one survey, and their order.
import ./analysis { Analysis }
import ./layer { Layer }
import ./zones { Zone }

pub type Warning = zone(Zone) | slip(Layer)

fn Warning.layer(self) -> Layer {
  match self {
    :zone(zone) => zone.layer
    :slip(levels) => levels
  }
}

// From the top down.
pub fn slips(study: Analysis, at: Size) -> List<Layer> {
  // Every sudden slip is listed, however doubtful the survey that shows it.
  claim is_permutation(
    result,
    zones.unconfirmed(
      study.profiles[at].steps,
      study.hole.interval,
      study.settings.advance,
      study.zones,
    ),
  )

  steps = study.profiles[at].steps
  zones.unconfirmed(steps, study.hole.interval, study.settings.advance, study.zones).reversed()
}

// The largest recent movement comes first. Ties keep the order that they have in Findings.
pub fn ranked(study: Analysis, at: Size) -> List<Warning> {
  // Every zone and every slip has its warning in every survey, however doubtful that survey is.
  claim result.size == study.zones.size + slips(study, at).size
  claim every zone in study.zones { result.has(:zone(zone)) }
  claim every slip in slips(study, at) { result.has(:slip(slip)) }

  // Wherever the list is cut, nothing that's left out has moved more lately than what's shown.
  claim every place, warning in result {
    every earlier in 0..place {
      result[earlier].layer().recent_movement(study.hole.value, at)
        >= warning.layer().recent_movement(study.hole.value, at)
    }
  }

  listed = study.zones.reversed().map(zone => Warning.zone(zone))
    + slips(study, at).map(slip => Warning.slip(slip))
  listed.sorted_by(warning => -warning.layer().recent_movement(study.hole.value, at))
}
