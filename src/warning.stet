// Which movement warnings there are as of one survey, and their order.
import ./analysis { Analysis }
import ./slip { Slip }
import ./whole_hole { WholeLayer }
import ./zones { Zone }

pub type Warning = zone(Zone) | slip(Slip)

pub fn Warning.layer(self) -> WholeLayer {
  match self {
    :zone(zone) => zone.layer
    :slip(slip) => slip.layer
  }
}

// The largest recent movement comes first. Ties keep the order that they have in Findings.
pub fn ranked(study: Analysis, at: Size) -> List<Warning> {
  // Every zone and every slip has its warning in every survey, however doubtful that survey is.
  claim result.size == study.zones.size + study.slips.listed(at).size
  claim every zone in study.zones { result.has(:zone(zone)) }
  claim every slip in study.slips.listed(at) { result.has(:slip(slip)) }

  // Wherever the list is cut, nothing that's left out has moved more lately than what's shown.
  claim every place, warning in result {
    every earlier in 0..place {
      result[earlier].layer().recent_movement(study.whole, at)
        >= warning.layer().recent_movement(study.whole, at)
    }
  }

  listed = study.zones.reversed().map(zone => Warning.zone(zone))
    + study.slips.listed(at).map(slip => Warning.slip(slip))
  listed.sorted_by(warning => -warning.layer().recent_movement(study.whole, at))
}
