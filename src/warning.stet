// Which movement warnings there are as of one survey, and their order.
import ./analysis { Analysis }
import ./layer { Layer, is_all_read }
import ./slip { Slip, stays_unread }
import ./zones { Zone }

pub type Warning = zone(Zone) | slip(Slip)

pub fn Warning.layer(self) -> Layer {
  match self {
    :zone(zone) => zone.layer
    :slip(slip) => slip.layer
  }
}

// This survey's slips, and then those that are kept from earlier ones. Each kind is from the top
// down, and then the older first.
pub fn slips(study: Analysis, at: Size) -> List<Slip> {
  require at < study.hole.surveys.size

  // A slip stays listed until a survey reads its whole layer again, however doubtful either is.
  claim every seen in 0..=at {
    every levels in study.slips_in(seen) {
      result.has(Slip { layer: levels, seen }) == stays_unread(study.whole.value, levels, seen, at)
    }
  }

  // If the survey that does is a spot check which confirms it, its own slips cover that layer.
  claim every seen in 0..at {
    every levels in study.slips_in(seen) {
      if stays_unread(study.whole.value, levels, seen, at - 1)
          and is_all_read(study.whole.value, levels, study.whole.surveys[at])
          and study.basis().outlasts(levels, at) {
        every level in levels.low..=levels.high {
          any own in study.slips_in(at) { own.has(level) }
        }
      }
    }
  }

  // Nothing else is listed.
  claim every slip in result {
    slip.seen <= at and study.slips_in(slip.seen).has(slip.layer)
  }

  study.basis()
    .listed(at, study.carried_slips[at])
    .sorted_by(slip => (slip.seen != at, -slip.layer.high, slip.seen))
}

// The largest recent movement comes first. Ties keep the order that they have in Findings.
pub fn ranked(study: Analysis, at: Size) -> List<Warning> {
  // Every zone and every slip has its warning in every survey, however doubtful that survey is.
  claim result.size == study.zones.size + slips(study, at).size
  claim every zone in study.zones { result.has(:zone(zone)) }
  claim every slip in slips(study, at) { result.has(:slip(slip)) }

  // Wherever the list is cut, nothing that's left out has moved more lately than what's shown.
  claim every place, warning in result {
    every earlier in 0..place {
      result[earlier].layer().recent_movement(study.whole.value, at)
        >= warning.layer().recent_movement(study.whole.value, at)
    }
  }

  listed = study.zones.reversed().map(zone => Warning.zone(zone))
    + slips(study, at).map(slip => Warning.slip(slip))
  listed.sorted_by(warning => -warning.layer().recent_movement(study.whole.value, at))
}
