// The limits that the command line can change, which are the same for every borehole.
import ./probe
import ./units { Constant, Shift, Sine }

pub data Settings {
  constant: Constant = units.usual_constant,
  advance: Shift = units.millimetre / 2,    // Three shifts this large make a zone.
  tolerance: Sine = probe.usual_tolerance,  // A checksum may move this far.
}
