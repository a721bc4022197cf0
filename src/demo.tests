// The demo is noisy, and we know what was put in it, so it tests the analysis from end to end.
import ./analysis { Analysis }
import ./records { Records }

fn studies() -> List<Analysis> {
  var found = Records(25_000)
  found.add_file(readings())
  found.finish().map(hole => Analysis(hole))
}

test "the zones that were put in are found, and no others" {
  expect studies().map(study => study.zones.map(zone => zone.layer.span(study.whole)).join(", "))
    == ["22.0–23.5 m", "", "17.5–19.0 m, 5.5–7.0 m"]
}

test "the faults that were put in are suspected, and no others" {
  suspects =
    studies().map(study => List.filled_by(quarters, at => at).filter(at => study.is_suspect(at)))
  expect suspects[0] == [9, 23, 31] and suspects[2] == [12]
  expect suspects[1] == [18, 19, 20, 21, 22, 23, 24, 25, 26]
}
