// What the screen shows, and what each key does.
import extra/term_ui as ui
import ./borehole { Borehole }
import ./units

pub fn show(boreholes: [Borehole]) {
  for hole in boreholes { ui.label("{hole.name}: {units.metres(hole.depths[0])} m") }
  if ui.is_pressed(:char('q'), help: "quit") { ui.quit() }
  ui.key_help()
}
