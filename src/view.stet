// What the screen shows, and what each key does.
import extra/term_ui as ui
import ./survey { Survey }

pub fn show(boreholes: [(Text, List<Survey>)]) {
  for (name, surveys) in boreholes {
    ui.label("{name}: {surveys.size.with_noun("survey", "surveys")}")
  }

  if ui.is_pressed(:char('q'), help: "quit") { ui.quit() }
  ui.key_help()
}
