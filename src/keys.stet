// What each key does.
import extra/tui { Key }
import ./app { App, Page }

const rows_in_page = 10
const entries_in_page = 5

pub const help: List<(Text, Text)> = [
  ("1-6 Tab", "choose a page"),
  ("↑ ↓ PgUp PgDn", "move through depth or entries (also k j)"),
  ("← → Home End", "move through time (also h and l)"),
  ("Enter", "on the Dam page, open this borehole's Map"),
  ("n p", "next or previous borehole"),
  ("b", "make this survey the baseline"),
  ("Space", "overlay this survey, or take it off"),
  ("y", "overlay the last survey of each year"),
  ("[ ]", "start and end a bracket around a layer"),
  ("w", "bracket the next zone with a warning"),
  ("e", "go to the next suspect survey"),
  ("c", "clear the overlays and the bracket"),
  ("m", "displacement, or shift per interval"),
  ("z", "whole hole, or a row for each depth"),
  ("+ -", "narrow or widen the scale"),
  ("q", "quit"),
]

pub table hint(page: Page) -> Str {
  :map      => "z zoom  m measure  b baseline"
  :profiles => "Space overlay  y years  m measure"
  :rate     => "[ ] bracket  w next zone"
  :readings => "e next suspect  b baseline"
  :findings => "e next suspect  w next zone"
  :dam      => "Enter open its Map"
}

// Returns false if the key means nothing.
pub fn press(edit state: App, key: Key) -> Bool {
  is_known =
    (state.page == :dam and press_on_dam(edit state, key)) or press_anywhere(edit state, key)

  // No other page shows what's under a named bottom, so there the cursor would be out of sight.
  if state.page != :readings { state.viewer().keep_above_bottom() }
  is_known
}

fn press_anywhere(edit state: App, key: Key) -> Bool {
  match key {
    :up | :char('k') => state.viewer().move_down(-1)
    :down | :char('j') => state.viewer().move_down(1)
    :page_up => state.viewer().move_down(-rows_in_page)
    :page_down => state.viewer().move_down(rows_in_page)
    :left | :char('h') => state.viewer().move_later(-1)
    :right | :char('l') => state.viewer().move_later(1)
    :home => state.viewer().go_to(0)
    :end => state.viewer().go_to(state.viewer().hole().latest())
    :char('e') => state.viewer().go_to_next_suspect()
    :char('b') => state.viewer().use_as_baseline()
    :char(' ') => state.viewer().toggle_overlay()
    :char('y') => state.viewer().overlay_years()
    :char('c') => state.viewer().clear_marks()
    :char('[') => state.viewer().open_bracket()
    :char(']') => state.viewer().close_bracket()
    :char('w') => state.viewer().bracket_next_zone()
    :char('n') => state.move_to_borehole(1)
    :char('p') => state.move_to_borehole(-1)
    :char('m') => state.switch_measure()
    :char('z') => state.is_zoomed = not state.is_zoomed
    :char('+') | :char('=') => state.change_gain(1)
    :char('-') => state.change_gain(-1)
    :char('?') => state.shows_help = true
    :tab => state.page = Page.all[(Int(state.page) + 1) % Page.all.size]
    :char(typed) if typed.to_digit(10) is some(number) and Page.all.get(number - 1) is some(page) =>
      state.page = page
    else => return false
  }

  true
}

fn press_on_dam(edit state: App, key: Key) -> Bool {
  match key {
    :up | :char('k') => state.move_to_entry(-1)
    :down | :char('j') => state.move_to_entry(1)
    :page_up => state.move_to_entry(-entries_in_page)
    :page_down => state.move_to_entry(entries_in_page)
    :enter => state.open_entry()
    else => return false
  }

  true
}
