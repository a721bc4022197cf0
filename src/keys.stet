// What each key does.
import extra/tui { Key }
import ./app { App, Page }

const rows_in_page = 10

// Returns false if the key means nothing.
pub fn press(edit state: App, key: Key) -> Bool {
  match key {
    :up | :char('k') => state.viewer().move_down(-1)
    :down | :char('j') => state.viewer().move_down(1)
    :page_up => state.viewer().move_down(-rows_in_page)
    :page_down => state.viewer().move_down(rows_in_page)
    :left | :char('h') => state.viewer().move_later(-1)
    :right | :char('l') => state.viewer().move_later(1)
    :home => state.viewer().go_to(0)
    :end => state.viewer().go_to(state.viewer().hole().surveys.size - 1)
    :char('e') => state.viewer().go_to_next_suspect()
    :char('b') => state.viewer().use_as_baseline()
    :char(' ') => state.viewer().toggle_overlay()
    :char('y') => state.viewer().overlay_years()
    :char('c') => state.viewer().clear_marks()
    :char('[') => state.viewer().open_bracket()
    :char(']') => state.viewer().close_bracket()
    :char('w') => state.viewer().bracket_next_zone()
    :char('n') => state.move_to_borehole(1)
    :char('p') => state.move_to_borehole(-1)
    :char('m') => state.switch_measure()
    :char('z') => state.is_zoomed = not state.is_zoomed
    :char('+') | :char('=') => state.change_gain(1)
    :char('-') => state.change_gain(-1)
    :tab => state.page = Page.all[(Int(state.page) + 1) % Page.all.size]
    :char(typed) if typed.to_digit(10) is some(number) and Page.all.get(number - 1) is some(page) =>
      state.page = page
    else => return false
  }

  true
}
