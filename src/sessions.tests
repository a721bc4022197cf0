// A Session runs the view with no terminal.
import extra/term_ui as ui
import extra/tui
import ./app { App, Page }
import ./demo
import ./sites
import ./view

pub const home = "\x1b[H"
pub const up = "\x1b[A"
pub const down = "\x1b[B"
pub const page_up = "\x1b[5~"
pub const page_down = "\x1b[6~"

// Enough to take the cursor to the foot of a 40 m hole.
pub const to_the_foot: Text = page_down.repeat(9)

const usual_size = (80, 24)

// The rows of a screen of that size.
pub const heading_row = 0
pub const page_row = 2
pub const body_row = 3     // Most pages have a row of titles or marks above this.
pub const cursor_row = 17  // Without triggers, the cursor's line is in the alarm's row.
pub const alarm_row = 18
pub const columns_row = 19  // It has the titles of Movement and Instrument.
pub const warning_row = 20

// The two columns' titles and lines, and the hints about keys, at any size.
const rows_under_page = 5

// From the page's first row down to the two columns.
pub fn page_of<T>(lines: [T]) -> [T] { lines[page_row..lines.size - rows_under_page] }

pub fn body_of<T>(lines: [T]) -> [T] { lines[body_row..lines.size - rows_under_page] }

// The three rows in which Movement and Instrument are side by side.
pub fn warnings_of<T>(lines: [T]) -> [T] { lines[warning_row..warning_row + 3] }

pub fn key_for(wanted: Page) -> Text { "{Int(wanted) + 1}" }

pub fn frame_after(edit state: App, typed: Str, size: (Int, Int) = usual_size) -> tui.Frame {
  var session = ui.Session.new(size)
  session.send_keys(typed)
  session.render((edit provider) => with ui.View = edit provider { view.show(edit state) })
}

// The screen's lines, with each run of spaces made one.
pub fn lines_after(edit state: App, typed: Str, size: (Int, Int) = usual_size) -> List<Text> {
  frame_after(edit state, typed, size).text().lines().map(line => squeezed(line))
}

// Starts the program afresh on a file of readings.
pub fn file_after(readings: Str, typed: Str) -> List<Text> {
  var state = sites.from_files(readings)
  lines_after(edit state, typed)
}

pub fn demo_after(typed: Str) -> Text { file_after(demo.readings(), typed).join("\n") }

// The trigger's line.
pub fn alarm_after(edit state: App, typed: Str) -> Text {
  lines_after(edit state, typed)[alarm_row]
}

// The heading of the Movement column, and then its lines.
pub fn movement_after(edit state: App, typed: Str, columns: Size = 80) -> List<Text> {
  screen = frame_after(edit state, typed, (columns, usual_size.1)).text().replace("─", " ")
  halves = screen.lines()[columns_row..warning_row + 3]
    .map(line => line.chars.map(c => "{c}").first_items(columns / 2).join(""))
  halves.map(half => squeezed(half)).filter(half => not half.is_empty())
}

pub fn squeezed(line: Str) -> Text { line.words().list().join(" ") }
