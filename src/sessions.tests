// A Session runs the view with no terminal.
import extra/term_ui as ui
import extra/tui
import ./app { App, Page }
import ./demo
import ./sites
import ./view

pub const home = "\x1b[H"
pub const up = "\x1b[A"
pub const down = "\x1b[B"
pub const page_up = "\x1b[5~"
pub const page_down = "\x1b[6~"

pub fn key_for(wanted: Page) -> Text { "{Int(wanted) + 1}" }

pub fn frame_after(edit state: App, typed: Str, size: (Int, Int) = (80, 24)) -> tui.Frame {
  var session = ui.Session.new(size)
  session.send_keys(typed)
  session.render((edit provider) => with ui.View = edit provider { view.show(edit state) })
}

// The screen's lines, with each run of spaces made one.
pub fn lines_after(edit state: App, typed: Str, size: (Int, Int) = (80, 24)) -> List<Text> {
  frame_after(edit state, typed, size).text().lines().map(line => squeezed(line))
}

// Starts the program afresh on a file of readings.
pub fn file_after(readings: Str, typed: Str) -> List<Text> {
  var state = sites.from_files(readings)
  lines_after(edit state, typed)
}

pub fn demo_after(typed: Str) -> Text { file_after(demo.readings(), typed).join("\n") }

// The trigger's line.
pub fn alarm_after(edit state: App, typed: Str) -> Text { lines_after(edit state, typed)[18] }

// The heading of the Movement column, and then its lines.
pub fn movement_after(edit state: App, typed: Str, columns: Size = 80) -> List<Text> {
  screen = frame_after(edit state, typed, (columns, 24)).text().replace("─", " ")
  halves =
    screen.lines()[19..23].map(line => line.chars.map(c => "{c}").first_items(columns / 2).join(""))
  halves.map(half => squeezed(half)).filter(half => not half.is_empty())
}

pub fn squeezed(line: Str) -> Text { line.words().list().join(" ") }
