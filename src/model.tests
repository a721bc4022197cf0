// Compares the figures on each page with a plain model, from a generated file to the screen. The
// model shares no code with the program, and has to stay that way.
import ./app { App }
import ./borehole { Interval }
import ./samples
import ./sessions {
  body_of, body_row, frame_after, heading_row, home, lines_after, page_down, page_row, squeezed,
}
import ./sites

// A position among the five surveys, or among the five depths from the bottom up.
type Place = Int where 0 <= it <= 4

type Recorded = Int where -999 <= it <= 999
type Decimals = Int where 0 <= it <= 99

// Most pairs are whole, so that plenty of figures are certain.
data Cell { a0: Recorded, a180: Recorded, decimals: (Decimals, Decimals), luck: u8 }

fn Cell.is_whole(self) -> Bool { @luck % 8 != 1 and @luck % 64 is not 2 | 3 }

// Two kinds are a logger's error codes, and four only come close to one.
fn Cell.hundredths(self) -> (Int, Int) {
  (a0, a180) = (100 * @a0 + @decimals.0, 100 * @a180 + @decimals.1)
  match @luck % 64 {
    2 => (-999_900, -999_900)
    3 => (999_900, 999_900)
    4 => (-999_900, 999_900)
    5 => (-999_900, a180)
    6 => (a0, 999_900)
    7 => (999_901, 999_901)
    else => (a0, a180)
  }
}

// These two are in hundredths.
fn Cell.difference(self) -> Int { @hundredths().0 - @hundredths().1 }

fn Cell.checksum(self) -> Int { @hundredths().0 + @hundredths().1 }

fn with_decimals(hundredths: Int) -> Text { (F64(hundredths) / 100.0).to_fixed(2) }

fn Cell.texts(self) -> (Text, Text) {
  (a0, a180) = @hundredths()
  (with_decimals(a0), if @luck % 8 == 1 { "ERR" } else { with_decimals(a180) })
}

table Spacing | millimetres: Interval {
  close       | 250
  usual       | 500
  wide        | 1000
}

table Wait     | days: Int {
  month        | 30
  same_day     | 0
  next_day     | 1
  under_a_year | 334
  about_a_year | 335
}

// The readings, and where the user goes. The bracket runs from `anchor` to `cursor`. If the bottom
// is named, it's the foot of `lowest`.
data Model {
  cells: [[Cell; 5]; 5],
  waits: [Wait; 4],
  spacing: Spacing,
  baseline: Place,
  overlay: Place,
  at: Place,
  anchor: Place,
  cursor: Place,
  lowest: Place,
  is_bottom_named: Bool,
}

// Every model is tried with a named bottom and without one.
fn Model.either_way(self) -> Model {
  if each(false, true) {
    anchor = max(@anchor, @lowest)
    return Model { ..self, is_bottom_named: true, anchor, cursor: max(@cursor, @lowest) }
  }

  Model { ..self, is_bottom_named: false, lowest: 0 }
}

fn Model.day(self, at: Int) -> Int { @waits[..at].sum(wait => wait.days) }

fn Model.name(self, at: Int) -> Text { "{samples.day(@day(at))} s{at}" }

fn Model.depth(self, level: Int) -> Text {
  (F64((5 - level) * @spacing.millimetres) / 1000.0).to_fixed(2).trim_suffix("0")
}

fn Model.opened(self) -> App {
  var file = "borehole,date,survey,depth,a0,a180\n"
  for at, row in @cells {
    for level, cell in row {
      (a0, a180) = cell.texts()
      file.add("A,{samples.day(@day(at))},s{at},{@depth(level)},{a0},{a180}\n")
    }
  }

  bottom: List<Text> = if @is_bottom_named { ["A={@depth(@lowest - 1)}"] } else { [] }
  var state = sites.from_files(file, bottom: bottom)
  for keys in [
    "{home}{"l".repeat(@overlay)} ",
    "{home}{"l".repeat(@baseline)}b",
    "{home}{"l".repeat(@at)}",
    "{page_down}{"k".repeat(@anchor - @lowest)}[",
    "{page_down}{"k".repeat(@cursor - @lowest)}]",
  ] {
    _ = lines_after(edit state, keys)
  }

  state
}

// `mark` is a question mark if it's uncertain.
data Moved { millimetres: F64, mark: Text }

fn Moved.text(self) -> Text {
  digits = @millimetres.abs().to_fixed(1)
  sign = if digits == "0.0" { "" } else if @millimetres < 0.0 { "-" } else { "+" }
  "{sign}{digits}{@mark}"
}

fn Model.moved(self, from: Int, to: Int, low: Int, high: Int) -> Moved? {
  var change = 0, missed = 0
  for level in low..=high {
    was = @cells[from][level]
    now = @cells[to][level]
    if was.is_whole() and now.is_whole() {
      change += now.difference() - was.difference()
    } else {
      missed += 1
    }
  }

  if missed > high - low { return none }
  Moved {
    millimetres: F64(change * @spacing.millimetres) / 5_000_000.0,
    mark: if missed > 0 { "?" } else { "" },
  }
}

fn Model.total(self, at: Int, level: Int) -> Text {
  @moved(@baseline, at, @lowest, level)?.text() else "0.0?"
}

fn Model.step(self, at: Int, level: Int) -> Text {
  @moved(@baseline, at, level, level)?.text() else "?"
}

fn Model.in_bracket(self, from: Int, to: Int) -> Moved? {
  @moved(from, to, min(@anchor, @cursor), max(@anchor, @cursor))
}

fn Model.rate(self, from: Int, to: Int) -> Text? {
  days = @day(to) - @day(from)
  if days == 0 { return none }
  moved = try @in_bracket(from, to)
  yearly = Moved { ..moved, millimetres: moved.millimetres * 365.25 / F64(days) }
  "{yearly.text()} mm/yr"
}

fn Model.rate_over(self, days: Int) -> Text? {
  var from: Int = @at
  while from > 0 and @day(@at) - @day(from) < days { from -= 1 }
  @rate(from, @at)
}

// Nothing wraps or is cut short on a screen of this size.
const roomy = (120, 30)

// Each depth has a row to itself.
fn from_top(level: Int) -> Int { 4 - level }

test "every page names the baseline that its cursor and bracket are measured from" (drawn: Model) {
  model = drawn.either_way()
  var state = model.opened()
  span = "{model.depth(max(model.anchor, model.cursor))}–{model.depth(min(model.anchor, model.cursor) - 1)} m"
  moved = model.in_bracket(model.baseline, model.at).map(sum => "{sum.text()} mm") else "not read"
  rate = model.rate_over(335).map(yearly => ", {yearly}") else ""
  under_cursor = "At {model.depth(model.cursor)} m: {model.total(model.at, model.cursor)} mm,"
  bottom = if model.is_bottom_named { " Bottom {model.depth(model.lowest - 1)} m" } else { "" }
  for page in 1..=5 {
    lines = lines_after(edit state, "{page}", roomy)
    expect lines[heading_row]
      == "A (1/1) Survey {model.name(model.at)} ({model.at + 1}/5) Baseline {model.name(model.baseline)}{bottom}"
    expect lines.any(line => line.starts_with(under_cursor))
    expect lines.has("Bracket {span}: {moved}{rate}")
  }
}

test "the map has the model's figures, and shades only the certain ones" (drawn: Model) {
  model = drawn.either_way()
  var state = model.opened()
  for is_total in [true, false] {
    zoomed = lines_after(edit state, "z", roomy)
    shaded = lines_after(edit state, "z", roomy)
    for level in model.lowest..5 {
      figures = List.filled_by(5, at => if is_total {
        model.total(at, level)
      } else {
        model.step(at, level)
      })

      expect zoomed[body_row + from_top(level)].starts_with(model.depth(level))
      expect zoomed[body_row + from_top(level)].ends_with(" {figures.join(" ")}")

      glyphs = shaded[body_row + from_top(level)].char_list()
      for column, glyph in glyphs.last_items(5 * 11) {
        expect (glyph == '?') == figures[column / 11].ends_with("?")
      }
    }

    _ = lines_after(edit state, "m")
  }
}

test "the profiles have the model's figures, and its uncertain depths" (drawn: Model) {
  model = drawn.either_way()
  var state = model.opened()
  lines = lines_after(edit state, "2", roomy)
  for at in [model.at, model.overlay] {
    expect lines.any(line => line.ends_with("{model.name(at)} {model.total(at, model.cursor)}"))
  }

  // The legend takes the last quarter of each line.
  alone = frame_after(edit state, "c", roomy).text().lines()
  for level in model.lowest..5 {
    expect alone[page_row + from_top(level)].char_list().first_items(90).has('?')
      == model.total(model.at, level).ends_with("?")
  }
}

test "the rates are the model's, and their chart is uncertain where it is" (drawn: Model) {
  model = drawn.either_way()
  var state = model.opened()
  lines = lines_after(edit state, "3", roomy)
  latest = model.rate_over(1) else "unknown"
  past_year = model.rate_over(335) else "unknown"
  overall = model.rate(model.baseline, model.at) else "unknown"
  expect lines.has("Latest {latest} Past year {past_year} Overall {overall}")

  // The cursor is a plus sign if it's certain. The scale takes the first nine columns.
  is_certain = model.in_bracket(model.baseline, model.at)?.mark == ""
  chart = body_of(frame_after(edit state, "", roomy).text().lines())[..18]
  expect chart.any(line => line.pad_end(9).char_list()[9..].has('+')) == is_certain
}

test "the table has the file's readings, and the model's figures" (drawn: Model) {
  model = drawn.either_way()
  var state = model.opened()
  lines = lines_after(edit state, "4", roomy)
  for level, cell in model.cells[model.at] {
    (a0, a180) = cell.texts()
    (base_a0, base_a180) = model.cells[model.baseline][level].texts()
    checksum = if cell.is_whole() {
      sign = if cell.checksum() > 0 { "+" } else { "" }
      "{sign}{with_decimals(cell.checksum()).without_trailing_zeros()}"
    } else {
      ""
    }

    row = "{model.depth(level)} {a0} {a180} {checksum} {base_a0} {base_a180}"
    if level < model.lowest {
      expect lines[body_row + from_top(level)].strip_prefix("{squeezed(row)} ")
        is some("below the bottom" | "odd checksum" | "odd in baseline")
      continue
    }

    figures = "{model.step(model.at, level)} {model.total(model.at, level)}"
    expect "{lines[body_row + from_top(level)]} ".starts_with("{squeezed(row)} {figures} ")
  }
}
