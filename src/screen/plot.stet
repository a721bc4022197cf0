// A line chart in Braille characters, which have two columns and four rows of dots.
import extra/tui { Frame, Style }

pub const dots_across = 2
pub const dots_down = 4

const dot_bits: [[u8; 2]; 4] = [[0x01, 0x08], [0x02, 0x10], [0x04, 0x20], [0x40, 0x80]]
const blank_braille: u32 = 0x2800

// What a point can be trusted for. `off_scale` is drawn at the edge that it lies beyond.
pub table Ink | doubt: Int {
  solid       | 0
  off_scale   | 1
  uncertain   | 2
}

pub fn Ink.glyph(self, if_solid: Str) -> Text {
  match self {
    :solid => if_solid
    :uncertain => "?"
    :off_scale => "×"
  }
}

// In dots from the top left.
pub data Point { x: Int, y: Int, ink: Ink = :solid }

type Cell { dots: u8 = 0, ink: Ink = :solid, style: Style = Style {} }

pub type Plot { cells: Map<(Int, Int), Cell> = Map() }

pub fn Plot.new() -> Plot { Plot {} }

// Joins the points in order. A stretch has the ink of its more doubtful end.
pub fn Plot.trace_line(edit self, points: [Point], style: Style) {
  for at in 1..points.size {
    from = points[at - 1]
    to = points[at]
    ink = if from.ink.doubt > to.ink.doubt { from.ink } else { to.ink }
    length = max((to.x - from.x).abs(), (to.y - from.y).abs())
    for step in 1..length {
      x = part_way(from.x, to.x, step, length)
      y = part_way(from.y, to.y, step, length)
      @mark(Point { x, y, ink }, style)
    }
  }

  // A doubtful point goes last, so that a surer one in the same character can't cover it.
  for point in points.sorted_by(point => point.ink.doubt) { @mark(point, style) }
}

fn part_way(from: Int, to: Int, step: Int, length: Int) -> Int {
  from + (2 * (to - from) * step + length).floor_div(2 * length)
}

fn Plot.mark(edit self, point: Point, style: Style) {
  edit cell = @cells.get_or_insert((point.x / dots_across, point.y / dots_down), Cell {})
  if point.ink == :solid {
    cell.dots |= dot_bits[point.y % dots_down][point.x % dots_across]
  }

  cell.ink = point.ink
  cell.style = style
}

pub fn Plot.draw(self, edit frame: Frame, left: Int, top: Int) {
  for (column, row), cell in @cells {
    pattern = Char.of(blank_braille + cell.dots) else panic("every pattern is a character")
    frame.put(left + column, top + row, cell.ink.glyph("{pattern}"), cell.style)
  }
}
