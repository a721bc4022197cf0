// Compares the movement warnings with a plain model, from a generated file to the screen. The model
// shares no code with the program, and has to stay that way.
import random
import /src/app { App }
import /src/samples
import /src/sessions { lines_after, movement_after, page_of }
import /src/sites

// Row n is at n half-metres. Only these move or are missed, so most of any row's neighbours are
// still, and it stands out by just what it has moved.
const moving_rows: List<Int> = [10, 11, 12, 14, 15, 17, 19, 21]
const deepest_row = 31

// A position among the six surveys.
type Place = Int where 0 <= it <= 5

// The range is small, so that ties are common.
type WholeMillimetres = Int where -3 <= it <= 3

data Cell { moved: WholeMillimetres, luck: u8 }

fn Cell.is_read(self) -> Bool { @luck % 8 is not 1 | 2 }

fn Cell.is_offset(self) -> Bool { @luck % 8 == 3 }

fn Cell.readings(self) -> Text? {
  match @luck % 8 {
    1 => none
    2 => "{50 * @moved},ERR"
    3 => "{100 + 50 * @moved},{100 - 50 * @moved}"
    else => "{50 * @moved},{-50 * @moved}"
  }
}

table Wait     | days: Int {
  half_a_year  | 180
  same_day     | 0
  next_day     | 1
  under_a_year | 334
  about_a_year | 335
}

data Model { cells: [[Cell; 8]; 6], waits: [Wait; 5], baseline: Place }

fn Model.cell(self, at: Int, row: Int) -> Cell {
  moving_rows.find(row).map(column => @cells[at][column]) else Cell { moved: 0, luck: 0 }
}

fn Model.day(self, at: Int) -> Int { @waits[..at].sum(wait => wait.days) }

fn depth(row: Int) -> Text { (F64(row) / 2.0).to_fixed(1) }

fn Model.opened(self) -> App {
  var file = "borehole,date,survey,depth,a0,a180\n"
  for at in 0..6 {
    for row in 1..=deepest_row {
      readings = @cell(at, row).readings() else continue
      file.add("A,{samples.day(@day(at))},s{at},{depth(row)},{readings}\n")
    }
  }

  var state = sites.from_files(file)
  state.viewer().go_to(@baseline)
  _ = lines_after(edit state, "b")
  state
}

// The lines of Findings that have this mark. The screen is tall enough for them all.
fn in_findings(edit state: App, mark: Str) -> List<Text> {
  page_of(lines_after(edit state, "5", (80, 50))).filter(line => line.starts_with(mark))
}

// The rows of the span that a warning names.
fn rows_in(warning: Str) -> List<Int> {
  span = warning.words().first_where(word => word.contains("–")) else panic("it has a span")
  ends = span.split_text("–").map(end => end.to_float() else panic("it's a depth"))
  moving_rows.filter(row => ends[0] <= F64(row) / 2.0 < ends[1])
}

fn Model.recent_movement(self, at: Int, row: Int) -> Int {
  readers = List.filled_by(at + 1, one => one).filter(one => @cell(one, row).is_read())
  end = readers.last() else return 0
  start = readers.filter(one => @day(one) + 335 <= @day(end)).max() else readers[0]
  (@cell(end, row).moved - @cell(start, row).moved).abs()
}

fn expect_order(model: Model) {
  var state = model.opened()
  for at in 0..6 {
    state.viewer().go_to(at)
    var left = in_findings(edit state, "▲")
    expect left.map(zone => rows_in(zone)).is_sorted()
    left += in_findings(edit state, "△")

    // No line is cut short at this width.
    column = movement_after(edit state, "{at % 5 + 1}", columns: 120)
    for line in 1..=min(left.size, 3) {
      moves = left.map(warning => rows_in(warning).sum(row => model.recent_movement(at, row)))
      first = moves.find_where(moved => moved == moves.max()) else panic("one is the largest")
      expect column[line] == left[first].cut_text(", confirmed").0.cut_text(", last read").0
      _ = left.remove(first)
    }

    expect column[0]
      == if left.is_empty() { "Movement" } else { "Movement ({left.size} more in Findings)" }
  }
}

fn Model.step(self, at: Int, row: Int) -> Int { @cell(at, row).moved - @cell(@baseline, row).moved }

// The rows of each slip that one survey shows. Three advances are 1.5 mm.
fn Model.slips(self, at: Int, in_zones: [Int], standing: [List<Int>]) -> List<List<Int>> {
  var runs = List<List<Int>>()
  for row in moving_rows {
    if not @cell(at, row).is_read() or not @cell(@baseline, row).is_read() { continue }
    if in_zones.has(row) { continue }
    if @step(at, row).abs() < 2 and not standing.any(rows => rows.has(row)) { continue }
    if not runs.any(run => run.has(row - 1)) { runs.push([]) }
    runs[runs.size - 1].push(row)
  }

  runs.flat_map(run => @kept_apart(at, run, standing))
}

// Rows whose checksums have changed aren't summed with sound ones that went the other way.
fn Model.kept_apart(self, at: Int, run: [Int], standing: [List<Int>]) -> List<List<Int>> {
  parts = run.chunks_by(row => @cell(at, row).is_offset() != @cell(@baseline, row).is_offset())
  signs = parts.map(rows => rows.sum(row => @step(at, row)).sign())
  var apart: List<List<Int>> = [[]]

  // A part that hasn't moved stays with the one under it.
  for place, rows in parts {
    under = signs[place..].first_where(sign => sign != 0) else 0
    turns = place > 0 and signs[place - 1] * under < 0
    if turns and not standing.any(slip => slip.has(rows[0] - 1) and slip.has(rows[0])) {
      apart.push([])
    }

    apart[apart.size - 1].extend(rows)
  }

  apart
}

// A survey has read a listed slip's rows, but missed one within 5 m, and finds it still out.
fn Model.confirms(self, at: Int, rows: [Int]) -> Bool {
  missed = moving_rows.filter(row => not @cell(at, row).is_read())
  not rows.any(row => missed.has(row))
    and rows.any(row => missed.any(gap => (gap - row).abs() <= 10))
    and rows.any(row => @step(at, row).abs() >= 2)
}

fn Model.slip_line(self, at: Int, seen: Int, rows: [Int]) -> Text {
  net = rows.sum(row => @step(seen, row))
  kind = if rows.any(row => @step(seen, row).abs() > 2 * net.abs()) { "Bulge" } else { "Watch" }
  start = "△ {kind} {depth(rows[0])}–{depth(rows[0] + rows.size)} m:"
  figure = "{if net > 0 { "+" } else { "" }}{net}.0 mm"
  if seen == at { return "{start} {figure}" }
  "{start} was {figure}, last read {samples.day(@day(seen))} s{seen}"
}

fn expect_slips(model: Model) {
  var state = model.opened()
  in_zones = in_findings(edit state, "▲").flat_map(zone => rows_in(zone))
  var kept = List<(Int, List<Int>)>()
  for at in 0..6 {
    standing = kept.map(((_, rows)) => rows).filter(rows => model.confirms(at, rows))
    kept.retain(((_, rows)) => rows.any(row => not model.cell(at, row).is_read()))
    kept.sort_by(((seen, rows)) => (rows[0], seen))
    kept = model.slips(at, in_zones, standing).map(rows => (at, rows)) + kept

    state.viewer().go_to(at)
    expect in_findings(edit state, "△")
      == kept.map(((seen, rows)) => model.slip_line(at, seen, rows))
  }
}

test "the three warnings that have moved most lately are shown, and the rest counted" (
  model: Model,
) {
  expect_order(model)
}

test "a slip is listed until its whole layer is read again, and stands after a spot check" (
  model: Model,
) {
  expect_slips(model)
}

// Most cells of a generated model are still, so it seldom has a zone, or kept slips that overlap.
test "the order and the slips are the model's when every cell is drawn evenly" {
  var rng = random.new(u64(each(0..40)))
  var model = Model {
    cells: [[Cell { moved: 0, luck: 0 }; 8]; 6],
    waits: [Wait.same_day; 5],
    baseline: Place(rng.below(6)),
  }

  for edit wait in model.waits { wait = Wait.all[rng.below(Wait.all.size)] }
  for edit cells in model.cells {
    for edit cell in cells {
      cell = Cell { moved: WholeMillimetres(rng.below(7) - 3), luck: u8(rng.below(8)) }
    }
  }

  expect_order(model)
  expect_slips(model)
}
