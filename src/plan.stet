// Reads the response plan's triggers from a CSV file.
import csv
import ./borehole { Borehole }
import ./layer { Layer }
import ./records { cell }
import ./trigger { Days, Trigger }
import ./units { Metres, Millimetres, Shift }

const columns: List<Text> = ["borehole", "top", "bottom", "days", "amber", "red"]

type Whole = Decimal(0)

pub type Problem =
  | no_borehole(Text)
  | bad_depth(Text)
  | no_depth(Text)
  | past_bottom(Text, Int)
  | bad_days(Text)
  | bad_levels

pub data BadTrigger { line: Int, problem: Problem }

pub BadTrigger is Shown {
  fn text(self) -> LogLine {
    reason: LogLine = match @problem {
      :no_borehole(name) => "there's no borehole {name}"
      :bad_depth(text) => "{text} isn't a depth in metres, in whole millimetres"
      :no_depth(name) => "borehole {name} has no depth in this range"
      :past_bottom(name, depth) =>
        "the range passes borehole {name}'s fixed bottom, at {units.metres(depth)} m"
      :bad_days(text) => "{text} isn't a whole number of days above zero"
      :bad_levels => "the levels have to be numbers, with amber above zero and no more than red"
    }

    "line {@line}: {reason}"
  }
}

// Returns each borehole's triggers, in the file's order.
pub fn read(text: Str, holes: [Borehole]) -> List<List<Trigger>> {
  var by_hole = holes.map(_ => List<Trigger>())
  records.for_each_row(text, columns, row => {
    name: Text = cell(row, "borehole").trim()
    if name != "*" and not holes.any(hole => hole.name == name) {
      fail BadTrigger { line: row.line, problem: :no_borehole(name) }
    }

    for at, hole in holes {
      if name == "*" or name == hole.name { by_hole[at].push(trigger_in(row, hole)) }
    }
  })

  by_hole
}

fn trigger_in(row: csv.Reader, hole: Borehole) -> Trigger {
  (layer, days) = (range_in(row, hole), days_in(row))
  match (shift_in(row, "amber"), shift_in(row, "red")) {
    (some(amber), some(red)) if 0 < amber <= red => Trigger { layer, days, amber, red }
    else => fail BadTrigger { line: row.line, problem: :bad_levels }
  }
}

fn range_in(row: csv.Reader, hole: Borehole) -> Layer {
  fixed_bottom = hole.fixed_bottom()
  top = depth_in(row, "top") else 0
  bottom = depth_in(row, "bottom") else fixed_bottom
  if bottom > fixed_bottom {
    fail BadTrigger { line: row.line, problem: :past_bottom(hole.name, fixed_bottom) }
  }

  layer.within(hole, top, bottom)
    else fail BadTrigger { line: row.line, problem: :no_depth(hole.name) }
}

// It may be deeper than any reading can be, since the fixed bottom is.
fn depth_in(row: csv.Reader, column: Str) -> Int? {
  text = cell(row, column)
  if text.is_blank() { return none }
  if Metres.read(text.trim()) is some(depth) and depth.units >= 0 { return depth.units }
  fail BadTrigger { line: row.line, problem: :bad_depth(text) }
}

fn days_in(row: csv.Reader) -> Days? {
  text = cell(row, "days")
  if text.is_blank() { return none }
  if Whole.read(text.trim()) is some(days) and days.units > 0 { return days.units }
  fail BadTrigger { line: row.line, problem: :bad_days(text) }
}

fn shift_in(row: csv.Reader, column: Str) -> Shift? {
  Millimetres.from_float(try cell(row, column).trim().to_float(), :half_even)?.units
}
