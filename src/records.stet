// Reads CSV files of readings, and gathers their rows into the surveys of each borehole.
import csv
import time { Date }
import ./borehole { Borehole, Interval }
import ./survey { Pair, Survey }
import ./units { Constant, Depth }

const required_columns: List<Text> = ["borehole", "date", "depth", "a0", "a180"]

pub type Problem =
  | missing_column(Text)
  | no_borehole
  | bad_date(Text)
  | bad_depth(Text)
  | repeated_depth(Depth)

pub data BadLine { line: Int, problem: Problem }

pub BadLine is Shown {
  fn text(self) -> LogLine {
    reason: LogLine = match @problem {
      :missing_column(name) => "there's no column called {name}"
      :no_borehole => "the borehole has no name"
      :bad_date(text) => "{text} isn't a date such as 2026-03-31"
      :bad_depth(text) => "{text} isn't a depth from 0 to 2000 metres, in whole millimetres"
      :repeated_depth(depth) =>
        "this survey already has {units.metres(depth)} m (label a repeat in a survey column)"
    }

    "line {@line}: {reason}"
  }
}

// Each borehole's surveys, by their date and label.
pub type Records { constant: Constant, boreholes: Map<Text, Map<(Date, Text), Survey>> = Map() }

pub fn Records.new(constant: Constant) -> Records { Records { constant } }

pub fn Records.add_file(edit self, text: Str) {
  for_each_row(text, required_columns, row => @add_row(row))
}

pub fn for_each_row<E>(text: Str, columns: [Text], handle: fn(csv.Reader) fails E) {
  var reader = csv.named_reader(text, ',')
  reader.rename_columns(name => name.trim().lower_ascii())
  for name in columns {
    if not reader.names.has(name) {
      fail BadLine { line: reader.line, problem: :missing_column(name) }
    }
  }

  while reader.next() {
    // Spreadsheets write an empty row as a line of commas.
    if not reader.row.all(value => value.is_blank()) { handle(reader) }
  }
}

pub fn cell(row: csv.Reader, column: Str) -> Text {
  row.get(column) else panic("the header has every required column")
}

fn Records.add_row(edit self, row: csv.Reader) {
  line = row.line
  name: Text = cell(row, "borehole").trim()
  if name.is_empty() { fail BadLine { line, problem: :no_borehole } }
  date = Date.parse(cell(row, "date").trim())
    else fail BadLine { line, problem: :bad_date(cell(row, "date")) }
  depth = units.parse_metres(cell(row, "depth"))
    else fail BadLine { line, problem: :bad_depth(cell(row, "depth")) }
  label: Text = (row.get("survey") else "").trim()
  pair = Pair(cell(row, "a0"), cell(row, "a180"), @constant)

  edit surveys = @boreholes.get_or_insert(name, Map())
  edit found = surveys.get_or_insert((date, label), Survey { date, label })
  if found.pairs.has(depth) { fail BadLine { line, problem: :repeated_depth(depth) } }
  found.pairs[depth] = pair
}

// Surveys of the same day stay in the files' order.
pub fn Records.finish(self, interval: Interval? = none) -> List<Borehole> {
  @boreholes.map((name, by_name) => {
    var surveys = by_name.values()
    surveys.sort_by(found => found.date)
    Borehole(name, surveys, interval)
  })
}
