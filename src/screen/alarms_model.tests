// Compares the alarms with a plain model, from generated files to the screen. The model shares no
// code with the program, and has to stay that way.
import random
import /src/app { App }
import /src/samples
import /src/sessions { alarm_row, body_of, body_row, lines_after, page_row }
import /src/sites

// Row n is at n half-metres. A hole has four rows and five surveys.
type Row = Int where 1 <= it <= 4
type Place = Int where 0 <= it <= 4

// The ranges are small, so that ties are common.
type WholeMillimetres = Int where -3 <= it <= 3
type Limit = Int where 1 <= it <= 4

data Cell { moved: WholeMillimetres, luck: u8 }

fn Cell.is_read(self) -> Bool { @luck % 8 is not 1 | 2 }

// A rate over four years can be just at a level.
table Wait   | days: Int {
  four_years | 1461
  same_day   | 0
  a_year     | 365
  a_day_less | 364
}

data Rule { one_end: Row, other_end: Row, wait: Wait, amber: Limit, more_for_red: Place }

fn Rule.top(self) -> Int { min(@one_end, @other_end) }

fn Rule.bottom(self) -> Int { max(@one_end, @other_end) + 1 }

fn Rule.red(self) -> Int { @amber + @more_for_red }

fn Rule.is_rate(self) -> Bool { @wait.days > 0 }

// A survey with a faulty probe has the same tilts, and an offset.
data Hole {
  cells: [[Cell; 4]; 5],
  waits: [Wait; 4],
  faulty: [Bool; 5],
  baseline: Place,
  rules: [Rule; 3],
}

fn Hole.day(self, at: Int) -> Int { @waits[..at].sum(wait => wait.days) }

fn Hole.survey_name(self, at: Int) -> Text { "{samples.day(@day(at))} s{at}" }

fn depth(row: Int) -> Text { (F64(row) / 2.0).to_fixed(1) }

// Every survey reads row 5 too, which no trigger covers. The first has a line for every row, read
// or not, so that the hole has all its depths.
fn opened(holes: [Hole]) -> App {
  var readings = "", triggers = ""
  for name, hole in holes {
    for at, cells in hole.cells {
      offset = if hole.faulty[at] { 40 } else { 0 }
      start = "H{name},{samples.day(hole.day(at))},s{at}"
      readings.add("{start},2.5,{offset + 900 * at},{offset - 900 * at}\n")
      for above, cell in cells {
        if cell.luck % 8 == 1 and at > 0 { continue }
        a180 = if cell.is_read() { "{offset - 50 * cell.moved}" } else { "ERR" }
        readings.add("{start},{depth(above + 1)},{offset + 50 * cell.moved},{a180}\n")
      }
    }

    for rule in hole.rules {
      days = if rule.is_rate() { "{rule.wait.days}" } else { "" }
      triggers.add(
        "H{name},{depth(rule.top())},{depth(rule.bottom())},{days},{rule.amber},{rule.red()}\n"
      )
    }
  }

  // The interval is given, since the commonest gap is wider if enough rows are absent.
  file = "borehole,date,survey,depth,a0,a180\n{readings}"
  var state = sites.from_files(file, triggers, interval: 500)
  for name, hole in holes {
    state.viewers[name].go_to(hole.baseline)
    state.viewers[name].use_as_baseline()
  }

  state
}

const titles: List<Text> = ["Red", "Amber", "Unknown", "Clear"]

// `grade` is a position in `titles`. The figure is `times / over`, and `row` is none without one.
data Verdict {
  rule: Rule,
  grade: Int,
  from: Int,
  to: Int,
  row: Int?,
  times: Int,
  over: Int,
  is_certain: Bool,
}

fn Hole.verdict(self, rule: Rule, to: Int) -> Verdict {
  var from: Int = if rule.is_rate() { 0 } else { @baseline }
  for earlier in 0..to {
    if rule.is_rate() and @day(earlier) + rule.wait.days <= @day(to) { from = earlier }
  }

  rows = List.filled_by(rule.bottom() - rule.top(), up => rule.bottom() - 1 - up)
  shared = rows.filter(row => @cells[from][row - 1].is_read() and @cells[to][row - 1].is_read())
  if shared.is_empty() or (rule.is_rate() and @day(from) == @day(to)) {
    return Verdict { rule, grade: 2, from, to, row: none, times: 0, over: 1, is_certain: false }
  }

  sums = shared.map(upper => {
    shared
      .filter(row => row >= upper)
      .sum(row => @cells[to][row - 1].moved - @cells[from][row - 1].moved)
  })

  best = sums.find_where(sum => sums.all(other => other.abs() <= sum.abs())) else panic("one is")
  (times, over) = if rule.is_rate() {
    (36_525 * sums[best], 100 * (@day(to) - @day(from)))
  } else {
    (sums[best], 1)
  }

  is_certain = shared == rows
  grade = [
    times.abs() >= rule.red() * over,
    times.abs() >= rule.amber * over,
    not is_certain,
    true,
  ].find(true) else panic("the last is true")
  Verdict { rule, grade, from, to, row: shared[best], times, over, is_certain }
}

// It looks back to the last certain figure, for the last survey that reached the worst level since.
fn Hole.shown(self, rule: Rule, at: Int) -> Verdict {
  var kept = @verdict(rule, at)
  for earlier in reverse 0..=at {
    past = @verdict(rule, earlier)
    if past.grade < min(kept.grade, 2) { kept = past }
    if past.is_certain { break }
  }

  kept
}

fn Verdict.is_worse(self, other: Verdict) -> Bool {
  if @grade != other.grade { return @grade < other.grade }
  @times.abs() * other.over * other.rule.red() > other.times.abs() * @over * @rule.red()
}

fn Hole.worst_first(self, at: Int) -> List<Verdict> {
  var verdicts = @rules.map(rule => @shown(rule, at))
  verdicts.sort_with((one, other) => one.is_worse(other))
  verdicts
}

fn Hole.text(self, found: Verdict, at: Int) -> Text {
  start = "{titles[found.grade]} {depth(found.rule.top())}–{depth(found.rule.bottom())} m:"
  row = found.row else return "{start} no figure"
  digits = (F64(found.times.abs()) / F64(found.over)).to_fixed(1)
  sign = if digits == "0.0" { "" } else if found.times > 0 { "+" } else { "-" }
  is_suspect = [found.from, found.to].any(one => @faulty[one] != @faulty[@baseline])
  "{start} {if found.to < at { "was " } else { "" }}{sign}{digits}"
    + "{if found.is_certain { "" } else { "?" }} {found.rule.unit()} at {depth(row)} m"
    + "{if is_suspect { " !" } else { "" }}"
}

fn Rule.unit(self) -> Str {
  if @is_rate() { "mm/yr" } else { "mm" }
}

fn Hole.line(self, at: Int) -> Text {
  verdicts = @worst_first(at)
  more = verdicts[1..].count(other => titles[other.grade] != "Clear")
  @text(verdicts[0], at) + if more > 0 { " ({more} more in Findings)" } else { "" }
}

fn expect_lines(hole: Hole) {
  var state = opened([hole])
  for at in 0..5 {
    state.viewer().go_to(at)
    lines = lines_after(edit state, "5")
    expect lines[alarm_row] == hole.line(at)
    expect body_of(lines)[..6].map(line => Text(line.trim_suffix("┃").trim()))
      == hole.worst_first(at).flat_map(found => [
        hole.text(found, at),
        "amber {found.rule.amber} and red {found.rule.red()} {found.rule.unit()}, "
          + "from {hole.survey_name(found.from)} to {hole.survey_name(found.to)}",
      ])
  }
}

fn expect_entries(holes: [Hole]) {
  var state = opened(holes), names = List.filled_by(holes.size, name => name)
  names.sort_with(
    (one, other) => holes[one].worst_first(4)[0].is_worse(holes[other].worst_first(4)[0])
  )
  lines = lines_after(edit state, "6", (120, 24))
  counts = titles.map(title => "{holes.count(hole => hole.line(4).starts_with(title))} {title}")
  expect lines[page_row] == "{counts.join(", ")}, 0 with no trigger"
  for entry, name in names {
    hole = holes[name]
    expect lines[body_row + 3 * entry].trim_prefix("> ").starts_with(
      "H{name} Survey {hole.survey_name(4)} Baseline {hole.survey_name(hole.baseline)}"
    )
    expect lines[body_row + 3 * entry + 1] == "│ {hole.line(4)}"
  }
}

fn levels_of(hole: Hole) -> List<List<Text>> {
  state = opened([hole])
  state.viewer().study.alarms.map(history => history.map(found => Text(found.severity.title)))
}

fn expect_doubt_ignored(hole: Hole) {
  expect levels_of(hole) == levels_of(Hole { ..hole, faulty: [false; 5] })
}

test "the line and Findings are the model's, as of every survey" (hole: Hole) { expect_lines(hole) }

test "the Dam page's counts, order and lines are the model's" (holes: [Hole; 3]) {
  expect_entries(holes)
}

test "a faulty probe never changes a level" (hole: Hole) { expect_doubt_ignored(hole) }

fn busy_hole(edit rng: random.Rng) -> Hole {
  rule = Rule { one_end: 1, other_end: 1, wait: :same_day, amber: 1, more_for_red: 0 }
  var hole = Hole {
    cells: [[Cell { moved: 0, luck: 0 }; 4]; 5],
    waits: [Wait.same_day; 4],
    faulty: [false; 5],
    baseline: Place(rng.below(5)),
    rules: [rule; 3],
  }

  for edit wait in hole.waits { wait = Wait.all[rng.below(4)] }
  for edit is_faulty in hole.faulty { is_faulty = rng.below(4) == 0 }
  for edit cells in hole.cells {
    for edit cell in cells {
      cell = Cell { moved: WholeMillimetres(rng.below(7) - 3), luck: u8(rng.below(8)) }
    }
  }

  for edit drawn in hole.rules {
    drawn = Rule {
      one_end: Row(rng.below(4) + 1),
      other_end: Row(rng.below(4) + 1),
      wait: if rng.below(3) == 0 { :same_day } else { Wait.all[rng.below(4)] },
      amber: Limit(rng.below(4) + 1),
      more_for_red: Place(rng.below(5)),
    }
  }

  hole
}

// Most cells of a generated hole are still, so it seldom keeps an alarm.
test "the lines, the Dam page and the levels are the model's when every cell is drawn evenly" {
  var rng = random.new(u64(each(0..60)))
  holes = List.filled_by(4, _ => busy_hole(edit rng))
  expect_entries(holes)
  for hole in holes {
    expect_lines(hole)
    expect_doubt_ignored(hole)
  }
}
