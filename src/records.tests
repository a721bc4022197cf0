const header = "borehole,date,depth,a0,a180\n"

fn read_one(text: Str) -> List<Borehole> {
  var records = Records(25_000)
  records.add_file(text)
  records.finish()
}

fn names(surveys: [Survey]) -> List<Text> { surveys.map(found => found.name()) }

test "rows in any order, and in several files, are gathered into surveys by date" {
  var records = Records(25_000)
  records.add_file("{header}B,2024-05-01,1,5,-5\nA,2024-01-01,1,5,-5\nB,2023-01-01,1,5,-5\n")
  records.add_file("{header}B,2024-05-01,0.5,7,-7\n,,,,\n")
  found = records.finish()
  expect found.map(hole => hole.name) == ["B", "A"]
  expect names(found[0].surveys) == ["2023-01-01", "2024-05-01"]
  expect found[0].surveys[1].pairs.keys() == [1000, 500]
}

test "columns are found by name, and readings are kept as they were written" {
  found =
    read_one("\u{feff}A180, Depth ,crew,Date,A0,Borehole\r\n -007.50,2,Jo,2024-01-01,+08,A\r\n")
  pair = found[0].surveys[0].pairs.get(2000) else panic("it has that depth")
  expect pair.a0.raw == "+08" and pair.a180.raw == " -007.50"
}

fn quoted(text: Str) -> Text { `"` + text.replace(`"`, `""`) + `"` }

test "any text at all in a reading's cell is kept exactly" (a0: Text, a180: Text) {
  found = read_one("{header}A,2024-01-01,1,{quoted(" {a0}")},{quoted(a180)}")
  pair = found[0].surveys[0].pairs.get(1000) else panic("it has that depth")
  expect pair.a0.raw == " {a0}" and pair.a180.raw == a180
}

test "surveys of one day are told apart by their labels, and keep their order" {
  found = read_one("survey,{header}morning,A,2024-01-01,1,5,-5\nevening,A,2024-01-01,1,6,-6\n")
  expect names(found[0].surveys) == ["2024-01-01 morning", "2024-01-01 evening"]
}

test "a row that can't be placed is refused, with its line" {
  expect read_one("borehole,date,depth,a0\n") fails BadLine {
    line: 1,
    problem: :missing_column("a180"),
  }

  expect read_one("{header} ,2024-01-01,1,5,-5") fails BadLine { line: 2, problem: :no_borehole }
  expect read_one("{header}A,2024-02-30,1,5,-5") fails BadLine { line: 2, problem: :bad_date(_) }
  expect read_one("{header}A,2024-01-01,-1,5,-5") fails BadLine { line: 2, problem: :bad_depth(_) }
}

test "a second row for a depth never replaces the first" {
  expect read_one("{header}A,2024-01-01,1,5,-5\nA,2024-01-01,1.0,6,-6") fails BadLine {
    line: 3,
    problem: :repeated_depth(1000),
  }
}
