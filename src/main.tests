// These tests run the real main on a fake terminal. Time is simulated, so waiting takes no time.
import sockets { FakeSignals }
import system { FakeDisk, FakeEnv, FakeLog, FakeStdin, FakeStdout }
import unix { FakeTerminal }
import extra/tui
import ./sessions { alarm_row, squeezed, warnings_of }
import ./sites { moved, yearly }

const readings = """
  borehole,date,depth,a0,a180
  BH-1,2025-01-01,0.5,103,-97
  BH-1,2025-01-01,1.0,53,-47
  BH-1,2026-01-01,0.5,203,-197
  BH-1,2026-01-01,1.0,103,-97
  """

fn disk_with_readings() -> FakeDisk {
  var disk = FakeDisk.new()
  disk.files["dam.csv"] = copy readings.bytes
  disk
}

with Env = FakeEnv { vars: Map(), arguments: ["dam.csv"] },
  Fs, Disk = disk_with_readings(),
  Log = FakeLog.new(),
  Signals = FakeSignals.new(),
  Stdin = FakeStdin { input: [], stays_open: true },
  Stdout, Console = FakeStdout.new(),
  Terminal = FakeTerminal.new()

test "q quits, and the terminal is put back" {
  // If the q were lost, the program would rightly keep running.
  run_as_written()
  Stdin.after(2s, "q")
  expect main() == 0 and Terminal.mode is :normal
  expect Stdout.out.contains("BH-1")
}

test "Ctrl-C isn't a success" {
  run_as_written()
  Stdin.after(1s, "\x03")
  expect main() == 130
}

test "the terminal is put back after SIGTERM" {
  run_as_written()  // If the signal were lost, the program would rightly keep running.
  Signals.after(1s, :term)
  _ = main()
  expect Terminal.mode is :normal and Signals.exit_signal == :term
}

test "it says so if there's no terminal" {
  Terminal.attached = false
  expect main() == 1 and Log.lines.any(line => line.contains("can't use the terminal"))
}

test "a mistake in a file is reported with its place" {
  run_as_written()
  Fs.files["dam.csv"] = copy "{readings}\nBH-1,soon,1.0,5,-5".bytes
  expect main() == 1
  expect Log.lines == [`borehole: dam.csv: line 6: "soon" isn't a date such as 2026-03-31`]
}

test "it says so if a file is missing" {
  run_as_written()
  Env.arguments = ["dam.csv", "other.csv"]
  expect main() == 1 and Log.lines.any(line => line.contains("other.csv"))
}

test "the named baseline and the probe's constant are used, and the file is left alone" {
  run_as_written()
  Env.arguments = ["dam.csv", "--baseline", "2026-01-01", "--constant", "2500"]
  Stdin.after(1s, "h\x0c")  // Ctrl-L draws the whole screen again.
  Stdin.after(2s, "q")
  expect main() == 0 and Stdout.out.contains("-30.0")
  expect Fs.files["dam.csv"] == readings
}

// Plays the output up to the screen's last line, since quitting clears it.
fn first_screen() -> Text {
  var pane = tui.Pane.new(80, 24, 0)
  _ = pane.push(Stdout.out.cut_bytes("q quit").0)
  pane.frame(0).text()
}

test "the decimals count in readings that are sines" {
  run_as_written()
  var file = "borehole,date,depth,a0,a180\n"
  for depth in 500..=40_000 by 500 {
    file.add("A,2024-01-01,{units.metres(depth)},0,0\n")
    file.add("A,2025-01-01,{units.metres(depth)},")
    file.add(if depth == 500 { "0.004,-0.004\n" } else { "0,0\n" })
  }

  Fs.files["dam.csv"] = file.into_bytes()
  Env.arguments = ["dam.csv", "--constant", "1"]
  Stdin.after(1s, "q")
  expect main() == 0

  drawn = first_screen()
  expect drawn.contains("At 0.5 m: +2.0 mm") and drawn.contains("△ Watch 0.5–1.0 m: +2.0 mm")
}

test "each borehole is measured from the baseline that's named for it" {
  run_as_written()
  Fs.files["more.csv"] = copy readings.replace("BH-1", "BH-2").replace("203,-197", "303,-297").bytes
  Env.arguments = ["dam.csv", "more.csv", "--baseline", "BH-2=2026-01-01"]
  Stdin.after(1s, "nh\x0c")
  Stdin.after(2s, "q")
  expect main() == 0 and Stdout.out.contains("+3.0") and Stdout.out.contains("-5.0")
}

test "the limits and the interval that are given reach the warnings" {
  run_as_written()
  Fs.files["dam.csv"] = copy readings.replace("203,-197", "203,-191").bytes
  Fs.files["more.csv"] =
    copy "{readings.lines()[0]}\nBH-1,2025-01-01,1.5,3,3\nBH-1,2026-01-01,1.5,3,3".bytes
  (option, mark) =
    each(("--advance=0.1", "△"), ("--tolerance=1", "Odd"), ("--interval=250", "Missing"))
  is_given = each(true, false)
  Env.arguments = ["dam.csv", "more.csv"]
  if is_given { Env.arguments.push(option) }
  Stdin.after(1s, "q")
  expect main() == 0 and Stdout.out.contains(mark) == is_given
}

// The warnings and doubts that the program starts with, side by side.
fn first_warnings(rows: Str, options: [Text]) -> List<Text> {
  Fs.files["dam.csv"] = copy "{sites.readings_header}{rows}".bytes
  Env.arguments.extend(options)
  Stdin.after(1s, "q")
  expect main() == 0
  warnings_of(first_screen().lines())
    .map(line => squeezed(line))
    .filter(line => not line.is_empty())
}

test "a tolerance that shows a probe's error lets the layer under it be confirmed as a zone" {
  run_as_written()
  rows = yearly("BH", 2022, (year, depth) => match (year, depth) {
    (2025, 500..=19_500) => (44, -36)
    (_, 20_000..=22_500) => moved(year - 2022)
    else => moved(0)
  })

  (options, lines) = each<(List<Text>, List<Text>)>(
    ([], ["△ Watch 20.0–23.0 m: +18.0 mm No sign of error in the checksums"]),
    (
      ["--tolerance", "5"],
      [
        "▲ 20.0–23.0 m: +18.0 mm, +6.0 mm/yr ! Checksums drift +8 up the hole",
        "! Odd checksum at 39 depths, 0.5–19.5 m",
      ],
    ),
  )

  expect first_warnings(rows, options) == lines
}

test "a layer that moves by just the given advance is a zone, and one that falls short isn't" {
  run_as_written()
  rows =
    yearly("BH", 2022, (year, depth) => moved(if depth >= 37_500 { 2 * (year - 2022) } else { 0 }))
  (advance, line) =
    each(("2", "▲ 37.5–40.5 m: +36.0 mm, +12.0 mm/yr"), ("2.001", "No narrow zone keeps shifting"))
  expect first_warnings(rows, ["--advance", advance])
    == ["{line} No sign of error in the checksums"]
}

test "a baseline that doesn't exist is refused" {
  run_as_written()
  Env.arguments = ["dam.csv", "--baseline", "2024-01-01"]
  expect main() == 1 and Log.lines.any(line => line.contains("has no survey"))
}

test "a limit that makes no sense is refused" {
  run_as_written()
  Env.arguments = ["dam.csv", each("--advance=0", "--tolerance=-1", "--interval=5", "--constant=0")]
  expect main() == 2
}

test "the usual limits are the ones that the help gives" {
  given = Options {
    files: [],
    demo: true,
    alarms: none,
    baseline: [],
    bottom: [],
    interval: none,
    advance: 0.5,
    tolerance: 10.0,
  }

  expect settings_from(given) == Settings {}
  expect settings_from(Options { ..given, constant: 1, tolerance: 0.0004 })
    == Settings { constant: 1 }
}

test "a file with only a header has nothing to show" {
  run_as_written()
  Fs.files["dam.csv"] = copy readings.lines()[0].bytes
  expect main() == 1 and Log.lines == ["borehole: there are no readings to show"]
}

fn give_triggers(rows: Str) {
  Fs.files["dam.csv"] = copy "{sites.readings_header}{sites.thick_layer()}".bytes
  Fs.files["alarms.csv"] = copy "{sites.triggers_header}{rows}".bytes
  Env.arguments = ["dam.csv", "--alarms", "alarms.csv"]
}

test "a mistake in a trigger is reported with its place" {
  run_as_written()
  (row, reason) = each(
    ("BX,,,,25,50", "there's no borehole BX"),
    ("BH,20,20,,25,50", "borehole BH has no depth in this range"),
    ("BH,20,41,,25,50", "the range passes borehole BH's fixed bottom, at 40.5 m"),
    ("BH,,,0,25,50", "0 isn't a whole number of days above zero"),
    ("BH,,,,50,25", "the levels have to be numbers, with amber above zero and no more than red"),
    ("BH,,,,,50", "the levels have to be numbers, with amber above zero and no more than red"),
  )

  give_triggers("{row}\n*,,,,25,50")
  expect main() == 1
  expect Log.lines.map(line => line.replace(`"`, "")) == ["borehole: alarms.csv: line 2: {reason}"]
}

test "a file without triggers is refused, and so is one that's empty or missing" {
  run_as_written()
  give_triggers(each("", ",,,,,\n"))
  expect main() == 1 and Log.lines == ["borehole: alarms.csv: there are no triggers"]
  Fs.files["alarms.csv"] = []
  expect main() == 1 and Log.lines[1].contains("alarms.csv")
  Env.arguments = ["dam.csv", "--alarms", "other.csv"]
  expect main() == 1 and Log.lines[2].contains("other.csv")
}

test "a trigger may cover the whole hole and have equal levels, and follows the named baseline" {
  run_as_written()
  give_triggers("BH,0,40.5,,50,50")
  (baseline, line) = each(
    ("2024-01-01", "Red 0.5–40.5 m: +56.0 mm at 20.0 m"),
    ("2025-01-01", "Clear 0.5–40.5 m: 0.0 mm at 40.0 m"),
  )

  Env.arguments.push("--baseline={baseline}")
  Stdin.after(1s, "q")
  expect main() == 0 and first_screen().lines()[alarm_row].trim() == line
}

fn give_bottom(choice: Str, triggers: Str = "*,,,,25,50") {
  give_triggers(triggers)
  Fs.files["dam.csv"] = copy "{sites.readings_header}{sites.silted([0, 0, 0, 0])}".bytes
  Env.arguments += ["--bottom", choice]
}

test "a bottom that makes no sense is refused" {
  run_as_written()
  (choice, reason) = each(
    ("39.5", "39.5 isn't BOREHOLE=METRES"),
    ("BX=39.5", "there's no borehole BX"),
    ("BH=deep", "borehole BH has no interval whose foot is at deep m"),
    ("BH=39.2", "borehole BH has no interval whose foot is at 39.2 m"),
    ("BH=41", "borehole BH has no interval whose foot is at 41 m"),
    ("BH=0.5", "borehole BH has no interval whose foot is at 0.5 m"),
  )

  give_bottom(choice)
  expect main() == 1
  expect Log.lines.map(line => line.replace(`"`, "")) == ["borehole: --bottom: {reason}"]
}

test "the foot of any interval can be the bottom, and the last that's given counts" {
  run_as_written()
  (choice, line) = each(
    ("BH=1", "Clear 0.5–1.0 m: 0.0 mm at 0.5 m"),
    ("BH=40.5", "Unknown 0.5–40.5 m: 0.0? mm at 39.0 m"),
  )

  give_bottom(each(choice, "BH=20"))
  Env.arguments += ["--bottom", choice]
  Stdin.after(1s, "q")
  expect main() == 0 and first_screen().lines()[alarm_row].trim() == line
}

test "a trigger that passes a named bottom is refused" {
  run_as_written()
  give_bottom("BH=39.5", "BH,30,40,,25,50")
  expect main() == 1
  expect Log.lines
    == ["borehole: alarms.csv: line 2: the range passes borehole BH's fixed bottom, at 39.5 m"]
}
