// borehole FILE...
//
// Shows how the ground has moved sideways, from tilt surveys of boreholes.
import cli
import io
import screen_io { ScreenIo }
import terminal
import extra/term_ui as ui
import ./analysis { Analysis }
import ./app { App }
import ./baselines
import ./borehole { Borehole, Interval }
import ./bottoms
import ./demo
import ./plan
import ./records { Records }
import ./settings { Settings }
import ./trigger { Trigger }
import ./units { Constant }
import ./view
import ./viewer { Viewer }

// The files of readings are never changed, and nor is any other.
claim never uses files except [files.read]

// In millimetres, as the command line gives it.
type Advance = Decimal(3) where 0 < it <= 1000

// Shows sideways movement in boreholes, from CSV files with the columns borehole, date, depth, a0
// and a180.
data Options {
  files: List<cli.File>,  // a CSV file of readings
  demo: Bool,  // show made-up boreholes, in place of files
  alarms: cli.File?,  // a CSV file of triggers: borehole, top, bottom, days, amber and red
  baseline: List<Text>,  // DATE or BOREHOLE=DATE, if not the earliest survey
  bottom: List<Text>,  // the fixed bottom, if not under the deepest reading
  constant: Constant = units.usual_constant,  // a reading is N times the sine of the tilt
  interval: Interval?,  // the distance between readings, if not the commonest
  advance: Advance?,  // three shifts this large make a zone, if not 0.5
  tolerance: F64?,  // how far checksums may move, if not the constant / 2500
} where files.is_empty() == demo, "give either files of readings or --demo"

Options is cli.Cli {
  files as "FILE",
  alarms as "--alarms FILE",
  baseline as "--baseline SURVEY",
  bottom as "--bottom BOREHOLE=METRES",
  interval as "--interval MM",
  advance as "--advance MM",
  tolerance as "--tolerance N"
}

type Failure { message: LogLine }

// How long the program has to finish after a signal such as SIGTERM.
const time_to_stop = 5s

fn read_files(options: Options) -> Records {
  var found = Records(options.constant)
  if options.demo {
    found.add_file(demo.readings()) catch _ { panic("the demo is valid") }
  }

  for file in options.files {
    text = io.read_text(file.path()) catch e { fail Failure { message: "{e}" } }
    found.add_file(text) catch e { fail Failure { message: "{file}: {e}" } }
  }

  found
}

fn read_triggers(options: Options, holes: [Borehole]) -> List<List<Trigger>> {
  file = options.alarms else return holes.map(_ => List<Trigger>())
  text = io.read_text(file.path()) catch e { fail Failure { message: "{e}" } }
  by_hole = plan.read(text, holes) catch e { fail Failure { message: "{file}: {e}" } }
  if by_hole.all(triggers => triggers.is_empty()) {
    fail Failure { message: "{file}: there are no triggers" }
  }

  by_hole
}

fn settings_from(options: Options) -> Settings {
  var settings = Settings { constant: options.constant }
  if options.advance is some(mm) { settings.advance = mm.units * units.millimetre / 1000 }
  if options.tolerance is some(reading) {
    settings.tolerance = match units.sine_of(reading, options.constant) {
      some(sine) if sine > 0 => sine
      else => fail cli.invalid("borehole", "--tolerance has to be above 0, and within --constant")
    }
  }

  settings
}

fn load(options: Options, settings: Settings) -> App {
  var holes = read_files(options).finish(options.interval)
  if holes.is_empty() { fail Failure { message: "there are no readings to show" } }
  bottoms.apply(edit holes, options.bottom) catch e { fail Failure { message: "--bottom: {e}" } }
  chosen = baselines.choose(holes, options.baseline) catch e {
    fail Failure { message: "--baseline: {e}" }
  }

  triggers = read_triggers(options, holes)
  var viewers = List<Viewer>()
  for at, hole in take holes {
    viewers.push(Viewer(Analysis(hole, chosen[at], settings, triggers[at])))
  }

  App(viewers)
}

// Takes over the terminal, runs the view until it ends, and then puts the terminal back.
fn run_on_screen(edit app: App) -> ui.Ending {
  (ending, received) = terminal.full_screen(time_to_stop, screen => with ScreenIo = screen.io() {
    ui.run(edit app, (edit draft, edit provider) => with ui.View = edit provider {
      view.show(edit draft)
    })
  })

  // If a signal stopped the program, it exits by that signal once main has returned.
  if received is some(signal) { Signals.exit_with_signal(signal) }
  ending
}

fn main() -> u8 {
  options = cli.read<Options>("borehole") catch e { return cli.report(e) }
  settings = settings_from(options) catch e { return cli.report(e) }
  var app = load(options, settings) catch e { return io.report(1, "borehole: {e.message}") }
  ending = run_on_screen(edit app) catch e {
    return io.report(1, "borehole: can't use the terminal: {e}")
  }

  match ending {
    :quit => 0
    :interrupted => 130  // as a shell reports Ctrl-C
  }
}
