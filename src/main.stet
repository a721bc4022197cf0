// borehole FILE...
//
// Shows how the ground has moved sideways, from tilt surveys of boreholes.
import cli
import io
import screen_io { ScreenIo }
import terminal
import extra/term_ui as ui
import ./analysis { Analysis, Settings }
import ./app { App }
import ./demo
import ./records { Records }
import ./units { Constant }
import ./view
import ./viewer { Viewer }

// Shows sideways movement in boreholes, from CSV files with the columns borehole, date, depth, a0
// and a180.
data Options {
  files: List<cli.File>,
  demo: Bool,                                 // show made-up boreholes, in place of files
  constant: Constant = units.usual_constant,  // a reading is N times the sine of the tilt
} where files.is_empty() == demo, "give either files of readings or --demo"

Options is cli.Cli { files as "FILE" }

type Failure { message: LogLine }

// How long the program has to finish after a signal such as SIGTERM.
const time_to_stop = 5s

fn read_files(options: Options) -> Records {
  var found = Records(options.constant)
  if options.demo {
    found.add_file(demo.readings()) catch _ { panic("the demo is valid") }
  }

  for file in options.files {
    text = io.read_text(file.path()) catch e { fail Failure { message: "{e}" } }
    found.add_file(text) catch e { fail Failure { message: "{file}: {e}" } }
  }

  found
}

fn load(options: Options) -> App {
  holes = read_files(options).finish()
  if holes.is_empty() { fail Failure { message: "there are no readings to show" } }
  settings = Settings { constant: options.constant }
  var viewers = List<Viewer>()
  for hole in take holes { viewers.push(Viewer(Analysis(hole, 0, settings))) }
  App { viewers }
}

// Takes over the terminal, runs the view until it ends, and then puts the terminal back.
fn run_on_screen(edit app: App) -> ui.Ending {
  (ending, received) = terminal.full_screen(time_to_stop, screen => with ScreenIo = screen.io() {
    ui.run(edit app, (edit draft, edit provider) => with ui.View = edit provider {
      view.show(edit draft)
    })
  })

  // If a signal stopped the program, it exits by that signal once main has returned.
  if received is some(signal) { Signals.exit_with_signal(signal) }
  ending
}

fn main() -> u8 {
  options = cli.read<Options>("borehole") catch e { return cli.report(e) }
  var app = load(options) catch e { return io.report(1, "borehole: {e.message}") }
  ending = run_on_screen(edit app) catch e {
    return io.report(1, "borehole: can't use the terminal: {e}")
  }

  match ending {
    :quit => 0
    :interrupted => 130  // as a shell reports Ctrl-C
  }
}
