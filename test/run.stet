// Types into the built program, PROGRAM, on a terminal of its own, and checks what it draws.
import exec
import io
import net
import tasks
import time { Date }
import extra/tui

// Twenty years of weekly surveys of a 100 m hole. One interval moves 0.02 mm a week. Another slips
// 18 mm after ten years, and is never read again.
fn readings() -> Text {
  var text = "borehole,date,depth,a0,a180\n"
  for week in 0..=1000 {
    date = Date { year: 2000, month: 1, day: 1 }.plus_days(7 * week) else panic("it's a date")
    for step in 1..=200 {
      if step == 10 and week > 500 { continue }
      tilt = if step == 50 { week } else if (step, week) == (10, 500) { 900 } else { 0 }
      text.add("BH-1,{date},{F64(step) / 2.0},+0{tilt},{-tilt}\n")
    }
  }

  text
}

// Twenty years of monthly surveys of forty such holes. Hole n moves n / 50 mm a month at 25 m.
fn whole_dam() -> Text {
  var text = "borehole,date,depth,a0,a180\n"
  for hole in 1..=40 {
    for month in 0..240 {
      date = Date { year: 2000, month: 1, day: 1 }.plus_months(month) else panic("it's a date")
      for step in 1..=200 {
        tilt = if step == 50 { hole * month } else { 0 }
        text.add("BH-{hole},{date},{F64(step) / 2.0},{tilt},{-tilt}\n")
      }
    }
  }

  text
}

// Plays the program's output on `screen`, which is a terminal emulator, until that shows `text`.
fn wait_for(terminal: net.Conn, edit screen: tui.Pane, text: Str, patience: Duration = 10s) {
  while not screen.frame(0).text().contains(text) {
    output = tasks.limit_waits(patience, () => terminal.next()) catch _ { none }
    _ = screen.push(output else panic("it didn't show {text}, but {screen.frame(0).text()}"))
  }
}

// Starts the program, lets `use` type into it, and then quits it.
fn play<E>(arguments: [Text], use: fn(net.Conn) fails E) {
  program = Env.get("PROGRAM") else panic("PROGRAM isn't set")
  var words: List<Text> = ["{program}"]
  words.extend(arguments)
  options = exec.Start {
    input: :terminal,
    output: :terminal,
    rows: 24,
    columns: 80,
    input_permit: exec.any_input(),
  }

  :started(child) = exec.start(exec.any_command(words), options) else panic("it didn't start")
  terminal = Exec.stream(child, :input) else panic("it has no terminal")
  use(terminal)
  terminal.add("q".bytes)

  // Read to the end, since it can't end while the terminal's buffer is full.
  while tasks.limit_waits(10s, () => terminal.next()) is not none {}
  if not exec.wait_for_end(child) is :exited(0) { panic("it didn't end cleanly") }
}

fn one_long_record(terminal: net.Conn) {
  var screen = tui.Pane.new(80, 24, 0)
  wait_for(terminal, edit screen, "25.0–25.5 m: +20.0 mm, +1.0 mm/yr")
  wait_for(terminal, edit screen, "5.0–5.5 m: was +18.0 mm")
  for (keys, shown) in [
    ("2y", "mm at 25.0 m"),
    ("3w", "Latest +1.0 mm/yr"),
    ("4", "+01000"),
    ("5", "Suspected instrument errors: 0"),
    ("b", "25.0–25.5 m: 0.0 mm, +1.0 mm/yr"),
  ] {
    terminal.add(keys.bytes)
    wait_for(terminal, edit screen, shown)
  }
}

fn many_boreholes(terminal: net.Conn) {
  var screen = tui.Pane.new(80, 24, 0)
  wait_for(terminal, edit screen, "20 Red, 10 Amber, 0 Unknown, 10 Clear", patience: 60s)
  wait_for(terminal, edit screen, "│ Red 0.5–100.5 m: +191.2 mm at 25.0 m")

  began = Clock.monotonic()
  for hole in reverse 1..40 {
    terminal.add("\x1b[B".bytes)
    wait_for(terminal, edit screen, "> BH-{hole} ")
  }

  // Each key takes a few milliseconds. This leaves room for a slow machine.
  if Clock.monotonic() - began > 5s { panic("the keys were slow") }
  terminal.add("b\r".bytes)
  wait_for(terminal, edit screen, "At 25.0 m: 0.0 mm")
  wait_for(terminal, edit screen, "Clear 20.0–30.0 m: +0.2 mm/yr at 25.0 m")
}

// Every hole ends above the depth that moves, except the first.
fn named_bottoms(terminal: net.Conn) {
  var screen = tui.Pane.new(80, 24, 0)
  wait_for(terminal, edit screen, "0 Red, 0 Amber, 0 Unknown, 40 Clear", patience: 60s)
  wait_for(terminal, edit screen, "│ Clear 0.5–25.5 m: +4.8 mm at 25.0 m")
  for hole in 2..=40 {
    terminal.add("\x1b[B".bytes)
    wait_for(
      terminal,
      edit screen,
      "> BH-{hole}   Survey 2019-12-01   Baseline 2000-01-01   Bottom 25.0 m",
    )
  }

  wait_for(terminal, edit screen, "└ ▲ 25.0–25.5 m: +191.2 mm, +9.6 mm/yr")
  terminal.add("4{"\x1b[6~".repeat(20)}".bytes)
  wait_for(terminal, edit screen, "At 100.0 m: below the fixed bottom")
}

fn main() {
  io.save("dam.csv", readings())
  play(["dam.csv"], one_long_record)

  io.save("dam.csv", whole_dam())
  io.save("alarms.csv", "borehole,top,bottom,days,amber,red\n*,,,,50,100\n*,20,30,335,20,60\n")
  play(["dam.csv", "--alarms", "alarms.csv"], many_boreholes)

  io.save("alarms.csv", "borehole,top,bottom,days,amber,red\n*,,,,50,100\n")
  bottoms = List.filled_by(40, at => "--bottom=BH-{at + 1}={if at == 0 { 25.5 } else { 25.0 }}")
  play(["dam.csv", "--alarms", "alarms.csv"] + bottoms, named_bottoms)
}
