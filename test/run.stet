// Plays a short game in the built program, PROGRAM, on a terminal of its own, and then checks that
// a second run finds its scarf, and starts with its pair.
import exec
import net
import settings
import tasks
import extra/tui

// Plays the program's output on `screen`, which is a terminal emulator, until that shows `text`.
fn wait_for(terminal: net.Conn, edit screen: tui.Pane, text: Str) {
  while not screen.frame(0).text().contains(text) {
    // On a busy machine, the game rightly pauses itself, so F is typed until it has worked.
    shown = screen.frame(0).text()
    if shown.contains("Paused") { terminal.add("\r".bytes) }
    if shown.contains("Ladder!") and shown.contains("F pin") { terminal.add("f".bytes) }
    output = tasks.limit_waits(10s, () => terminal.next()) catch _ { none }
    _ = screen.push(output else panic("it didn't show {text}, but {screen.frame(0).text()}"))
  }
}

// Runs the program, types each step's keys and waits for its text, and then quits.
fn run(steps: [(Str, Str)]) {
  program = settings.program("PROGRAM") else panic("PROGRAM isn't set")
  options = exec.Start {
    input: :terminal,
    output: :terminal,
    rows: 24,
    columns: 80,
    input_permit: exec.any_input(),
    settings: [exec.EnvVar { name: "XDG_DATA_HOME", value: "." }],
  }

  :started(child) = exec.start(program, options) else panic("it didn't start")
  terminal = Exec.stream(child, :input) else panic("it has no terminal")
  var screen = tui.Pane.new(80, 24, 0)
  wait_for(terminal, edit screen, "cast on")
  for (keys, text) in steps {
    terminal.add(keys.bytes)
    wait_for(terminal, edit screen, text)
  }

  terminal.add("q".bytes)

  // Read to the end, since it can't end while the terminal's buffer is full.
  while tasks.limit_waits(10s, () => terminal.next()) is not none {}
  if not exec.wait_for_end(child) is :exited(0) { panic("it didn't end cleanly") }
}

fn main() {
  run([
    ("p", "Eyelet at Gentle: Not knitted yet"),
    ("\x1b[B\x1b[C\x1b[C", "Zigzag at Wild"),
    ("\r", "+1 rescued"),
    ("", "The scarf got away, with 0 points. It ranks 1 of 1"),
  ])
  run([("p", "Zigzag at Wild: Your best is 0 points"), ("\x1b", "Next scarf"), ("o", "│││")])
}
