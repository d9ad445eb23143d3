// Ways to work the whole program's terminal, which the tests on a simulated machine share.
import extra/tui
import server/scenarios { HostProcess, start_command, wait }
import ../book { Pace, Pair }
import ../drawer { Drawer }
import ../main as program
import ./games { brisk_freehand }
import ./keys { keys_to_cast_on, keys_to_choose }

// Where the program keeps its scarves, unless a test gives other settings.
pub const scarf_folder = "/data/runaway-scarf"
pub const data_home = "XDG_DATA_HOME=/data"

// Runs a scene on a simulated machine that has the program, and these environment variables.
pub fn on_machine(settings: [Str] = [data_home], scene: fn()) {
  scenarios.run(program.main, autostart: false, settings: settings, scene)
}

pub fn start_program() -> HostProcess { start_command("", has_terminal: true) }

// Returns what a terminal shows after this output.
pub fn frame_after(output: Str) -> tui.Frame {
  var pane = tui.Pane.new(80, 24, 0)
  _ = pane.push(output.bytes)
  pane.frame(0)
}

pub fn screen_of(player: HostProcess) -> Text { frame_after(player.terminal_output()).text() }

// Types the keys, and returns the screen that follows.
pub fn press(player: HostProcess, keys: Str) -> Text {
  player.type_text(keys)
  wait(200ms)
  screen_of(player)
}

pub fn wait_until(time: MonotonicTime) { wait(time - Clock.monotonic()) }

// Casts on from the book's page for Eyelet at Wild. Then it types these keys, one as each beat
// falls due, without a look at the screen.
pub fn knit_in_steady_time(player: HostProcess, keys: Str) {
  player.type_text("\r")
  var beat_begins = Clock.monotonic() + 4m / 140
  for beat, key in keys.char_list() {
    length = 1m / (140 + 70 * beat / 600)
    wait_until(beat_begins + length * 7 / 16)
    player.type_text("{key}")
    beat_begins += length
  }
}

pub fn type_at(player: HostProcess, time: MonotonicTime, keys: Str) {
  wait_until(time)
  player.type_text(keys)
}

// Returns how many loops each saved scarf has.
pub fn saved_sizes() -> List<Int> {
  Drawer.load(scarf_folder).entries.map(entry => entry.scarf.loops.size).sorted()
}

// Casts on Freehand at Brisk, and waits a second.
pub fn start_game() -> HostProcess {
  player = start_program()
  player.type_text(keys_to_cast_on(brisk_freehand))
  wait(1s)
  player
}

pub const no_drop = "Stitches 7 = 7 +0 inc -0 dec -0 dropped +0 rescued"
pub const one_drop = "Stitches 6 = 7 +0 inc -0 dec -1 dropped +0 rescued"

pub fn first_beat_length(pace: Pace) -> Duration { 1m / pace.first_tempo }

// Casts on Eyelet, and also returns when the first beat's window will close.
pub fn start_eyelet(pace: Pace) -> (HostProcess, MonotonicTime) {
  player = start_program()
  page = press(player, keys_to_choose(Pair { pattern: :eyelet, pace }))
  expect page.contains("Eyelet at {pace.title}")
  player.type_text("\r")
  (player, Clock.monotonic() + first_beat_length(pace) * (4 * 8 + 6) / 8)
}
