// The Runaway Scarf, a game of knitting to a beat.
import bytes
import cli
import file_changes
import io
import screen_io { ScreenIo }
import settings
import terminal
import extra/term_ui as ui
import ./app { App }
import ./drawer { Drawer, Keepsake, has_grown_into }
import ./keyboard
import ./palette { Palette }
import ./view

// A file is only ever replaced by its own scarf, with every loop that was saved in it.
claim before file_changes.Snapshot.replace_if_unchanged(seen, _, contents, _) {
  if seen.bytes is some(saved) {
    bytes.try_decode<Keepsake>(saved) is some(was)
      and bytes.try_decode<Keepsake>(contents) is some(now)
      and has_grown_into(was, now)
  }
}

claim never uses files except [
  files.read,
  io.make_private_folders,
  file_changes.Snapshot.replace_if_unchanged,
]

// Knit to a quickening beat while dropped stitches run down the scarf.
data Options is cli.Cli {}

// How long the program has to finish after a signal such as SIGTERM.
const time_to_stop = 5s

// The view runs several times for each event, so it may only save in a handler, which runs once.
// No key goes with a save, so that's a timer's, with the shortest period that term_ui has.
const save_delay = 1ms

// How long to wait after a save has failed.
const retry_time = 2s

// Takes over the terminal, runs the view until it ends, and then puts the terminal back.
fn run_on_screen(edit app: App, folder: Path) -> ui.Ending {
  (ending, received) = terminal.full_screen(time_to_stop, screen => with ScreenIo = screen.io() {
    options = ui.Options { uses_mouse: false, uses_alt: false }
    with Palette = palette.Fixed { supported: ScreenIo.palette() }, ScreenIo = keyboard.Watcher {} {
      ui.run(edit app, options, (edit draft, edit provider) => with ui.View = edit provider {
        view.show(edit draft, Clock.monotonic())
        autosave(edit draft, folder)
      })
    }
  })

  // If a signal stopped the program, it exits by that signal once main has returned.
  if received is some(signal) { Signals.exit_with_signal(signal) }
  ending
}

fn drawer_folder() -> Path {
  folder = settings.path("XDG_DATA_HOME/runaway-scarf")
    else settings.path("LOCALAPPDATA/runaway-scarf")
    else settings.path("HOME/.local/share/runaway-scarf")
    else fail settings.invalid("HOME", "it isn't set")
  io.make_private_folders(folder)
  folder
}

// Play goes on after a failure, and the save is tried again.
fn autosave(edit app: App, folder: Path) {
  if app.keeper.drawer.is_saved() { return }
  is_due = if app.save_problem is none {
    ui.every("save", save_delay)
  } else {
    ui.every("retry", retry_time)
  }

  if is_due {
    began = Clock.monotonic()
    app.save_problem = none
    app.save(folder) catch e { app.save_problem = "{e.reason}" }
    app.pass_save(Clock.monotonic() - began)  // A slow disk mustn't drop the player's loops.
  }
}

pub fn main() -> u8 {
  // However play ends, the drawer is saved after it, or else the exit code is 1.
  claim after run_on_screen returned _ { App.save returned _ or result == 1 }
  claim after run_on_screen failed _ { App.save returned _ or result == 1 }
  claim after run_on_screen failed _ { App.save called }

  _ = cli.read<Options>("scarf") catch e { return cli.report(e) }
  folder = drawer_folder() catch e { return io.report(1, "scarf: nowhere to save scarves: {e}") }
  drawer = Drawer.load(folder) catch e {
    return io.report(1, "scarf: can't list your scarves: {e}")
  }

  var app = App.new(drawer)
  ending = run_on_screen(edit app, folder) catch e {
    Log.line("scarf: can't use the terminal: {e}")
    none
  }

  app.save(folder) catch e { return io.report(1, "scarf: some rows weren't saved: {e}") }
  match ending {
    some(:quit) => 0
    some(:interrupted) => 130  // as a shell reports Ctrl-C
    none => 1
  }
}
