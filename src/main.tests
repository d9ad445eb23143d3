// How the program starts and ends, and what it reports. These tests run the real main on a fake
// terminal. Time is simulated, so waiting takes no time.
import sockets { FakeSignals }
import system { FakeDisk, FakeEnv, FakeLog, FakeStdin, FakeStdout }
import unix { FakeTerminal }
import ./testing/games { brisk_freehand }
import ./testing/keys { keys_to_cast_on }

with Env = FakeEnv { vars: Map.of_pairs([("XDG_DATA_HOME", "/data")]), arguments: [] },
  Fs, Disk, FileInfo, FileControl = FakeDisk.new(),
  Log = FakeLog.new(),
  Signals = FakeSignals.new(),
  Stdin = FakeStdin { input: [], stays_open: true },
  Stdout, Console = FakeStdout.new(),
  Terminal = FakeTerminal.new()

test "q quits, and the terminal is put back" {
  // If the q were lost, the program would rightly keep running.
  run_as_written()
  Stdin.after(1s, "\r")
  Stdin.after(2s, "qq")
  expect main() == 0 and Terminal.mode is :normal
  expect Stdout.out.contains("Stitches")
}

test "Ctrl-C isn't a success" {
  run_as_written()
  Stdin.after(1s, "\x03")
  expect main() == 130
}

test "the terminal is put back after SIGTERM" {
  run_as_written()  // If the signal were lost, the program would rightly keep running.
  Signals.after(1s, :term)
  _ = main()
  expect Terminal.mode is :normal and Signals.exit_signal == :term
}

test "the program says so if there's no terminal" {
  Terminal.attached = false
  expect main() == 1 and Log.lines.any(line => line.contains("can't use the terminal"))
}

test "rows that can't be saved are reported, during play and at the end" {
  run_as_written()
  _ = drawer_folder()
  Fs.free_bytes = 0
  Stdin.after(1s, keys_to_cast_on(brisk_freehand))
  Stdin.after(17s, "qq")
  expect main() == 1 and Stdout.out.contains("Not saved")
  expect Log.lines.any(line => line.contains("some rows weren't saved"))
}

test "the drawer names a file that it can't read" {
  run_as_written()
  io.save("{drawer_folder()}/old.scarf", "moths")
  Stdin.after(1s, "o")
  Stdin.after(2s, "q")
  expect main() == 0 and Stdout.out.contains("Couldn't read old.scarf")
}

test "the program says so if there's nowhere to save" {
  Env.vars.clear()
  expect main() == 1 and Log.lines.any(line => line.contains("nowhere to save"))
}
