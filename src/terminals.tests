// Ways to work the whole program's terminal, which the tests on a simulated machine share.
import extra/tui
import server/scenarios { HostProcess, wait }

pub fn screen_of(player: HostProcess) -> Text {
  var pane = tui.Pane.new(80, 24, 0)
  _ = pane.push(player.terminal_output().bytes)
  pane.frame(0).text()
}

// Types the keys, and returns the screen that follows.
pub fn press(player: HostProcess, keys: Str) -> Text {
  player.type_text(keys)
  wait(200ms)
  screen_of(player)
}

pub fn wait_until(time: MonotonicTime) { wait(time - Clock.monotonic()) }
