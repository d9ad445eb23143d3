// These tests run the whole program, since a Session doesn't make Esc wait as a terminal does.
import server/scenarios { HostProcess, start_command, wait }
import ./book { Pace }
import ./main as program
import ./terminals { press, screen_of, wait_until }

const no_drop = "Stitches 7 = 7 +0 inc -0 dec -0 dropped +0 rescued"
const one_drop = "Stitches 6 = 7 +0 inc -0 dec -1 dropped +0 rescued"

fn beat_length(pace: Pace) -> Duration { 1m / pace.first_tempo }

// Casts on Eyelet, and also returns when the first beat's window will close.
fn cast_on(pace: Pace) -> (HostProcess, MonotonicTime) {
  player = start_command("", has_terminal: true)
  expect press(player, "p{"\x1b[C".repeat(Int(pace))}").contains("Eyelet at {pace.title}")
  player.type_text("\r")
  (player, Clock.monotonic() + beat_length(pace) * (4 * 8 + 6) / 8)
}

test "Esc, 35 ms before a window closes, pauses with that beat open" with scenarios {
  scenarios.run(program.main, autostart: false, settings: ["XDG_DATA_HOME=/data"], () => {
    (player, closes) = cast_on(:gentle)
    wait_until(closes - 35ms)
    paused = press(player, "\x1b")
    expect paused.contains("Paused") and paused.contains(no_drop)
    expect press(player, "\r").contains("Get ready")
    expect press(player, "j").contains("(+1 on the floor)")
    wait(3s)
    expect screen_of(player).contains(no_drop)
  })
}

test "J, 50 ms after a window has closed, knits nothing" with scenarios {
  scenarios.run(program.main, autostart: false, settings: ["XDG_DATA_HOME=/data"], () => {
    (player, closes) = cast_on(:gentle)
    wait_until(closes + 50ms)
    screen = press(player, "j")
    expect screen.contains("(+0 on the floor)") and screen.contains(one_drop)
  })
}
