// These tests run the whole program, since a Session hands every key over at once.
import server/scenarios { HostProcess, main_host, wait }
import ./book { Pace, Pair }
import ./testing/keys { escape, keys_to_choose }
import ./testing/terminals { on_machine, press, screen_of, start_program, type_at, wait_until }

const no_drop = "Stitches 7 = 7 +0 inc -0 dec -0 dropped +0 rescued"
const one_drop = "Stitches 6 = 7 +0 inc -0 dec -1 dropped +0 rescued"

fn beat_length(pace: Pace) -> Duration { 1m / pace.first_tempo }

// Casts on Eyelet, and also returns when the first beat's window will close.
fn cast_on(pace: Pace) -> (HostProcess, MonotonicTime) {
  player = start_program()
  expect press(player, keys_to_choose(Pair { pattern: :eyelet, pace }))
    .contains("Eyelet at {pace.title}")
  player.type_text("\r")
  (player, Clock.monotonic() + beat_length(pace) * (4 * 8 + 6) / 8)
}

test "Esc, 35 ms before a window closes, pauses with that beat open" with scenarios {
  on_machine(() => {
    (player, closes) = cast_on(:gentle)
    wait_until(closes - 35ms)
    paused = press(player, escape)
    expect paused.contains("Paused") and paused.contains(no_drop)
    expect press(player, "\r").contains("Get ready")
    expect press(player, "j").contains("(+1 on the floor)")
    wait(3s)
    expect screen_of(player).contains(no_drop)
  })
}

test "J, 50 ms after a window has closed, knits nothing" with scenarios {
  on_machine(() => {
    (player, closes) = cast_on(:gentle)
    wait_until(closes + 50ms)
    screen = press(player, "j")
    expect screen.contains("(+0 on the floor)") and screen.contains(one_drop)
  })
}

test "a pause key isn't overtaken by a second frame that's due just after a stall" with scenarios {
  key = each("q", escape)
  on_machine(() => {
    (player, closes) = cast_on(:gentle)
    type_at(player, closes - 5ms, key)
    main_host().pause(22ms)
    paused = press(player, "")
    expect paused.contains("Paused") and paused.contains(no_drop)
  })
}

// The simulated terminal takes 4 ms to draw a frame and read a key, which is when the next is due.
test "a key that's read just as a frame falls due is still in time" with scenarios {
  key = each("q", "j", escape)
  on_machine(() => {
    (player, closes) = cast_on(:wild)
    type_at(player, closes - 51ms, key)
    main_host().pause(52ms)
    wait(150ms)
    expect screen_of(player).contains(no_drop)
  })
}

// It begins this long after a key is typed, or before that if it's negative.
data Stall { from_ms: Int, ms: Size } where -100 <= from_ms <= 60 and ms <= 500
type MsBefore = Int where 2 <= it <= 100

test "no loop drops from a pause key to the end of its count, however the machine stalls" (
  pace: Pace,
  before_ms: MsBefore,
  stall: Stall,
  is_q: Bool,
) with scenarios {
  on_machine(() => {
    (player, closes) = cast_on(pace)
    typed_at = closes - Duration.from_ms(before_ms)
    key = if is_q { "q" } else { escape }
    if stall.from_ms >= 0 { type_at(player, typed_at, key) }
    wait_until(typed_at + Duration.from_ms(stall.from_ms))
    main_host().pause(Duration.from_ms(stall.ms))
    if stall.from_ms < 0 { type_at(player, typed_at, key) }
    wait(1s)
    expect screen_of(player).contains("Paused")

    player.type_text("\r")
    wait(beat_length(pace) * 3 - 250ms)
    screen = press(player, "j")
    expect screen.contains("Get ready")
    expect screen.contains(no_drop) and screen.contains("(+1 on the floor)")
  })
}

test "no pause reopens a window that has closed" with scenarios {
  delay = each(25ms, 45ms, 70ms)
  keys = each("q", escape, "{escape}\r")
  on_machine(() => {
    (player, closes) = cast_on(:wild)
    type_at(player, closes + delay, keys)
    wait(100ms)
    screen = press(player, "\rj")
    expect screen.contains("Get ready")
    expect screen.contains(one_drop) and screen.contains("(+0 on the floor)")
  })
}

test "an arrow in two pieces works, and neither widens a window nor moves the beat" with scenarios {
  lead = each(0ms, 20ms, 45ms)
  gap = each(1ms, 25ms, 45ms)
  on_machine(() => {
    (player, closes) = cast_on(:wild)
    type_at(player, closes - lead, escape)
    type_at(player, closes - lead + gap, "[C")
    type_at(player, closes + 50ms, "j")

    // The next window has only just opened.
    type_at(player, closes + beat_length(:wild) * 3 / 8 + 5ms, "j")
    screen = press(player, " ")
    expect screen.contains(one_drop) and screen.contains("(+1 on the floor)")
    expect screen.contains("→ Chase")

    for _ in 0..2 {
      player.type_text(escape)
      wait(gap)
      player.type_text("[C")
    }

    expect press(player, "").contains("← Work it back")
  })
}

test "a stream of other keys doesn't hold a window open" with scenarios {
  on_machine(() => {
    (player, closes) = cast_on(:wild)
    for ms in -20..50 { type_at(player, closes + Duration.from_ms(ms), "x") }
    screen = press(player, "j")
    expect screen.contains("(+0 on the floor)") and screen.contains(one_drop)
  })
}
