// Keys as a terminal delivers them: late, in pieces or in a stream. These tests run the whole
// program, since a Session hands every key over at once.
import server/scenarios { main_host, wait }
import ./testing/keys { escape }
import ./testing/terminals {
  first_beat_length, no_drop, on_machine, one_drop, press, screen_of, start_eyelet, type_at,
  wait_until,
}

test "J, 50 ms after a window has closed, knits nothing" with scenarios {
  on_machine(() => {
    (player, closes) = start_eyelet(:gentle)
    wait_until(closes + 50ms)
    screen = press(player, "j")
    expect screen.contains("(+0 on the floor)") and screen.contains(one_drop)
  })
}

// The simulated terminal takes 4 ms to draw a frame and read a key, which is when the next is due.
test "a key that's read just as a frame falls due is still in time" with scenarios {
  key = each("q", "j", escape)
  on_machine(() => {
    (player, closes) = start_eyelet(:wild)
    type_at(player, closes - 51ms, key)
    main_host().pause(52ms)
    wait(150ms)
    expect screen_of(player).contains(no_drop)
  })
}

test "an arrow in two pieces works, and neither widens a window nor moves the beat" with scenarios {
  lead = each(0ms, 20ms, 45ms)
  gap = each(1ms, 25ms, 45ms)
  on_machine(() => {
    (player, closes) = start_eyelet(:wild)
    type_at(player, closes - lead, escape)
    type_at(player, closes - lead + gap, "[C")
    type_at(player, closes + 50ms, "j")

    // The next window has only just opened.
    type_at(player, closes + first_beat_length(:wild) * 3 / 8 + 5ms, "j")
    screen = press(player, " ")
    expect screen.contains(one_drop) and screen.contains("(+1 on the floor)")
    expect screen.contains("→ Chase")

    for _ in 0..2 {
      player.type_text(escape)
      wait(gap)
      player.type_text("[C")
    }

    expect press(player, "").contains("← Work it back")
  })
}

test "a stream of other keys doesn't hold a window open" with scenarios {
  on_machine(() => {
    (player, closes) = start_eyelet(:wild)
    for ms in -20..50 { type_at(player, closes + Duration.from_ms(ms), "x") }
    screen = press(player, "j")
    expect screen.contains("(+0 on the floor)") and screen.contains(one_drop)
  })
}
