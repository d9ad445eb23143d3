// The title, and the keys and window size that all screens share.
import server/scenarios
import ./testing/drawers { words_of }
import ./testing/games { gentle_eyelet, wild_eyelet }
import ./testing/keys { down_arrow, escape, keys_to_choose }
import ./testing/players { Player, at_first_beat, playing }
import ./testing/terminals { knit_in_steady_time, on_machine, press, start_program }

test "the title screen teaches the keys" {
  var player = Player.new()
  screen = player.screen()
  expect ["R U N A W A Y", "K  increase", "runs away", "cast on"].all(text => screen.contains(text))
  expect screen.contains("Once a game, F mends your latest ladder for free, with a safety pin.")
}

test "each key of the pattern knits its stitch, with or without Caps Lock" {
  var player = at_first_beat()
  keys = each(["j", "k", "l"], ["J", "K", "L"])
  for _ in 0..26 {
    player.reach_beat()
    _ = player.press(keys[Int(player.game().stream.upcoming[0])])
  }

  screen = player.screen()
  expect screen.contains("-0 dropped") and screen.contains("Flow x4 ■■■■■■■■■")
  expect screen.contains("Score 0   (+86 on the floor)")
}

test "in a small window one capital Q quits, and the drawer has what was outside" with scenarios {
  on_machine(() => {
    first = start_program()
    _ = press(first, keys_to_choose(wild_eyelet))
    knit_in_steady_time(first, "jjjjjjjjjkljjj".repeat(9)[..120])
    expect press(first, "").contains("Score 94   (+368 on the floor)")
    first.resize(80, 23)
    expect press(first, "").contains("The scarf needs a terminal of 80 by 24.")
    first.type_text("Q")
    expect first.wait_for_exit(1s) == 0

    expect words_of(press(start_program(), "O").lines()[1]) == "Eyelet Wild 1 94 12 0"
  })
}

test "the book and the drawer outlast a small window, and go back to a finished game" {
  var player = playing(gentle_eyelet)
  player.run_frames(30s)
  _ = player.press("\r")
  player.run_frames(30s)
  finished = player.screen()
  expect finished.contains("It ranks 2 of 2.")

  (opens, idle_keys, text) = each(("p", "oO", "[Zigzag]"), ("o", "pP\r", "Holes"))
  _ = player.press(opens)
  page = player.press(down_arrow)
  expect page.contains(text)

  player.session.resize((79, 24))
  for key in ["\r", escape] { expect player.press(key).contains("80 by 24") }
  player.wait(100ms)
  player.session.resize((80, 24))
  expect player.screen() == page and player.press(idle_keys) == page
  expect player.press(escape) == finished
}
