// The title, a first game, and the keys and window size that all screens share.
import server/scenarios
import ./testing/drawers { words_of }
import ./testing/games { gentle_eyelet, wild_eyelet }
import ./testing/keys { down_arrow, escape, keys_to_choose, left_arrow, right_arrow }
import ./testing/players { Player, at_first_beat, playing }
import ./testing/terminals { knit_in_steady_time, on_machine, press, start_program }

test "the title screen teaches the keys" {
  var player = Player.new()
  screen = player.screen()
  expect ["R U N A W A Y", "K  increase", "runs away", "cast on"].all(text => screen.contains(text))
  expect screen.contains("Once a game, F mends your latest ladder for free, with a safety pin.")
}

test "each key of the pattern knits its stitch, with or without Caps Lock" {
  var player = at_first_beat()
  keys = each(["j", "k", "l"], ["J", "K", "L"])
  for _ in 0..26 {
    player.reach_beat()
    _ = player.press(keys[Int(player.game().stream.upcoming[0])])
  }

  screen = player.screen()
  expect screen.contains("-0 dropped") and screen.contains("Flow x4 ■■■■■■■■■")
  expect screen.contains("Score 0   (+86 on the floor)")
}

test "in a small window one capital Q quits, and the drawer has what was outside" with scenarios {
  on_machine(() => {
    first = start_program()
    _ = press(first, keys_to_choose(wild_eyelet))
    knit_in_steady_time(first, "jjjjjjjjjkljjj".repeat(9)[..120])
    expect press(first, "").contains("Score 94   (+368 on the floor)")
    first.resize(80, 23)
    expect press(first, "").contains("The scarf needs a terminal of 80 by 24.")
    first.type_text("Q")
    expect first.wait_for_exit(1s) == 0

    expect words_of(press(start_program(), "O").lines()[1]) == "Eyelet Wild 1 94 12 0"
  })
}

test "the book and the drawer outlast a small window, and go back to a finished game" {
  var player = playing(gentle_eyelet)
  player.run_frames(30s)
  _ = player.press("\r")
  player.run_frames(30s)
  finished = player.screen()
  expect finished.contains("It ranks 2 of 2.")

  (opens, idle_keys, text) = each(("p", "oO", "[Zigzag]"), ("o", "pP\r", "Holes"))
  _ = player.press(opens)
  page = player.press(down_arrow)
  expect page.contains(text)

  player.session.resize((79, 24))
  for key in ["\r", escape] { expect player.press(key).contains("80 by 24") }
  player.wait(100ms)
  player.session.resize((80, 24))
  expect player.screen() == page and player.press(idle_keys) == page
  expect player.press(escape) == finished
}

test "the first game in README.md goes as it says" {
  var player = Player.new()
  expect player.press("\r").contains("Eyelet at Gentle") and player.screen().contains("┃   4   ┃")
  _ = player.knit_to(2, missed: [1])
  player.expect_on_screen([
    " plain     ┃   *   ┃┄┄ J ┄┄┄┄┄ J ┄┄┄┄┄ J ┄┄┄┄┄ J ┄┄┄┄┄ J ┄┄┄┄┄ J ┄┄┄┄┄ J ┄┄┄┄┄┄┄",
    "__________|__││││││ @ ~~~~~~~~~~~~~~~~~~________|______░░░",
    "___|_________>>>>>>>>>>>>>>>>>>>>>>>>╞══_|_____________░░░",
    "_ .---. _╭──────>>>>>>>>>>>>>>>>>>>>>╞══_____________|_░░░             ,",
    " Stitches 6 = 7 +0 inc -0 dec -1 dropped +0 rescued           Flow x1 ■········",
    " Ladder! No points at stake. Space takes the hook.",
  ])

  // A beginner takes a while over each key, and the ladder runs on meanwhile.
  _ = player.press(" ")
  time_for_key = each(100ms, 500ms, 2s)
  for (key, advice) in [
    (right_arrow, "← Work it back up to the needles"),
    (left_arrow, "Nothing more to mend"),
  ] {
    for _ in 0..20 {
      if player.screen().contains(advice) { break }
      player.run_frames(time_for_key)
      _ = player.press(key)
    }

    player.expect_on_screen([advice])
  }

  player.expect_on_screen(["Stitches 7", "+1 rescued"])
  _ = player.press(" ")
  _ = player.knit_to_end()
  player.expect_on_screen(["The scarf is finished"])
  expect player.press("o").contains("Holes")
  _ = player.press("q")
  expect player.session.has_quit()
}
