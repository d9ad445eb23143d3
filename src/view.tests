import ./game { due_tick }
import ./testing/games { brisk_freehand }
import ./testing/keys { keys_to_cast_on }
import ./testing/players { Player, at_first_beat, playing }

test "the title screen teaches the keys" {
  var player = Player.new()
  screen = player.screen()
  expect ["R U N A W A Y", "K  increase", "runs away", "cast on"].all(text => screen.contains(text))
  expect screen.contains("Once a game, F mends your latest ladder for free, with a safety pin.")
}

test "each key of the pattern knits its stitch, with or without Caps Lock" {
  var player = at_first_beat()
  keys = each(["j", "k", "l"], ["J", "K", "L"])
  for _ in 0..26 {
    player.reach_beat()
    _ = player.press(keys[Int(player.game().stream.upcoming[0])])
  }

  screen = player.screen()
  expect screen.contains("-0 dropped") and screen.contains("Flow x4 ■■■■■■■■■")
  expect screen.contains("Score 0   (+86 on the floor)")
}

test "a game that's left alone ends, and another can begin" {
  var player = at_first_beat()
  for _ in 0..80 { player.wait(250ms) }
  expect player.screen().contains("The scarf got away, with 0 points.")
  expect player.press("\r").contains("Stitches 7")
}

test "a game that's left alone gets away after seven beats, though the machine stutters" {
  var player = playing(brisk_freehand)
  between_stutters = each(930ms, 0s)
  end = player.now + 25s
  while player.now < end {
    player.draw_after(70ms)
    player.wait(between_stutters)
  }

  player.expect_seven_misses()
}

test "a wrong key and then the right one drop a loop, though every frame is slow" {
  var player = playing(brisk_freehand)
  while not (player.game().awaits_key() and player.game().tick_in_beat == due_tick) {
    player.draw_after(70ms)
  }

  player.session.send_keys("kj")
  player.draw_after(70ms)
  expect player.screen().contains("Stitches 6 = 7 +0 inc -0 dec -1 dropped")
  expect player.game().streak == 0
}

test "on a smooth machine, a window isn't kept open for much more than a frame" {
  var player = at_first_beat()
  player.draw_after(each(0..16) * 1ms)
  while player.game().awaits_key() {
    was_behind = player.app.is_behind()
    timeout = player.session.next_timeout() else panic("a frame is due")
    expect timeout <= if was_behind { 4ms } else { 16ms }
    player.draw_after(timeout)
    expect player.game().awaits_key() != was_behind
  }
}

test "Freehand at Wild gets away after seven beats, if it's left alone" {
  var player = Player.new()
  screen = player.press(keys_to_cast_on(Pair { pattern: :freehand, pace: :wild }))
  expect screen.contains("Freehand at Wild   140 bpm   600 beats left")
  player.wait(12s)
  player.expect_on_screen(["The scarf got away, with 0 points", "593 beats left"])
}
