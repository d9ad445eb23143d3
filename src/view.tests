import ./game { due_tick }
import ./testing/games { brisk_freehand }
import ./testing/keys { escape, keys_to_cast_on }
import ./testing/players { Player, at_first_beat, playing }

test "the title screen teaches the keys" {
  var player = Player.new()
  screen = player.screen()
  expect ["R U N A W A Y", "K  increase", "runs away", "cast on"].all(text => screen.contains(text))
  expect screen.contains("Once a game, F mends your latest ladder for free, with a safety pin.")
}

test "each key of the pattern knits its stitch, with or without Caps Lock" {
  var player = at_first_beat()
  keys = each(["j", "k", "l"], ["J", "K", "L"])
  for _ in 0..26 {
    player.reach_beat()
    _ = player.press(keys[Int(player.game().stream.upcoming[0])])
  }

  screen = player.screen()
  expect screen.contains("-0 dropped") and screen.contains("Flow x4 ■■■■■■■■■")
  expect screen.contains("Score 0   (+86 on the floor)")
}

test "a game that's left alone ends, and another can begin" {
  var player = at_first_beat()
  for _ in 0..80 { player.wait(250ms) }
  expect player.screen().contains("The scarf got away, with 0 points.")
  expect player.press("\r").contains("Stitches 7")
}

test "Q or Esc only pauses, even if the game paused itself before it read the key" {
  var player = at_first_beat()
  player.draw_after(1s)
  expect player.press(each("q", escape)).contains("Paused") and not player.session.has_quit()
}

table Typed | keys: Str {
  q         | "q"
  capital_q | "Q"
  escape    | escape
  enter     | "\r"
  stitch    | "j"
  space     | " "
}

test "keys that are typed in a hold-up quit, pause and resume as they would have" (
  typed: List<Typed>,
  is_long: Bool,
  then_saves_slowly: Bool,
) {
  var prompt = Player.new(), held_up = Player.new()
  _ = prompt.press("\r")
  _ = held_up.press("\r")
  held_up.draw_after(if is_long { 1s } else { 200ms })
  if then_saves_slowly {
    held_up.app.pass_save(1s)
    held_up.draw_after(1s)
  }

  var is_still_paused = is_long
  for key in typed {
    _ = prompt.press(key.keys)
    _ = held_up.press(key.keys)
    if key is not :stitch | :space { is_still_paused = false }
    if is_still_paused {
      expect held_up.stage() is :paused
    } else if is_long and prompt.stage() is :playing {
      expect held_up.app.resume_count() == 3
    } else {
      expect held_up.stage() == prompt.stage()
    }

    expect held_up.session.has_quit() == prompt.session.has_quit()
    if prompt.session.has_quit() { break }
  }
}

test "once the player has seen that the game paused itself, Q quits and Esc resumes" {
  var player = at_first_beat()
  player.draw_after(1s)
  player.wait(200ms)
  key = each("q", escape)
  _ = player.press(key)
  expect if key == "q" { player.session.has_quit() } else { player.app.resume_count() == 3 }
}

test "a game that's left alone gets away after seven beats, though the machine stutters" {
  var player = playing(brisk_freehand)
  between_stutters = each(930ms, 0s)
  end = player.now + 25s
  while player.now < end {
    player.draw_after(70ms)
    player.wait(between_stutters)
  }

  player.expect_seven_misses()
}

test "a wrong key and then the right one drop a loop, though every frame is slow" {
  var player = playing(brisk_freehand)
  while not (player.game().awaits_key() and player.game().tick_in_beat == due_tick) {
    player.draw_after(70ms)
  }

  player.session.send_keys("kj")
  player.draw_after(70ms)
  expect player.screen().contains("Stitches 6 = 7 +0 inc -0 dec -1 dropped")
  expect player.game().streak == 0
}

test "on a smooth machine, a window isn't kept open for much more than a frame" {
  var player = at_first_beat()
  player.draw_after(each(0..16) * 1ms)
  while player.game().awaits_key() {
    was_behind = player.app.is_behind()
    timeout = player.session.next_timeout() else panic("a frame is due")
    expect timeout <= if was_behind { 4ms } else { 16ms }
    player.draw_after(timeout)
    expect player.game().awaits_key() != was_behind
  }
}

test "a hold-up in the grace of another pauses the game, which says why" {
  var player = at_first_beat()
  player.draw_after(300ms)
  player.wait(500ms)
  player.draw_after(300ms)
  screen = player.screen()
  expect screen.contains("Paused") and screen.contains("held up") and screen.contains("Stitches 7")
}

test "a lone hold-up doesn't pause the game, and the next two beats drop nothing" {
  var player = at_first_beat()
  player.session.send_keys("j")
  player.draw_after(230ms)
  while player.game().stream.beat < 3 {
    expect player.stage() is :playing
    player.wait()
  }

  expect player.game().streak == 1 and player.game().tally.drops == 0
}

test "the right key is kept if a hold-up pauses the game before it's read, but not if it's later" {
  var player = at_first_beat()
  player.draw_after(1s)
  (delay, knitted) = each((0s, 1), (200ms, 0))
  player.wait(delay)
  expect player.press("jk").contains("Paused") and player.game().streak == 0
  player.carry_on()
  player.wait(400ms)
  expect player.game().streak == knitted and player.game().tally.drops == 1 - knitted
}

test "Freehand at Wild gets away after seven beats, if it's left alone" {
  var player = Player.new()
  screen = player.press(keys_to_cast_on(Pair { pattern: :freehand, pace: :wild }))
  expect screen.contains("Freehand at Wild   140 bpm   600 beats left")
  player.wait(12s)
  player.expect_on_screen(["The scarf got away, with 0 points", "593 beats left"])
}
