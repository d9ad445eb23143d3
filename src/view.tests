import ./game { due_tick }
import ./testing/games { brisk_freehand }
import ./testing/keys { escape, keys_to_cast_on, right_arrow }
import ./testing/players { Player, at_first_beat, playing }

test "the title screen teaches the keys" {
  var player = Player.new()
  screen = player.screen()
  expect ["R U N A W A Y", "K  increase", "runs away", "cast on"].all(text => screen.contains(text))
  expect screen.contains("Once a game, F mends your latest ladder for free, with a safety pin.")
}

test "each key of the pattern knits its stitch, with or without Caps Lock" {
  var player = at_first_beat()
  keys = each(["j", "k", "l"], ["J", "K", "L"])
  for _ in 0..26 {
    player.reach_beat()
    _ = player.press(keys[Int(player.game().stream.upcoming[0])])
  }

  screen = player.screen()
  expect screen.contains("-0 dropped") and screen.contains("Flow x4 ■■■■■■■■■")
  expect screen.contains("Score 0   (+86 on the floor)")
}

test "carrying on counts 3, 2, 1 between the bars, and then that beat can drop a loop" {
  var player = at_first_beat()
  _ = player.press("q\r")
  for number in [3, 2, 1] {
    screen = player.screen()
    expect screen.contains("┃   J   ┃") and screen.contains("┃   {number}   ┃")
    player.wait(790ms)
  }

  expect player.screen().contains("J K L knit") and player.game().tally.drops == 0
  player.wait(300ms)
  expect player.game().tally.drops == 1
}

test "a pause, a stall or a small window stops the beat" {
  var player = at_first_beat()
  cause = each("pause", "stall", "shrink")
  match cause {
    "pause" => _ = player.press("q")
    "stall" => player.draw_after(1m)
    else => {
      player.session.resize((79, 24))
      expect player.screen().contains("80 by 24")
    }
  }

  for _ in 0..20 { player.wait(200ms) }
  player.session.resize((80, 24))
  expect player.press("k").contains("Paused") and not player.session.has_quit()
  expect player.screen().contains("held up") == (cause == "stall")
  expect player.screen().contains("only what's past the doorstep counts.")
  player.carry_on()
  expect not player.press("j").contains("Paused")
  expect player.game().streak == 1 and player.game().tally.drops == 0
  expect player.press("q").contains("Paused. ")
}

test "a game that's left alone ends, and another can begin" {
  var player = at_first_beat()
  for _ in 0..80 { player.wait(250ms) }
  expect player.screen().contains("The scarf got away, with 0 points.")
  expect player.press("\r").contains("Stitches 7")
}

test "Q or Esc only pauses, even if the game paused itself before it read the key" {
  var player = at_first_beat()
  player.draw_after(1s)
  expect player.press(each("q", escape)).contains("Paused") and not player.session.has_quit()
}

table Typed | keys: Str {
  q         | "q"
  capital_q | "Q"
  escape    | escape
  enter     | "\r"
  stitch    | "j"
  space     | " "
}

test "keys that are typed in a hold-up quit, pause and resume as they would have" (
  typed: List<Typed>,
  is_long: Bool,
  then_saves_slowly: Bool,
) {
  var prompt = Player.new(), held_up = Player.new()
  _ = prompt.press("\r")
  _ = held_up.press("\r")
  held_up.draw_after(if is_long { 1s } else { 200ms })
  if then_saves_slowly {
    held_up.app.pass_save(1s)
    held_up.draw_after(1s)
  }

  var is_still_paused = is_long
  for key in typed {
    _ = prompt.press(key.keys)
    _ = held_up.press(key.keys)
    if key is not :stitch | :space { is_still_paused = false }
    if is_still_paused {
      expect held_up.stage() is :paused
    } else if is_long and prompt.stage() is :playing {
      expect held_up.app.resume_count() == 3
    } else {
      expect held_up.stage() == prompt.stage()
    }

    expect held_up.session.has_quit() == prompt.session.has_quit()
    if prompt.session.has_quit() { break }
  }
}

test "once the player has seen that the game paused itself, Q quits and Esc resumes" {
  var player = at_first_beat()
  player.draw_after(1s)
  player.wait(200ms)
  key = each("q", escape)
  _ = player.press(key)
  expect if key == "q" { player.session.has_quit() } else { player.app.resume_count() == 3 }
}

fn Player.expect_seven_misses(edit self) {
  screen = @screen()
  expect screen.contains("The scarf got away, with 0 points") and screen.contains("-7 dropped")
  expect screen.contains("393 beats left")
}

test "a game that's left alone gets away after seven beats, though the machine stutters" {
  var player = playing(brisk_freehand)
  between_stutters = each(930ms, 0s)
  end = player.now + 25s
  while player.now < end {
    player.draw_after(70ms)
    player.wait(between_stutters)
  }

  player.expect_seven_misses()
}

test "a wrong key and then the right one drop a loop, though every frame is slow" {
  var player = playing(brisk_freehand)
  while not (player.game().awaits_key() and player.game().tick_in_beat == due_tick) {
    player.draw_after(70ms)
  }

  player.session.send_keys("kj")
  player.draw_after(70ms)
  expect player.screen().contains("Stitches 6 = 7 +0 inc -0 dec -1 dropped")
  expect player.game().streak == 0
}

test "on a smooth machine, a window isn't kept open for much more than a frame" {
  var player = at_first_beat()
  player.draw_after(each(0..16) * 1ms)
  while player.game().awaits_key() {
    was_behind = player.app.is_behind()
    timeout = player.session.next_timeout() else panic("a frame is due")
    expect timeout <= if was_behind { 4ms } else { 16ms }
    player.draw_after(timeout)
    expect player.game().awaits_key() != was_behind
  }
}

test "a hold-up in the grace of another pauses the game, which says why" {
  var player = at_first_beat()
  player.draw_after(300ms)
  player.wait(500ms)
  player.draw_after(300ms)
  screen = player.screen()
  expect screen.contains("Paused") and screen.contains("held up") and screen.contains("Stitches 7")
}

test "a lone hold-up doesn't pause the game, and the next two beats drop nothing" {
  var player = at_first_beat()
  player.session.send_keys("j")
  player.draw_after(230ms)
  while player.game().stream.beat < 3 {
    expect player.stage() is :playing
    player.wait()
  }

  expect player.game().streak == 1 and player.game().tally.drops == 0
}

test "a game that's left alone gets away after seven beats, however often it's paused" {
  var player = playing(brisk_freehand)
  for _ in 0..20 {
    player.wait(1.2s)
    if player.stage() is :finished { break }
    _ = player.press("q")
    player.carry_on()
  }

  player.expect_seven_misses()
}

test "the hook and the ladders stand still in the count, which starts again after another pause" {
  var player = at_first_beat()
  _ = player.press("k")
  player.reach_beat()
  _ = player.press(" q")
  before = copy player.game()
  _ = player.press("\r")
  player.wait(1s)
  expect player.press("{right_arrow} \r").contains("┃   2   ┃")
  expect player.press(each(escape, "q")).contains("Paused") and not player.session.has_quit()
  expect player.press("\r").contains("┃   3   ┃")
  while player.stage() is :resuming(_) { player.draw_after(16ms) }
  expect before.hook is not none and player.game().hook == before.hook
  expect player.stage() is :playing and player.game().scarf == before.scarf
}

test "a long hold-up or a small window pauses the count" {
  var player = at_first_beat()
  _ = player.press("q\r")
  player.wait(1s)
  if each("stall", "shrink") == "stall" {
    player.draw_after(401ms)
    expect player.press("q").contains("held up") and not player.session.has_quit()
  } else {
    player.session.resize((79, 24))
    player.wait(100ms)
    player.session.resize((80, 24))
  }

  expect player.screen().contains("Paused") and player.press("\r").contains("┃   3   ┃")
}

test "in the count, only the right key for the open beat does anything" {
  var player = at_first_beat()
  while player.game().flow() < 4 or player.game().stream.upcoming[0] is not :plain {
    _ = player.press("{player.game().stream.upcoming[0].key}")
    player.reach_beat()
  }

  before = copy player.game()
  _ = player.press("q\rkjj")
  while player.stage() is :resuming(_) {
    expect player.screen().contains("{400 - before.stream.beat} beats left")
    player.wait()
  }

  game = player.game()
  expect game.streak == before.streak + 1 and game.tally.drops == 0
  expect loops.score(game.scarf.loops) == loops.score(before.scarf.loops) + 4
}

test "a key from the count's last wait is judged as the count would have" {
  var player = at_first_beat()
  player.wait(200ms)
  _ = player.press("q\r")
  player.wait(2.35s)
  expect player.app.resume_count() == 1
  player.session.send_keys("kj")
  player.draw_after(150ms)
  expect player.game().streak == 1 and player.game().tally.drops == 0
}

test "the right key is kept if a hold-up pauses the game before it's read, but not if it's later" {
  var player = at_first_beat()
  player.draw_after(1s)
  (delay, knitted) = each((0s, 1), (200ms, 0))
  player.wait(delay)
  expect player.press("jk").contains("Paused") and player.game().streak == 0
  player.carry_on()
  player.wait(400ms)
  expect player.game().streak == knitted and player.game().tally.drops == 1 - knitted
}

test "Freehand at Wild gets away after seven beats, if it's left alone" {
  var player = Player.new()
  screen = player.press(keys_to_cast_on(Pair { pattern: :freehand, pace: :wild }))
  expect screen.contains("Freehand at Wild   140 bpm   600 beats left")
  player.wait(12s)
  player.expect_on_screen(["The scarf got away, with 0 points", "593 beats left"])
}
