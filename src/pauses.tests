// Pausing, and the count that follows. The tests of Esc's timing run the whole program, since a
// Session hands every key over at once.
import server/scenarios { main_host, wait }
import ./book { Pace }
import ./game { Game }
import ./loops
import ./timing { Action }
import ./testing/games { brisk_freehand }
import ./testing/keys { escape, right_arrow }
import ./testing/players { Wait, When, at_beat, at_first_beat, at_moment, playing }
import ./testing/terminals {
  first_beat_length, no_drop, on_machine, one_drop, press, screen_of, start_eyelet, type_at,
  wait_until,
}

fn expect_same_game(a: Game, b: Game) {
  expect a.stream.beat == b.stream.beat and a.tick_in_beat == b.tick_in_beat
  expect a.scarf == b.scarf and a.hook == b.hook and a.streak == b.streak and a.has_pin == b.has_pin
  expect a.grace_ends_at_beat == b.grace_ends_at_beat
}

// It begins this long after a key is typed, or before that if it's negative.
data Stall { from_ms: Int, ms: Size } where -100 <= from_ms <= 60 and ms <= 500
type MsBefore = Int where 2 <= it <= 100

test "a pause, a stall or a small window stops the beat" {
  var player = at_first_beat()
  cause = each("pause", "stall", "shrink")
  match cause {
    "pause" => _ = player.press("q")
    "stall" => player.draw_after(1m)
    else => {
      player.session.resize((79, 24))
      expect player.screen().contains("80 by 24")
    }
  }

  for _ in 0..20 { player.wait(200ms) }
  player.session.resize((80, 24))
  expect player.press("k").contains("Paused") and not player.session.has_quit()
  expect player.screen().contains("held up") == (cause == "stall")
  expect player.screen().contains("only what's past the doorstep counts.")
  player.carry_on()
  expect not player.press("j").contains("Paused")
  expect player.game().streak == 1 and player.game().tally.drops == 0
  expect player.press("q").contains("Paused. ")
}

test "carrying on counts 3, 2, 1 between the bars, and then the open beat can drop a loop" {
  var player = at_first_beat()
  _ = player.press("q\r")
  for number in [3, 2, 1] {
    screen = player.screen()
    expect screen.contains("┃   J   ┃") and screen.contains("┃   {number}   ┃")
    player.wait(790ms)
  }

  expect player.screen().contains("J K L knit") and player.game().tally.drops == 0
  player.wait(300ms)
  expect player.game().tally.drops == 1
}

test "a game that's left alone gets away after seven beats, however often it's paused" {
  var player = playing(brisk_freehand)
  for _ in 0..20 {
    player.wait(1.2s)
    if player.stage() is :between_games { break }
    _ = player.press("q")
    player.carry_on()
  }

  player.expect_seven_misses()
}

test "the hook and the ladders stand still in the count, which starts again after another pause" {
  var player = at_first_beat()
  _ = player.press("k")
  player.reach_beat()
  _ = player.press(" q")
  before = copy player.game()
  _ = player.press("\r")
  player.wait(1s)
  expect player.press("{right_arrow} \r").contains("┃   2   ┃")
  expect player.press(each(escape, "q")).contains("Paused") and not player.session.has_quit()
  expect player.press("\r").contains("┃   3   ┃")
  while player.stage() is :resuming(_) { player.draw_after(16ms) }
  expect before.hook is not none and player.game().hook == before.hook
  expect player.stage() is :playing and player.game().scarf == before.scarf
}

test "a long hold-up or a small window pauses the count" {
  var player = at_first_beat()
  _ = player.press("q\r")
  player.wait(1s)
  if each("stall", "shrink") == "stall" {
    player.draw_after(401ms)
    expect player.press("q").contains("held up") and not player.session.has_quit()
  } else {
    player.session.resize((79, 24))
    player.wait(100ms)
    player.session.resize((80, 24))
  }

  expect player.screen().contains("Paused") and player.press("\r").contains("┃   3   ┃")
}

test "in the count after a pause, only the right key for the open beat does anything" {
  var player = at_first_beat()
  while player.game().flow() < 4 or player.game().stream.upcoming[0] is not :plain {
    _ = player.press("{player.game().stream.upcoming[0].key}")
    player.reach_beat()
  }

  before = copy player.game()
  _ = player.press("q\rkjj")
  while player.stage() is :resuming(_) {
    expect player.screen().contains("{400 - before.stream.beat} beats left")
    player.wait()
  }

  game = player.game()
  expect game.streak == before.streak + 1 and game.tally.drops == 0
  expect loops.score(game.scarf.loops) == loops.score(before.scarf.loops) + 4
}

test "a key from the last wait of a count is judged as if it were read in the count" {
  var player = at_first_beat()
  player.wait(200ms)
  _ = player.press("q\r")
  player.wait(2.35s)
  expect player.app.play.resume_count() == 1
  player.session.send_keys("kj")
  player.draw_after(150ms)
  expect player.game().streak == 1 and player.game().tally.drops == 0
}

test "after a count of three beats, play goes on as if there had been no pause" (
  when: When,
  before_pause: List<Action>,
  in_count: List<Action>,
) {
  var player = at_moment(when)
  for action in before_pause { player.act(action) }
  var unpaused = copy player
  player.app.pause()
  player.now += 1m
  player.resume()

  // Of all the keys in the count, only the right one in an open window does anything.
  for action in in_count { player.act(action) }
  right = Action.knit(unpaused.game().stream.upcoming[0])
  if in_count.has(right) and 1 <= unpaused.game().tick_in_beat <= 5 { unpaused.act(right) }

  beat = player.game().tick_length() * 8
  for number in [3, 2, 1] {
    for time in [beat - 1us, 1us] {
      expect player.app.play.resume_count() == number
      player.run_frames(time)
      expect_same_game(player.game(), unpaused.game())
    }
  }

  expect player.stage() is :playing
  for _ in 0..beat * 4 / 16ms {
    player.run_frames(16ms)
    unpaused.run_frames(16ms)
    expect_same_game(player.game(), unpaused.game())
  }
}

test "a hold-up in the count gives grace only if it runs into play, and a save there gives none" {
  var player = at_moment(When { beat: 0, ms_later: 300 })
  player.app.pause()
  player.resume()
  player.save_for(1s)
  for _ in 0..5 { player.frame_after(400ms) }

  expect player.app.play.resume_count() == 1 and not player.game().has_grace()
  player.frame_after(400ms)
  expect player.stage() is :playing and player.game().has_grace()
}

test "a game that's paused while it's behind the clock goes on without a jump" {
  var player = at_beat(380)
  player.run_to(380, 590)
  player.stutter(Wait { ms: 150 })
  player.app.pause()
  player.resume()
  player.run_frames(player.timetable.tick_length(380) * 26)
  expect player.game().tick_in_beat == 7 and player.game().tally.drops == 1
}

test "Esc, 35 ms before a window closes, pauses with its beat open" with scenarios {
  on_machine(() => {
    (player, closes) = start_eyelet(:gentle)
    wait_until(closes - 35ms)
    paused = press(player, escape)
    expect paused.contains("Paused") and paused.contains(no_drop)
    expect press(player, "\r").contains("Get ready")
    expect press(player, "j").contains("(+1 on the floor)")
    wait(3s)
    expect screen_of(player).contains(no_drop)
  })
}

test "a pause key isn't overtaken by a second frame that's due just after a stall" with scenarios {
  key = each("q", escape)
  on_machine(() => {
    (player, closes) = start_eyelet(:gentle)
    type_at(player, closes - 5ms, key)
    main_host().pause(22ms)
    paused = press(player, "")
    expect paused.contains("Paused") and paused.contains(no_drop)
  })
}

test "no loop drops from a pause key to the end of its count, however the machine stalls" (
  pace: Pace,
  before_ms: MsBefore,
  stall: Stall,
  is_q: Bool,
) with scenarios {
  on_machine(() => {
    (player, closes) = start_eyelet(pace)
    typed_at = closes - Duration.from_ms(before_ms)
    key = if is_q { "q" } else { escape }
    if stall.from_ms >= 0 { type_at(player, typed_at, key) }
    wait_until(typed_at + Duration.from_ms(stall.from_ms))
    main_host().pause(Duration.from_ms(stall.ms))
    if stall.from_ms < 0 { type_at(player, typed_at, key) }
    wait(1s)
    expect screen_of(player).contains("Paused")

    player.type_text("\r")
    wait(first_beat_length(pace) * 3 - 250ms)
    screen = press(player, "j")
    expect screen.contains("Get ready")
    expect screen.contains(no_drop) and screen.contains("(+1 on the floor)")
  })
}

test "no pause reopens a window that has closed" with scenarios {
  delay = each(25ms, 45ms, 70ms)
  keys = each("q", escape, "{escape}\r")
  on_machine(() => {
    (player, closes) = start_eyelet(:wild)
    type_at(player, closes + delay, keys)
    wait(100ms)
    screen = press(player, "\rj")
    expect screen.contains("Get ready")
    expect screen.contains(one_drop) and screen.contains("(+0 on the floor)")
  })
}
