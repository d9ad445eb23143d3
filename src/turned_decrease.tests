// A decrease that turns plain on the track, because only one loop is left for it.
import ./game { Tally }
import ./loops { Stitch }
import ./scarf { Scarf }
import ./stream
import ./timing { Action }
import ./testing/games { wild_eyelet }
import ./testing/players { Player, Wait, at_beat, playing }

// Leaves one loop, so that beat 11 turns from L to j as it begins, and waits until that's due.
fn at_turned_decrease() -> Player {
  var player = playing(wild_eyelet)
  _ = player.knit_to(10, missed: [3, 4, 5, 6, 7, 10])
  expect player.screen().lines()[4].starts_with(" decrease  ┃       L ")
  player.expect_on_screen(["+4 on the floor"])
  player.reach_beat()
  expect player.letter_between_bars() == "j"
  player
}

// Misses beats 3 to 7, and types J for beat 10's K. That leaves one loop for beat 11's decrease.
fn before_turned_decrease() -> Player {
  var player = at_beat(2, wild_eyelet)
  for beat in 7..=9 {
    player.run_to(beat, 350)
    player.act(:knit(:plain))
  }

  expect player.game().scarf.stitch_count() == 1 and player.stitch_of(10) is :decrease
  player
}

test "a decrease becomes a plain stitch if only one loop will be left for it" {
  var track = stream.stream_of([:plain, :decrease, :increase, :decrease])
  track.advance(Scarf.cast_on(1))
  expect track.upcoming[..3] == [:plain, :increase, :decrease]
}

test "L or J knits a decrease that has only just turned plain" {
  var player = at_turned_decrease()
  _ = player.press(each("l", "j"))
  player.expect_on_screen(["+5 on the floor", "Stitches 1 = 7 +0 inc -0 dec -6 dropped +0 rescued"])

  _ = player.knit_to_end()
  player.expect_on_screen([
    "The scarf is finished, with 2,356 points",
    "Stitches 7 = 7 +45 inc -39 dec -6 dropped +0 rescued",
  ])
}

test "K is wrong for a turned decrease, and so is L for one that joined the track as a small j" {
  var player = at_turned_decrease()
  key = each("k", "l")
  if key == "l" {
    expect player.knit_to(24).starts_with("j")
    player.reach_beat()
    expect player.letter_between_bars() == "j"
  }

  expect player.press(key).contains("wrong") and player.game().tally.drops == 7
}

test "either key for a decrease that has just turned plain is right, wherever a key can wait" {
  var player = before_turned_decrease()
  key = Action.knit(each(Stitch.plain, :decrease))
  player.run_to(10, 590)
  match each("wait", "count", "hold-up") {
    "wait" => {
      player.stutter(Wait { ms: 70 })
      player.act(key)
    }
    "count" => {
      player.app.pause()
      player.resume()
      player.act(key)
    }
    else => {
      player.now += 1s
      player.act(key)
      player.now += 1s
      player.resume()
    }
  }

  game = player.game()
  expect game.last_outcome == :knitted and game.tally == Tally { drops: 6 }
}

test "L or J for a turned decrease does nothing if a long save made it early, or if it's late" {
  var player = before_turned_decrease()
  player.save_for(500ms)
  player.timetable.began += 500ms
  key = Action.knit(each(Stitch.plain, :decrease))
  player.run_to(10, 90)
  player.act(key)
  expect player.game().awaits_key()

  player.run_to(10, 790)
  player.stutter(Wait { ms: 30 })
  player.act(key)
  expect player.game().stream.beat == 11 and player.game().awaits_key()
}
