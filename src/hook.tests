// The hook: where it goes, what it mends, and what a rescue costs.
import ./game { Tally }
import ./scarf { floor_rows }
import ./testing/games { gentle_eyelet, play_beats, started, wait_beats }
import ./testing/keys { down_arrow, left_arrow, right_arrow, up_arrow }
import ./testing/players { Wait, at_beat, at_first_beat, playing }

// Loop 3 is a decrease of loops 0 and 1, and has been dropped. Both of those are loose.
fn forked() -> Scarf {
  var scarf = Scarf.cast_on(3)
  scarf.knit(:decrease, 1)
  scarf.knit(:plain, 1)
  scarf.drop_loop()
  scarf.run_ladders()
  scarf
}

test "at a fork, the hook takes the branch that still needs it" {
  var scarf = forked()
  mended = each(0, 1)
  scarf.mend(mended)
  expect step(scarf, mended, :to_needles) == 3
  expect step(scarf, 3, :to_door) == 1 - mended
}

test "the hook stops at the scarf's edges" {
  expect step(forked(), 3, :down) == 4
  expect step(forked(), 3, :up) is none and step(forked(), 4, :down) is none
  expect step(forked(), 3, :to_needles) is none and step(forked(), 0, :to_door) is none
}

test "the hook starts on the ladder that's worth most" {
  var scarf = Scarf.cast_on(3)
  for points in [1, 4, 2] { scarf.knit(:plain, points) }
  for _ in 0..3 { scarf.drop_loop() }
  expect start(scarf) == scarf.holder(4)
}

test "the hook stops at the doorstep" {
  var fabric = Scarf.cast_on(1)
  for _ in 0..scarf.floor_rows { fabric.knit(:plain, 1) }
  expect fabric.doorstep == 1
  expect step(fabric, 2, :to_door) == 1 and step(fabric, 1, :to_door) is none
}

test "a ladder can be chased and worked back onto the needle, at the cost of the flow" {
  var game = started()
  wait_beats(edit game, 1)
  play_beats(edit game, 3)
  game.take_hook()
  expect game.streak == 0

  for _ in 0..4 { game.move_hook(:to_door) }
  expect game.scarf.stitch_count() == 6
  for _ in 0..4 { game.move_hook(:to_needles) }
  expect game.scarf.stitch_count() == 7 and game.tally == Tally { drops: 1, rescues: 1 }
  expect game.scarf.loops.all(each => each.is_knitted())
}

test "beats go unplayed during a rescue and just after it, and the ladder keeps running" {
  var game = started()
  wait_beats(edit game, 1)
  play_beats(edit game, 1)
  game.take_hook()
  play_beats(edit game, 20)
  expect game.stream.beat == 22 and game.last_outcome == :unplayed
  expect game.scarf.loops[0].state is :undone

  game.take_needles()
  wait_beats(edit game, 3)
  expect game.tally == Tally { drops: 1 }
  wait_beats(edit game, 1)
  expect game.tally == Tally { drops: 2 }
}

test "a hook that waits in a ladder's path catches it" {
  var game = started()
  wait_beats(edit game, 1)
  play_beats(edit game, 1)
  game.take_hook()
  game.move_hook(:down)
  for _ in 0..5 { game.move_hook(:to_door) }
  game.move_hook(:up)
  wait_beats(edit game, 20)
  expect game.scarf.loops.filter(each => not each.is_knitted()).map(each => each.row)
    == [4, 5, 6, 7, 8]
}

test "reaching for the hook costs nothing when there's no ladder" {
  var game = started()
  play_beats(edit game, 5)
  game.take_hook()
  expect game.hook is none and game.streak == 5
}

test "the hook still mends while the scarf runs away, and is let go at the doorstep" {
  var game = started()
  play_beats(edit game, 1)
  wait_beats(edit game, 7)
  expect game.phase is :running_away

  // The one stitch that was worth a point was the last to drop.
  game.take_hook()
  expect game.tally == Tally { drops: 7, rescues: 1 }
  game.move_hook(:to_door)
  wait_beats(edit game, floor_rows - 2)
  expect game.hook is not none
  wait_beats(edit game, 1)
  expect game.hook is none and game.scarf.score() == 0
  wait_beats(edit game, 1)
  expect game.phase is :over and game.scarf.score() == 1
}

test "the screen talks the player through a rescue" {
  var player = at_first_beat()
  (chase, back) = each(("d", "a"), (right_arrow, left_arrow))
  expect player.press("k").contains("Stitches 6 = 7 +0 inc -0 dec -1 dropped +0 rescued")
  player.reach_beat()
  expect player.press("j").contains("Ladder!")
  expect player.press(" ").contains("→ Chase")
  expect player.press(chase.repeat(2)).contains("← Work it back")
  expect player.press(back.repeat(2)).contains("Nothing more to mend")
  expect player.press(" ").contains("Stitches 7 = 7 +0 inc -0 dec -1 dropped +1 rescued")
}

test "the hook moves across the scarf, and a key with no job drops nothing" {
  var player = at_first_beat()
  _ = player.press("x\t")
  expect player.game().awaits_key()

  (down, up) = each(("s", "w"), (down_arrow, up_arrow))
  _ = player.press("k")
  player.reach_beat()
  expect player.press(" ").contains("→ Chase")
  expect player.press(down).contains("There's a ladder elsewhere")
  expect player.press(up).contains("→ Chase")
}

test "the hook doesn't excuse a beat that went by in a wait" {
  var player = at_beat(0)
  player.run_to(1, 590)
  player.stutter(Wait { ms: 70 })
  player.act(:switch_tool)
  expect player.game().hook is not none and player.game().tally.drops == 2
}

test "W, A, S and D move the hook, with or without Caps Lock" {
  var player = playing(gentle_eyelet)
  _ = player.knit_to(2, missed: [1])
  _ = player.press(" ")
  has_caps_lock = each(true, false)
  for (keys, advice) in [
    ("s", "There's a ladder elsewhere"),
    ("w", "→ Chase"),
    ("dd", "← Work it back"),
    ("aa", "Nothing more to mend"),
  ] {
    typed: Text = if has_caps_lock { keys.upper_ascii() } else { keys }
    expect player.press(typed).contains(advice)
  }

  player.expect_on_screen(["Stitches 7 = 7 +0 inc -0 dec -1 dropped +1 rescued"])
}
