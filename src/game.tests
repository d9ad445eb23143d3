// Beats, misses and the flow, and how a game ends.
import ./book { Pace }
import ./scarf { floor_rows }
import ./testing/games { Move, brisk_freehand, make_move, play_beats, started, wait_beats }
import ./testing/keys { keys_to_cast_on }
import ./testing/players { Player, at_first_beat }

test "the right key counts only near the beat, and a miss drops just one loop" {
  var game = started()
  tick = each(0..ticks_per_beat)
  for _ in 0..tick { game.tick() }
  game.press(:plain)
  for _ in tick..ticks_per_beat { game.tick() }

  expected: Outcome = match tick {
    0 => :missed(:early)
    1..=5 => :knitted
    else => :missed(:late)
  }

  expect game.last_outcome == expected
  expect game.scarf.stitch_count() == if expected is :knitted { 7 } else { 6 }
}

test "only the first key of a beat counts" {
  var game = started()
  game.tick()
  for stitch in [Stitch.decrease, :increase, :plain] { game.press(stitch) }
  expect game.last_outcome == :missed(:wrong_key) and game.tally == Tally { drops: 1 }
  expect game.streak == 0
}

test "keys do nothing during the opening count" {
  var game = Game.new(1, brisk_freehand)
  game.press(:decrease)
  expect game.scarf == Game.new(1, brisk_freehand).scarf
}

test "flow builds with each stitch, and outlasts a miss" {
  var game = started()
  play_beats(edit game, 2)
  expect game.flow() == 1
  wait_beats(edit game, 1)
  play_beats(edit game, 1)
  expect game.flow() == 2
}

test "a perfect game quickens to the end, and every stitch is scored" {
  (pace, beats, first, last) =
    each((Pace.gentle, 200, 60, 120), (:brisk, 400, 76, 210), (:wild, 600, 140, 210))
  var game = started(each(1..4), Pair { pattern: :freehand, pace })
  for beat in 0..beats {
    expect game.phase is :knitting and game.tempo() == first + (last - first) * beat / beats
    play_beats(edit game, 1)
  }

  expect game.phase is :running_away and game.tempo() == last

  wait_beats(edit game, floor_rows)
  expect game.phase is :over and game.scarf.score() == 3 * (1 + 2 + 3) + (beats - 9) * 4
}

test "the scarf runs away when its last loop is dropped" {
  var game = started()
  wait_beats(edit game, 6)
  expect game.phase is :knitting
  wait_beats(edit game, 1)
  expect game.phase is :running_away
  wait_beats(edit game, floor_rows)
  expect game.phase is :over and game.scarf.score() == 0
}

test "any game keeps its rules, and comes to an end" (seed: u8, pair: Pair, moves: List<Move>) {
  var game = started(seed, pair)
  for move in moves {
    was = copy game.scarf
    make_move(edit game, move)

    expect game.scarf.outside()[..was.doorstep] == was.outside()
    expect game.scarf.width() <= stream.max_width
    expect game.scarf.loops.chunks_by(each => each.row).all(row => row.size <= 11)
  }

  game.take_needles()
  wait_beats(edit game, 1 + grace_beats + stream.max_width + floor_rows)
  expect game.phase is :over
}

test "a game that's left alone ends, and another can begin" {
  var player = at_first_beat()
  for _ in 0..80 { player.wait(250ms) }
  expect player.screen().contains("The scarf got away, with 0 points.")
  expect player.press("\r").contains("Stitches 7")
}

test "Freehand at Wild gets away after seven beats, if it's left alone" {
  var player = Player.new()
  screen = player.press(keys_to_cast_on(Pair { pattern: :freehand, pace: :wild }))
  expect screen.contains("Freehand at Wild   140 bpm   600 beats left")
  player.wait(12s)
  player.expect_on_screen(["The scarf got away, with 0 points", "593 beats left"])
}
