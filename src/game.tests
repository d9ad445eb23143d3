import ./players { play_beats, started, wait_beats }
import ./scarf { floor_rows }

test "the right key counts only near the beat, and a miss drops just one loop" {
  var game = started()
  tick = each(0..ticks_per_beat)
  for _ in 0..tick { game.tick() }
  game.press(:plain)
  for _ in tick..ticks_per_beat { game.tick() }

  expected: Outcome = match tick {
    0 => :missed(:early)
    1..=5 => :knitted
    else => :missed(:late)
  }

  expect game.last_outcome == expected
  expect game.scarf.stitch_count() == if expected is :knitted { 7 } else { 6 }
}

test "only the first key of a beat counts" {
  var game = started()
  game.tick()
  for stitch in [Stitch.decrease, :increase, :plain] { game.press(stitch) }
  expect game.last_outcome == :missed(:wrong_key) and game.tally == Tally { drops: 1 }
  expect game.streak == 0
}

test "keys do nothing during the count-in" {
  var game = Game.new(1)
  game.press(:decrease)
  expect game.scarf == Game.new(1).scarf
}

test "flow builds with each stitch, and outlasts a miss" {
  var game = started()
  play_beats(edit game, 11)
  expect game.flow() == 1
  wait_beats(edit game, 1)
  play_beats(edit game, 1)
  expect game.flow() == 2
}

test "a perfect game quickens to the end, and every stitch is scored" {
  var game = started(each(1..4))
  expect game.tempo() == 76
  play_beats(edit game, total_beats)
  expect game.phase is :running_away and game.tempo() == 210

  wait_beats(edit game, floor_rows)
  expect game.phase is :over and game.scarf.score() == 12 * (1 + 2 + 3) + 364 * 4
}

test "the scarf runs away when its last loop is dropped" {
  var game = started()
  wait_beats(edit game, 6)
  expect game.phase is :knitting
  wait_beats(edit game, 1)
  expect game.phase is :running_away
  wait_beats(edit game, floor_rows)
  expect game.phase is :over and game.scarf.score() == 0
}
