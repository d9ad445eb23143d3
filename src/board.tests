import ./hook { Direction }
import ./loops { Stitch }
import ./pattern { max_width }
import ./players { play_beats, started, wait_beats }

type Move = play(u8) | wait | press(Stitch) | hook | needles | steer(Direction)

// Does as the screen says, and returns false if it has nothing more to mend.
fn follow_advice(edit game: Game) -> Bool {
  text = advice(game)
  if text.starts_with("→") {
    game.move_hook(:to_door)
  } else if text.starts_with("←") {
    game.move_hook(:to_needles)
  } else if text.starts_with("Ladder!") or text.contains("Space twice") {
    game.take_needles()
    game.take_hook()
  } else {
    return false
  }

  true
}

test "any game can be drawn, and its advice mends all that can be" (seed: u8, moves: List<Move>) {
  var game = started(seed), session = ui.Session.new((80, 24))
  for move in moves {
    match move {
      :play(beats) => play_beats(edit game, beats)
      :wait => wait_beats(edit game, 1)
      :press(stitch) => game.press(stitch)
      :hook => game.take_hook()
      :needles => game.take_needles()
      :steer(direction) => game.move_hook(direction)
    }
  }

  frame = session.render((edit provider) => with ui.View = edit provider { show(game) })
  expect frame.text().contains("Stitches {game.scarf.stitch_count()} = ")
  expect game.scarf.loops.chunks_by(each => each.row).all(row => row.size <= max_width)

  var mended = copy game.scarf
  for id in 0..mended.loops.size {
    if mended.can_mend(id) { mended.mend(id) }
  }

  var keys = 0
  while follow_advice(edit game) {
    keys += 1
    expect keys <= 1000
  }

  expect game.scarf == mended
}
