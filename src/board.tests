import ./book { Pace, Pair, Pattern }
import ./stream { max_width }
import ./testing/games { Move, make_move, play_beats, started, wait_beats }
import ./testing/swatches { fully_mended }

// Does as the screen says, and returns false if it has nothing more to mend.
fn follow_advice(edit game: Game) -> Bool {
  text = advice(game)
  if text.starts_with("→") {
    game.move_hook(:to_door)
  } else if text.starts_with("←") {
    game.move_hook(:to_needles)
  } else if text.starts_with("Ladder!") or text.contains("Space twice") {
    game.take_needles()
    game.take_hook()
  } else {
    return false
  }

  true
}

test "any game can be drawn, and its advice mends all that can be" (
  seed: u8,
  pair: Pair,
  moves: List<Move>,
) {
  var game = started(seed, pair), session = ui.Session.new((80, 24))
  for move in moves { make_move(edit game, move) }
  frame = session.render((edit provider) => with ui.View = edit provider { show(game) })
  expect frame.text().contains("Stitches {game.scarf.stitch_count()} = ")
  expect game.scarf.loops.chunks_by(each => each.row).all(row => row.size <= max_width)

  mended = fully_mended(game.scarf)
  var keys = 0
  while follow_advice(edit game) {
    keys += 1
    expect keys <= 1000
  }

  expect game.scarf == mended
}

test "the advice gives the most that the ladders can cost" {
  var game = started()
  (stitches, stake) = each((0, "No points"), (1, "Up to 1 point"), (2, "Up to 2 points"))
  play_beats(edit game, stitches)
  wait_beats(edit game, 7)
  expect advice(game) == "Ladder! {stake} at stake. Space takes the hook."
}

test "the advice fits in 80 columns, with its margin, if the whole floor is at stake" {
  text = ladder_advice(max_width * scarf.floor_rows * max_points, max_points)
  expect text == "Ladder! Up to 616 points at stake. Space takes the hook, and ends your x4 flow."
  expect 1 + text.size <= 80
}

test "the status lines fit in 80 columns, however long the game" {
  pair = Pair { pattern: each(Pattern.lace, :freehand), pace: each(Pace.all) }
  var game = started(pair: pair), session = ui.Session.new((80, 22))
  while game.phase is :knitting {
    play_beats(edit game, 20)
    screen = session.render((edit provider) => with ui.View = edit provider { show(game) }).text()
    expect screen.contains("on the floor)  ") and screen.contains(pair.title())
    expect not screen.contains("…")
  }
}
