import ./book { Pace, Pair }
import ./testing/games { play_beats, started, wait_beats }

fn lines_of(game: Game) -> List<Text> {
  var frame = Frame.new((80, height))
  draw(edit frame, game)
  frame.text().lines().map(line => copy line)
}

test "a ladder shows its rungs, its running end and the loops in its path" {
  var game = started()
  wait_beats(edit game, 1)
  play_beats(edit game, 2)
  expect lines_of(game)[middle - 3].contains("│││││││││ @ " + "~~~".repeat(5) + "_")

  game.take_hook()
  game.move_hook(:to_door)
  expect lines_of(game)[middle - 3].contains("│││══J│││ @ ")
}

test "a loop is drawn beyond the door just when it's final, and no two overlap" {
  var game = started()
  for beat in 0..150 {
    if beat % 40 == 20 { wait_beats(edit game, 1) } else { play_beats(edit game, 1) }
    var used = Set<(Int, Int)>()
    for id in 0..game.scarf.loops.size {
      (x, y) = position(game.scarf, id)
      expect (x >= door_x) == (id < game.scarf.doorstep)
      expect (y - middle).abs() <= max_width / 2 and not used.has((x, y))
      used.add((x, y))
    }
  }
}

test "the ball of yarn shrinks by thirds, at any pace" {
  var game = started(pair: Pair { pattern: :eyelet, pace: each(Pace.all) })
  for ball in [`(//\\/)`, "(///)", "@"] {
    expect lines_of(game)[middle].contains(ball)
    play_beats(edit game, game.stream.pair.pace.beats / 3 + 1)
  }
}
