import ./game { Game }
import ./room
import ./testing/games { play_beats, started, wait_beats }

// Returns the lines on which this column has a loop or a hole, counted from the middle one.
fn lanes(frame: Frame, x: Size) -> List<Int> {
  var found = List<Int>()
  for y, line in frame.text().lines() {
    if line.char_list().get(x) is some('>' | '(' | '─' | '│' | '╞') {
      found.push(y - frame.rows / 2)
    }
  }

  found
}

// Compares the newest rows beyond the doorstep, as the room and the drawer show them.
fn expect_same_shape(game: Game) {
  var in_room = Frame.new((80, room.height)), in_drawer = Frame.new((80, max_width))
  room.draw(edit in_room, game)
  draw_flat(edit in_drawer, game.scarf.outside(), 0)
  for x in [0, loop_columns] {
    expect lanes(in_drawer, x) == lanes(in_room, room.door_x + x)
  }
}

test "an unfinished last row lies at the scarf's edge, as it did on the floor" {
  var game = started()
  play_beats(edit game, 3)
  wait_beats(edit game, 30)
  expect game.phase is :over
  expect_same_shape(game)
}

test "whenever a game stops, the drawer shows the shape that left the door" (
  seed: u8,
  streaks: List<u8>,
) {
  var game = started(seed)
  for streak in streaks {
    if game.phase is not :knitting { break }
    play_beats(edit game, streak)
    wait_beats(edit game, 1)
    expect_same_shape(game)
  }

  while game.phase is not :over {
    wait_beats(edit game, 1)
    expect_same_shape(game)
  }
}

test "the loops of a damaged file can be drawn, whatever they hold" (scarf: List<Loop>) {
  var frame = Frame.new((80, max_width))
  draw_flat(edit frame, scarf, 0)
  expect frame.text().is_blank() == scarf.is_empty()
}
