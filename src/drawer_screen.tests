// How the drawer shows a scarf, and its keys.
import ./game { Game }
import ./room
import ./testing/games { brisk_freehand, play_beats, started, wait_beats }
import ./testing/keys { down_arrow, escape, keys_to_cast_on, left_arrow, right_arrow }
import ./testing/players { Player }

// Returns the lines on which this column has a loop or a hole, counted from the middle one.
fn lanes(frame: Frame, x: Size) -> List<Int> {
  var found = List<Int>()
  for y, line in frame.text().lines() {
    if line.char_list().get(x) is some('>' | '(' | '─' | '│' | '╞') {
      found.push(y - frame.rows / 2)
    }
  }

  found
}

// Compares the newest rows beyond the doorstep, as the room and the drawer show them.
fn expect_same_shape(game: Game) {
  var in_room = Frame.new((80, room.height)), in_drawer = Frame.new((80, max_width))
  room.draw(edit in_room, game)
  draw_flat(edit in_drawer, game.scarf.outside(), 0)
  for x in [0, loop_columns] {
    expect lanes(in_drawer, x) == lanes(in_room, room.door_x + x)
  }
}

test "an unfinished last row lies at the scarf's edge, as it did on the floor" {
  var game = started()
  play_beats(edit game, 3)
  wait_beats(edit game, 30)
  expect game.phase is :over
  expect_same_shape(game)
}

test "whenever a game stops, the drawer shows the shape that left the door" (
  seed: u8,
  streaks: List<u8>,
) {
  var game = started(seed)
  for streak in streaks {
    if game.phase is not :knitting { break }
    play_beats(edit game, streak)
    wait_beats(edit game, 1)
    expect_same_shape(game)
  }

  while game.phase is not :over {
    wait_beats(edit game, 1)
    expect_same_shape(game)
  }
}

test "the loops of a damaged file can be drawn, whatever they hold" (scarf: List<Loop>) {
  var frame = Frame.new((80, max_width))
  draw_flat(edit frame, scarf, 0)
  expect frame.text().is_blank() == scarf.is_empty()
}

test "a finished scarf is in the drawer, holes and all" {
  var player = Player.new()
  expect player.press("o").contains("The drawer is empty")
  expect player.press(escape).contains("R U N A W A Y")

  // The first game is left alone, and the second knits one stitch and later drops it.
  for stitches in 0..=1 {
    _ = player.press(if stitches == 0 { keys_to_cast_on(brisk_freehand) } else { "\r" })
    player.reach_beat()
    _ = player.press("j".repeat(stitches))
    for _ in 0..80 { player.wait(250ms) }
  }

  expect player.screen().contains("It ranks 2 of 2.")
  expect player.drawer().entries[1].scarf.loops == player.game().scarf.loops
  first = player.press("o")
  expect first.contains("│││") and first.contains("╞══")
  expect player.press(right_arrow) != first and player.press(left_arrow) == first
  _ = player.press(right_arrow + down_arrow)
  expect player.app.screen == :drawer(Position { selected: 1, first_row: 0 })
}
