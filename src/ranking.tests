// How scarves are ranked within their pair, and which pair a run starts with.
import bytes { Bytes }
import io
import server/scenarios { wait }
import ./book { Pace, Pair, Pattern }
import ./drawer { Drawer, Keepsake }
import ./drawer_screen
import ./loops { Loop }
import ./testing/drawers { add_scarf, words_of, worth }
import ./testing/games { brisk_freehand, gentle_eyelet, wild_eyelet }
import ./testing/keys {
  down_arrow, escape, keys_to_cast_on, keys_to_choose, left_arrow, right_arrow, up_arrow,
}
import ./testing/players { Player }
import ./testing/terminals { on_machine, press, screen_of, start_program }

data Knitted { pair: Pair, points: Size, second: u8 } where points <= 2

// A scarf as it was saved before there was a book.
data OldKeepsake { started: Moment, loops: List<Loop> }
OldKeepsake is Bytes

test "places count from 1 for each pair, and the older scarf wins a tie" (scarves: List<Knitted>) {
  var drawer = Drawer.new()
  for knitted in scarves {
    started = Moment.from_seconds(knitted.second)
    drawer.put("{knitted}", Keepsake { ..worth(knitted.points), started, pair: knitted.pair })
  }

  var at = 0
  for pattern in [Pattern.eyelet, :zigzag, :leaf, :lace, :freehand] {
    for pace in [Pace.gentle, :brisk, :wild] {
      pair = Pair { pattern, pace }
      var rivals =
        scarves.filter(each => each.pair == pair).sorted_by(each => (-each.points, each.second))
      rivals.dedup()
      expect drawer.count(pair) == rivals.size
      expect drawer.find_best(pair) == if rivals.is_empty() { none } else { at }
      for ahead, rival in rivals {
        expect drawer.entries[at].name == "{rival}" and drawer.place(at) == ahead + 1
        at += 1
      }
    }
  }
}

test "the drawer lists each pair's scarves from place 1, and opens on the current pair's best" {
  var drawer = Drawer.new()
  for points in 1..=30 { add_scarf(edit drawer, :eyelet, :wild, points) }
  add_scarf(edit drawer, :eyelet, :gentle, 5)
  for points in [9, 8] { add_scarf(edit drawer, :freehand, :brisk, points) }

  var player = Player.new(drawer)
  expect player.press("o").lines().map(line => words_of(line)).has("Freehand Brisk 1 9 9 0")
  expect player.app.screen == :drawer(drawer_screen.Position { selected: 31 })
  expect player.press(up_arrow.repeat(31)).lines()[..4].map(line => words_of(line)) == [
    "Pattern Pace Place Score Rows Holes",
    "Eyelet Gentle 1 5 5 0",
    "Eyelet Wild 1 30 30 0",
    "Eyelet Wild 2 29 29 0",
  ]
}

test "the program starts with the latest scarf's pair, or else with Eyelet at Gentle" {
  var drawer = Drawer.new(), player = Player.new()
  expect player.screen().contains("Eyelet at Gentle")

  // The latest is neither the best, nor at an end of the list.
  add_scarf(edit drawer, :zigzag, :brisk, 9)
  add_scarf(edit drawer, :lace, :gentle, 9)
  add_scarf(edit drawer, :leaf, :wild, 1)
  player = Player.new(drawer)
  expect player.screen().contains("Leaf at Wild") and player.press("\r").contains("Leaf at Wild")
}

test "an old scarf is ranked apart from two new ones, whose pair the next run starts with"
    with drawer {
  old_file = bytes.encode(OldKeepsake {
    started: Clock.now() - 24h,
    loops: List.filled_by(271, at => Loop { origin: :increase, row: at / 7, points: 4 }),
  })

  io.make_folders("drawer")
  io.save("drawer/old.scarf", old_file)
  var player = Player.new(Drawer.load("drawer"))
  expect player.screen().contains("Freehand at Brisk")
  page = player.press(keys_to_choose(gentle_eyelet, from: brisk_freehand))
  expect page.contains("Eyelet at Gentle: Not knitted yet")
  _ = player.press("\r")
  chart = player.knit_to_end()
  expect player.screen().contains("with 782 points. It ranks 1 of 1.")

  _ = player.press("\r")
  expect player.knit_to_end(missed: [1, 2, 3]) == "{chart[..10]}jk{chart[12..24]}j{chart[25..]}"
  player.expect_on_screen([
    "with 770 points. It ranks 2 of 2.",
    "Stitches 7 = 7 +15 inc -12 dec -3 dropped",
  ])

  listed = player.press("o").lines()[1..4].map(line => line.words().list()[..4].join(" "))
  expect listed == ["Eyelet Gentle 1 782", "Eyelet Gentle 2 770", "Freehand Brisk 1 1084"]
  player.app.save("drawer")
  expect io.read("drawer/old.scarf") == old_file

  player = Player.new(Drawer.load("drawer"))
  expect player.screen().contains("Next scarf: Eyelet at Gentle")
  in_book = player.press("p")
  expect in_book.contains("Your best is 782 points")
  expect player.press(up_arrow + left_arrow) == in_book
  expect player.press(down_arrow + right_arrow).contains("Zigzag at Brisk")
  expect player.press(escape).contains("Next scarf: Eyelet at Gentle")
}

test "the next run starts with the pair of a game that was quit part way" with scenarios {
  on_machine(() => {
    first = start_program()
    keys = keys_to_cast_on(Pair { pattern: :zigzag, pace: :wild })
    expect press(first, keys).contains("Zigzag at Wild")
    wait(9s)
    expect press(first, "q").contains("Paused")
    first.type_text("q")
    expect first.wait_for_exit(1s) == 0

    second = start_program()
    expect press(second, "").contains("Next scarf: Zigzag at Wild")
    expect press(second, "o").contains("Zigzag")
  })
}

test "a second copy ranks only the scarves it knows of, and the next run has all" with scenarios {
  on_machine(() => {
    for player in [start_program(), start_program()] {
      _ = press(player, keys_to_cast_on(wild_eyelet))
      wait(12s)
      expect screen_of(player).contains("The scarf got away, with 0 points. It ranks 1 of 1.")
      player.type_text("q")
      expect player.wait_for_exit(1s) == 0
    }

    listed = press(start_program(), "o").lines()[1..3].map(line => words_of(line))
    expect listed[0].starts_with("Eyelet Wild 1 0") and listed[1].starts_with("Eyelet Wild 2 0")
  })
}
