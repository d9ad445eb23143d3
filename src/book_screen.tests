// The pattern book: its pages, its keys, and when it opens.
import ./yarn
import ./testing/keys { down_arrow, escape, left_arrow, right_arrow, up_arrow }
import ./testing/players { Player, at_first_beat }

fn frame_of(pair: Pair) -> Frame {
  var session = ui.Session.new((80, 23))
  session.render((edit provider) => with ui.View = edit provider { _ = show(Drawer.new(), pair) })
}

table Arrow | keys: Str   | rows: Int | columns: Int {
  up        | up_arrow    | -1        | 0
  down      | down_arrow  | 1         | 0
  left      | left_arrow  | 0         | -1
  right     | right_arrow | 0         | 1
}

test "a page of the book has its pace's beats and tempos, and fits above the line of keys" {
  (pace, text) = each(
    (Pace.gentle, "200 beats, from 60 to 120 bpm"),
    (:brisk, "400 beats, from 76 to 210 bpm"),
    (:wild, "600 beats, from 140 to 210 bpm"),
  )

  pattern = each(Pattern.all)
  screen = frame_of(Pair { pattern, pace }).text()
  expect screen.contains(text) and screen.contains("Not knitted yet")
  expect screen.contains("[{pattern.title}]") and screen.contains("[{pace.title}]")
  expect screen.count("[") == 2 and not screen.contains("…")
}

test "a page of the book has its chart, and the whole of a swatch of it" {
  (pattern, shapings) = each((Pattern.eyelet, 12), (:zigzag, 21), (:leaf, 12), (:lace, 36))
  screen = frame_of(Pair { pattern, pace: :gentle }).text()
  expect screen.contains(pattern.chart else panic("it has a chart"))
  expect screen.count(yarn.glyph(:increase)) == shapings
  expect screen.count(yarn.glyph(:decrease(0, 1))) == shapings
  expect screen.count(yarn.glyph(:cast_on)) == 7
  expect swatch(pattern).loops[7..].all(each => each.points == max_points)
}

test "Freehand's page has a description in place of a chart and a swatch" {
  screen = frame_of(Pair { pattern: :freehand, pace: :gentle }).text()
  expect screen.contains("new each game")
    and not screen.contains("JJJ")
    and not screen.contains(">>>")
}

test "the book's arrows stop at the ends, Esc changes nothing and Enter casts on" (
  arrows: List<Arrow>,
  casts_on: Bool,
) {
  var player = Player.new()
  at_title = player.screen()
  var row = Int(player.app.pair().pattern), column = Int(player.app.pair().pace)
  in_book = player.press("p")
  for arrow in arrows {
    _ = player.press(arrow.keys)
    row = (row + arrow.rows).clamp(0, 4)
    column = (column + arrow.columns).clamp(0, 2)
  }

  pattern = ["Eyelet", "Zigzag", "Leaf", "Lace", "Freehand"][row]
  name = "{pattern} at {["Gentle", "Brisk", "Wild"][column]}"
  expect player.screen().contains(name)
  if casts_on {
    screen = player.press("\r")
    expect screen.contains(name) and screen.contains("{200 * (column + 1)} beats left")
  } else {
    expect player.press(escape) == at_title and player.press("P") == in_book
    _ = player.press("q")
    expect player.session.has_quit()
  }
}

test "P opens the book only once a game is over, and every screen of a game names its pair" {
  var player = at_first_beat()
  for keys in ["", "q", "\r"] {
    screen = player.press(keys)
    expect screen.contains("Freehand at Brisk") and player.press("pP") == screen
  }

  for _ in 0..100 { player.wait(250ms) }
  finished = player.screen()
  expect finished.contains("Freehand at Brisk") and finished.contains("ranks 1 of 1")
  expect player.press("p").contains("Freehand at Brisk: Your best is 0 points")
  expect player.press(right_arrow).contains("Freehand at Wild: Not knitted yet")
  expect player.press(escape) == finished and player.press("\r").contains("Freehand at Brisk")
}
