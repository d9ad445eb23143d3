import ./yarn

fn frame_of(pair: Pair) -> Frame {
  var session = ui.Session.new((80, 23)), shown = pair
  session.render((edit provider) => with ui.View = edit provider { show(Drawer.new(), edit shown) })
}

test "a page has its pace's beats and tempos, and fits above the line of keys" {
  (pace, text) = each(
    (Pace.gentle, "200 beats, from 60 to 120 bpm"),
    (:brisk, "400 beats, from 76 to 210 bpm"),
    (:wild, "600 beats, from 140 to 210 bpm"),
  )

  pattern = each(Pattern.all)
  screen = frame_of(Pair { pattern, pace }).text()
  expect screen.contains(text) and screen.contains("Not knitted yet")
  expect screen.contains("[{pattern.title}]") and screen.contains("[{pace.title}]")
  expect screen.count("[") == 2 and not screen.contains("…")
}

test "a page has its chart, and the whole of a swatch of it" {
  (pattern, shapings) = each((Pattern.eyelet, 12), (:zigzag, 21), (:leaf, 12), (:lace, 36))
  screen = frame_of(Pair { pattern, pace: :gentle }).text()
  expect screen.contains(pattern.chart else panic("it has a chart"))
  expect screen.count(yarn.glyph(:increase)) == shapings
  expect screen.count(yarn.glyph(:decrease(0, 1))) == shapings
  expect screen.count(yarn.glyph(:cast_on)) == 7
  expect swatch(pattern).loops[7..].all(each => each.points == max_points)
}

test "Freehand has a description in place of a chart and a swatch" {
  screen = frame_of(Pair { pattern: :freehand, pace: :gentle }).text()
  expect screen.contains("new each game")
    and not screen.contains("JJJ")
    and not screen.contains(">>>")
}
