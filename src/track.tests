import ./testing/games { gentle_eyelet, play_beats, started, wait_beats }

test "a key is wholly inside the target just while it can be played" {
  var game = started(), frame = Frame.new((80, height))
  tick = each(0..ticks_per_beat)
  for _ in 0..tick { game.tick() }
  draw(edit frame, game)

  targets = [
    "┃      J ", "┃     J ┃", "┃    J  ┃", "┃   J   ┃", "┃  J    ┃", "┃ J     ┃", "┃ late!  J",
    "┃ late! J",
  ]
  expect frame.text().starts_with(" plain     {targets[tick]}")
}

test "the count after a pause hides no key" {
  var game = started(), frame = Frame.new((80, height))
  stitch = each(Stitch.all)
  while game.stream.upcoming[0] != stitch { play_beats(edit game, 1) }
  for _ in 0..due_tick { game.tick() }
  draw(edit frame, game, resume_count: 3)
  expect frame.text().contains("┃   3   ┃")
  expect frame.text().contains("┃   {stitch.key}   ┃".upper_ascii())
}

test "a stitch that differs from its chart is a small letter" {
  var game = started(pair: gentle_eyelet)
  var frame = Frame.new((80, height))
  wait_beats(edit game, 3)
  play_beats(edit game, 5)
  draw(edit frame, game)

  // These are beats 9 to 16.
  letters = frame.text()
    .lines()
    .map(line => line[10..].char_list().filter(c => Stitch.for_key(c) is not none))
  expect letters == [['J', 'j', 'J', 'J', 'J', 'J'], ['K', 'k'], []]
}
