import ./players { play_beats, started }

test "a key is wholly inside the target just while it can be played" {
  var game = started(), frame = Frame.new((80, height))
  tick = each(0..ticks_per_beat)
  for _ in 0..tick { game.tick() }
  draw(edit frame, game)

  targets = [
    "┃      J ", "┃     J ┃", "┃    J  ┃", "┃   J   ┃", "┃  J    ┃", "┃ J     ┃", "┃ late!  J",
    "┃ late! J",
  ]
  expect frame.text().starts_with(" plain     {targets[tick]}")
}

test "the count hides no key" {
  var game = started(), frame = Frame.new((80, height))
  stitch = each(Stitch.all)
  while game.pattern.upcoming[0] != stitch { play_beats(edit game, 1) }
  for _ in 0..due_tick { game.tick() }
  draw(edit frame, game, count: 3)
  expect frame.text().contains("┃   3   ┃")
  expect frame.text().contains("┃   {key(stitch)}   ┃".upper_ascii())
}
