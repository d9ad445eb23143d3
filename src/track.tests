import ./players { started }

test "a key is wholly inside the target just while it can be played" {
  var game = started(), frame = Frame.new((80, height))
  tick = each(0..ticks_per_beat)
  for _ in 0..tick { game.tick() }
  draw(edit frame, game)

  targets = [
    "┃      J ", "┃     J ┃", "┃    J  ┃", "┃   J   ┃", "┃  J    ┃", "┃ J     ┃", "┃ late!  J",
    "┃ late! J",
  ]
  expect frame.text().starts_with(" plain     {targets[tick]}")
}
