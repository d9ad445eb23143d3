import ./testing/players { in_opening_count }

test "the beat keeps time at any frame rate, until the game falls 0.4 s behind" {
  var player = in_opening_count()
  frame_ms = each(1, 16, 125)
  for _ in 0..4000 / frame_ms { player.frame_after(Duration.from_ms(frame_ms)) }

  // At 76 a minute, four seconds are just over five beats, of which four are the opening count.
  expect player.stage() is :playing
    and player.game().stream.beat == 1
    and player.game().tick_in_beat == 0

  // As of the last frame this key would be early.
  player.now += 100ms
  player.act(:knit(:plain))
  expect player.game().last_outcome == :knitted
  player.frame_after(401ms)
  expect player.stage() is :paused
}
