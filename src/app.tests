import ./game { due_tick }

test "at every moment of a game, the drawer holds just what has passed the doorstep" {
  var app = App.new(Drawer.new()), now = Clock.monotonic()
  app.start(1, Moment.epoch(), now)
  while app.screen is :playing {
    now += app.game.tick_length()
    app.catch_up(now)
    is_due = app.game.awaits_key() and app.game.tick_in_beat == due_tick
    if is_due and app.game.pattern.beat % 50 != 49 {
      app.act(:knit(app.game.pattern.upcoming[0]), now)
    }

    expect app.drawer.entries.flat_map(entry => entry.scarf.loops) == app.game.scarf.outside()
  }

  expect app.screen is :finished and app.game.tally.drops == 8
  expect app.drawer.entries[0].score == app.game.scarf.score() and app.game.scarf.score() > 0
}

test "the time that a slow save takes is left out of the game" {
  var app = App.new(Drawer.new())
  now = Clock.monotonic()
  app.start(1, Moment.epoch(), now)
  app.skip(3s)
  app.catch_up(now + 3s)
  expect app.screen is :playing and app.game.tick_in_beat == 0
}
