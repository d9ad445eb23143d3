import io
import system { FakeDisk }
import ./game { due_tick }
import ./testing/games { brisk_freehand, run_frames }

with Fs, Disk, FileInfo, FileControl = FakeDisk.new()

test "at every moment of a game, the drawer holds just what has passed the doorstep" {
  var app = App.new(Drawer.new()), now = Clock.monotonic()
  app.start(1, brisk_freehand, Moment.epoch(), now)
  while app.screen is :playing {
    run_frames(edit app, edit now, app.game.tick_length())
    is_due = app.game.awaits_key() and app.game.tick_in_beat == due_tick
    if is_due and app.game.stream.beat % 50 != 49 {
      app.act(:knit(app.game.stream.upcoming[0]), now)
    }

    expect app.drawer.entries.flat_map(entry => entry.scarf.loops) == app.game.scarf.outside()
  }

  expect app.screen is :finished and app.game.tally.drops == 8
  expect app.drawer.entries[0].score == app.game.scarf.score() and app.game.scarf.score() > 0
}

test "the time that a save of over 0.4 s takes is left out of the game" {
  var app = App.new(Drawer.new())
  now = Clock.monotonic()
  app.start(1, brisk_freehand, Moment.epoch(), now)
  app.pass_save(3s)
  app.catch_up(now + 3s)
  expect app.screen is :playing and app.game.tick_in_beat == 0
}

test "the beat keeps time at any frame rate, until the game falls 0.4 s behind" {
  var app = App.new(Drawer.new()), now = Clock.monotonic()
  app.start(1, brisk_freehand, Moment.epoch(), now)
  frame_ms = each(1, 16, 125)
  for _ in 0..4000 / frame_ms {
    now += Duration.from_ms(frame_ms)
    app.catch_up(now)
  }

  // At 76 a minute, four seconds are just over five beats, of which four are the opening count.
  expect app.screen is :playing and app.game.stream.beat == 1 and app.game.tick_in_beat == 0

  // As of the last frame this key would be early.
  app.act(:knit(:plain), now + 100ms)
  expect app.game.last_outcome == :knitted
  app.catch_up(now + 501ms)
  expect app.screen is :paused
}

type Turn = hit | miss | chase | pause | stall | key(Action)

// A run of the program that checks the drawer after every tick and key.
type Sitting { app: App, now: MonotonicTime, earlier_scarves: List<Keepsake> = [] }

fn Sitting.new(seed: Int, pair: Pair = brisk_freehand) -> Sitting {
  io.make_folders("drawer")
  var app = App.new(Drawer.new())
  now = Clock.monotonic()
  app.start(seed, pair, Moment.epoch(), now)
  Sitting { app, now }
}

fn Sitting.scarves(self) -> List<Keepsake> {
  latest = Keepsake { started: @app.started, loops: @app.game.scarf.outside(), pair: @app.pair() }
  (@earlier_scarves + [latest]).filter(scarf => not scarf.loops.is_empty())
}

fn Sitting.expect_scarves_in(self, drawer: Drawer) {
  found = drawer.entries.map(entry => copy entry.scarf.value)
  expect found.sorted_by(scarf => scarf.started) == @scarves()
}

fn Sitting.save(edit self) {
  @app.save("drawer")
  @expect_scarves_in(Drawer.load("drawer"))
}

fn Sitting.start_again(edit self, seed: Int, pair: Pair = brisk_freehand) {
  @earlier_scarves = @scarves()
  @app.start(seed, pair, @app.started + 1s, @now)
}

fn Sitting.wait(edit self, time: Duration) {
  run_frames(edit @app, edit @now, time)
  @expect_scarves_in(@app.drawer)
}

fn Sitting.press(edit self, action: Action) {
  @app.act(action, @now)
  @expect_scarves_in(@app.drawer)
}

fn Sitting.reach_next_beat(edit self) {
  while @app.screen is :playing {
    @wait(@app.game.tick_length())
    if @app.game.tick_in_beat == due_tick { return }
  }
}

fn Sitting.make(edit self, turn: Turn) {
  if @app.screen is :finished { return }
  match turn {
    :hit => {
      @reach_next_beat()
      @press(:knit(@app.game.stream.upcoming.first() else :plain))
    }
    :miss => @reach_next_beat()
    :chase => {
      @press(:switch_tool)
      for _ in 0..5 { @press(:steer(:to_door)) }
      @reach_next_beat()
      for _ in 0..5 { @press(:steer(:to_needles)) }
      @press(:switch_tool)
    }
    :pause | :stall => {
      before = copy @app.game
      if turn is :pause { @app.pause() }
      @now += 1m
      @wait(16ms)
      for action in [Action.knit(:plain), :switch_tool, :steer(:to_door), :pin] { @press(action) }
      expect @app.screen is :paused and @app.game.scarf == before.scarf
      expect @app.game.hook == before.hook and @app.game.tick_in_beat == before.tick_in_beat
      @app.resume(@now)
      while @app.screen is :resuming(_) { @wait(@app.game.tick_length()) }
    }
    :key(action) => @press(action)
  }
}

test "the drawer and the disk follow the doorstep through a game with rescues and pauses" {
  var sitting = Sitting.new(1)
  rescue: List<Turn> = [:miss, :hit, :pause, :chase]
  half_a_rescue: List<Turn> = [:miss, :hit, :key(:switch_tool), :stall, :key(:switch_tool)]
  while sitting.app.screen is :playing {
    for turns in [rescue, rescue, half_a_rescue] {
      for _ in 0..12 { sitting.make(:hit) }
      for turn in turns { sitting.make(turn) }
      sitting.save()
    }
  }

  game = sitting.app.game
  expect game.stream.is_finished() and 10 <= game.tally.rescues < game.tally.drops
  expect Drawer.load("drawer").entries.map(entry => entry.score) == [game.scarf.score()]
}

test "any play keeps each game's rows, even if two games get one name" (turns: List<Turn>) {
  var sitting = Sitting.new(1)
  for _ in 0..2 {
    while sitting.app.game.scarf.doorstep == 0 { sitting.make(:hit) }
    for turn in turns { sitting.make(turn) }
    sitting.save()

    // The games are alike, and of two with the same score, the older comes first.
    expect sitting.app.place() == sitting.earlier_scarves.size + 1
    sitting.start_again(1)
  }
}

test "each scarf keeps its pair, and is ranked only against those that share it" (
  pairs: [Pair; 3],
) {
  var sitting = Sitting.new(1, pairs[0])
  for at, pair in pairs {
    if at > 0 { sitting.start_again(1, pair) }
    while sitting.app.game.scarf.doorstep == 0 { sitting.make(:miss) }
    sitting.save()

    // None of them scores, so the newest comes last.
    expect sitting.app.place() == pairs[..at + 1].count(other => other == pair)
  }

  saved = Drawer.load("drawer").entries.sorted_by(entry => entry.scarf.started)
  expect saved.map(entry => entry.scarf.pair) == pairs
}

test "a hold-up of a third of a second doesn't pause the game" {
  var app = App.new(Drawer.new()), now = Clock.monotonic()
  app.start(1, brisk_freehand, Moment.epoch(), now)
  run_frames(edit app, edit now, 90ms)
  app.catch_up(now + 333ms)
  expect app.screen is :playing
}

// Any moment of a game that has at least ten beats to go.
data When { beat: Size, ms_later: Size } where beat < 400 - 12 and ms_later < 800

// Plays perfectly until then.
fn playing_at(when: When, edit now: MonotonicTime) -> App {
  var app = App.new(Drawer.new())
  app.start(1, brisk_freehand, Moment.epoch(), now)
  while app.game.phase is not :knitting or app.game.stream.beat < when.beat {
    play_for(edit app, edit now, app.game.tick_length())
  }

  for _ in 0..when.ms_later { play_for(edit app, edit now, 1ms) }
  app
}

fn play_for(edit app: App, edit now: MonotonicTime, time: Duration) {
  run_frames(edit app, edit now, time)
  if app.game.awaits_key() and app.game.tick_in_beat == last_open_tick {
    app.act(:knit(app.game.stream.upcoming[0]), now)
  }
}

test "at any moment, a hold-up pauses the game just if it's over 0.4 s" (when: When) {
  var now = Clock.monotonic()
  before = playing_at(when, edit now)
  for time in [100ms, 400ms, 401ms, 24h] {
    var app = copy before
    app.catch_up(now + time)
    expect app.screen == if time > 400ms { :paused } else { :playing }
  }
}

test "the right key drops nothing if it's read a quarter of a second late" {
  var now = Clock.monotonic()
  var app = playing_at(When { beat: 370, ms_later: 120 }, edit now)
  expect app.game.awaits_key() and app.game.tick_in_beat == due_tick
  app.act(:knit(app.game.stream.upcoming[0]), now + 250ms)
  expect app.game.tally.drops == 0
}

// A hold-up that doesn't pause the game. Anything shorter is just a late frame.
data HoldUp { ms: Size, is_saving: Bool } where 150 < ms <= if is_saving { 60_000 } else { 400 }

test "no hold-up costs a loop, whatever is typed in it" (
  when: When,
  hold_up: HoldUp,
  typed: List<Stitch>,
) {
  var now = Clock.monotonic()
  var app = playing_at(when, edit now)
  time = Duration.from_ms(hold_up.ms)
  now += time
  if hold_up.is_saving { app.pass_save(time) }
  for stitch in typed { app.act(:knit(stitch), now) }
  app.catch_up(now)

  // The player takes a beat to find their place, and can then knit, and miss, as before.
  beat = app.game.tick_length() * ticks_per_beat
  run_frames(edit app, edit now, beat)
  streak = app.game.streak
  for _ in 0..beat.ms() * 2 { play_for(edit app, edit now, 1ms) }
  expect app.game.tally.drops == 0 and app.game.streak > streak
  run_frames(edit app, edit now, beat * 2)
  expect app.game.tally.drops > 0
}

fn expect_same_game(a: Game, b: Game) {
  expect a.stream.beat == b.stream.beat and a.tick_in_beat == b.tick_in_beat
  expect a.scarf == b.scarf and a.hook == b.hook and a.streak == b.streak and a.has_pin == b.has_pin
  expect a.grace_ends_at_beat == b.grace_ends_at_beat
}

test "after a count of three beats, play goes on as if there had been no pause" (
  when: When,
  before_pause: List<Action>,
  in_count: List<Action>,
) {
  var now = Clock.monotonic()
  var app = playing_at(when, edit now)
  for action in before_pause { app.act(action, now) }
  var unpaused = copy app, unpaused_now = now
  app.pause()
  now += 1m
  app.resume(now)

  // Of all the keys in the count, only the right one in an open window does anything.
  for action in in_count { app.act(action, now) }
  right = Action.knit(unpaused.game.stream.upcoming[0])
  if in_count.has(right) and 1 <= unpaused.game.tick_in_beat <= 5 {
    unpaused.act(right, unpaused_now)
  }

  beat = app.game.tick_length() * 8
  for number in [3, 2, 1] {
    for time in [beat - 1us, 1us] {
      expect app.resume_count() == number
      run_frames(edit app, edit now, time)
      expect_same_game(app.game, unpaused.game)
    }
  }

  expect app.screen is :playing
  for _ in 0..beat * 4 / 16ms {
    run_frames(edit app, edit now, 16ms)
    run_frames(edit unpaused, edit unpaused_now, 16ms)
    expect_same_game(app.game, unpaused.game)
  }
}

test "a hold-up in the count gives grace only if it runs into play, and a save there gives none" {
  var now = Clock.monotonic()
  var app = playing_at(When { beat: 0, ms_later: 300 }, edit now)
  app.pause()
  app.resume(now)
  app.pass_save(1s)
  now += 1s
  for _ in 0..5 {
    now += 400ms
    app.catch_up(now)
  }

  expect app.resume_count() == 1 and not app.game.has_grace()
  app.catch_up(now + 400ms)
  expect app.screen is :playing and app.game.has_grace()
}
