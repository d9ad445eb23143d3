// The program's state: which screen is showing, and how the clock drives the game. Only `save`
// uses ports, so the caller says what time it is.
import ./book { Pair }
import ./drawer { Drawer, loses_nothing }
import ./drawer_screen
import ./game { Game, last_open_tick, ticks_per_beat }
import ./hook { Direction }
import ./keeper { Keeper, has_kept }
import ./loops { Stitch }
import ./scarf { keeps_outside }

// A longer wait between frames is a hold-up, which gives grace. So does a longer save.
const longest_frame = 150ms

// A longer hold-up pauses the game, and the beat waits for a longer save. Even at the fastest
// tempo, a shorter one ends within its grace.
const longest_stall = 400ms

// A key that's read this soon after a hold-up was pressed while the screen stood still.
const reaction_time = 150ms

// Carrying on from a pause counts 3, 2, 1.
const resume_count_beats = 3

const beginners_pair = Pair { pattern: :eyelet, pace: :gentle }

pub type Screen =
  | title
  | playing
  | paused
  | resuming(Duration)  // The time that's left until play goes on, after a pause.
  | finished

// When things happened, in time played since the game began. Pauses are left out, and so are the
// saves that the beat waits for.
data Timeline {
  now: Duration = 0s,
  last_tick: Duration = 0s,
  last_frame: Duration = 0s,
  // The keys of a wait are read after the frame that ends it. So one that's read now may have been
  // typed at any time since the frame before that, which is this.
  wait_began: Duration = 0s,
  window_closed: Duration = 0s,
  resume_count_ended: Duration = 0s,
  // A hold-up or slow save that the game has yet to tick past.
  grace_owed: Duration? = none,
}

pub type App {
  pub readonly screen: Screen = :title,
  // Whether it was a hold-up that paused the game.
  pub readonly was_held_up: Bool = false,
  pub readonly game: Game,
  pub readonly keeper: Keeper,
  pub save_problem: Text? = none,
  // This is set while the drawer is open, in front of the screen.
  pub browsing: drawer_screen.Position? = none,
  // The pair that the book is open at, while it's in front of the screen.
  pub choosing: Pair? = none,
  time: Timeline = Timeline {},
  // The right keys for the beat whose window closed last.
  last_keys: List<Stitch> = [],
  // The right key, if it was typed in the hold-up that paused the game.
  kept_key: Stitch? = none,
  // The beat at which the last hold-up's grace ends. A rescue's or a save's doesn't count.
  hold_up_grace_end: Size = 0,
  // The same, for the last save that the beat waited for.
  long_save_grace_end: Size = 0,
  // When the last frame or key was handled.
  caught_up_at: MonotonicTime = MonotonicTime.distant_past(),
  // When the last hold-up ended, unless the player has paused since.
  woke_at: MonotonicTime? = none,
}
  claim has_kept(@keeper, @game)
  claim every method {
    loses_nothing(old @keeper.drawer.entries, @keeper.drawer.entries)
  }
  claim every method except [start] { keeps_outside(old @game.scarf, @game.scarf) }
  // Only casting on changes the current pair.
  claim every method except [start] { @game.stream.pair == old @game.stream.pair }
  // Only casting on gives a pin, and only a key spends it.
  claim every method except [start] { old @game.has_pin or not @game.has_pin }
  claim every method except [start, act] { @game.has_pin == old @game.has_pin }
  // A pause stops the game.
  claim every method except [start, resume] {
    if old @screen is :title | :paused | :finished {
      @screen == old @screen and identical(@game, old @game)
    }
  }
  // Pausing and carrying on neither give grace nor take it away.
  claim every pub method except [start, catch_up, act, pass_save] {
    @game.grace_ends_at_beat == old @game.grace_ends_at_beat
      and @time.grace_owed == old @time.grace_owed
  }
  claim every pub method except [start] {
    if old is_stopped(@screen) and is_stopped(@screen) { has_stood_still(old @game, @game) }
  }
  // Only time ends a count.
  claim every pub method except [start, catch_up, act] {
    if old is_stopped(@screen) { is_stopped(@screen) }
  }

spec fn is_stopped(screen: Screen) -> Bool { screen is :paused | :resuming(_) }

spec fn is_resuming_at(app: App, now: MonotonicTime) -> Bool {
  app.screen is :resuming(left) and now - app.caught_up_at < left
}

// No beat has passed, no loop has dropped or changed, and the flow is kept. A stitch may be added.
spec fn has_stood_still(was: Game, now: Game) -> Bool {
  now.tick_in_beat == was.tick_in_beat
    and now.phase == was.phase
    and now.stream.beat == was.stream.beat
    and now.tally.drops == was.tally.drops
    and was.scarf.loops.is_prefix_of(now.scarf.loops)
    and now.hook == was.hook
    and now.has_pin == was.has_pin
    and now.streak >= was.streak
    and now.grace_ends_at_beat == was.grace_ends_at_beat
}

// The same beat is at the same tick, and is open if it was. No loop has been lost.
spec fn has_kept_beat(was: Game, now: Game) -> Bool {
  now.stream.beat == was.stream.beat
    and now.tick_in_beat == was.tick_in_beat
    and now.is_settled == was.is_settled
    and now.hook == was.hook
    and now.tally.drops == was.tally.drops
}

// That's apart from any that was still owed for an earlier hold-up.
spec fn has_given_no_grace(was: App, now: App) -> Bool {
  if was.time.grace_owed is not none { return true }
  now.time.grace_owed is none and now.game.grace_ends_at_beat == was.game.grace_ends_at_beat
}

spec fn has_only_played(was: App, now: App) -> Bool {
  not is_stopped(now.screen) and has_given_no_grace(was, now)
}

pub fn App.new(take drawer: Drawer) -> App {
  App { game: Game.new(0, drawer.latest_pair() else beginners_pair), keeper: Keeper.new(drawer) }
}

// The current pair, which Enter casts on.
pub fn App.pair(self) -> Pair { @game.stream.pair }

// The seed also names the scarf, so each game needs its own.
pub fn App.start(edit self, seed: Int, pair: Pair, started: Moment, now: MonotonicTime) {
  claim @game.stream.pair == pair and @game.has_pin

  @game = Game.new(seed, pair)
  @keeper.begin_scarf(seed, started)
  @screen = :playing
  @time = Timeline {}
  @hold_up_grace_end = 0
  @long_save_grace_end = 0
  @caught_up_at = now
}

pub fn App.pause(edit self) {
  if @is_running() { @screen = :paused }
  @woke_at = none
}

pub fn App.resume(edit self, now: MonotonicTime) {
  claim if old @kept_key is none { identical(@game, old @game) }
  claim @screen == :resuming(@game.tick_length() * 24)

  @screen = :resuming(@beat_length() * resume_count_beats)
  @was_held_up = false
  @caught_up_at = now

  // If the game was behind the clock, it goes on from what the screen showed, without a jump.
  if @next_tick() <= @time.now { @time.now = @time.last_tick }
  @time.resume_count_ended = @time.now
  if @kept_key.take() is some(stitch) { @press_if_due(stitch) }
}

fn App.is_running(self) -> Bool { @screen is :playing | :resuming(_) }

fn App.beat_length(self) -> Duration { @game.tick_length() * ticks_per_beat }

// Returns the number that's showing, during the count.
pub fn App.resume_count(self) -> Int? {
  :resuming(left) = @screen else return none
  left.micros().ceil_div(@beat_length().micros())
}

// Call this once for each frame. While a key that pauses may be on its way, the clock runs but the
// game stands still. If that turns out to be another key, the game catches up.
pub fn App.catch_up(edit self, now: MonotonicTime, may_be_pausing: Bool = false) {
  claim if may_be_pausing { has_kept_beat(old @game, @game) }
  claim if old is_resuming_at(self, now) { is_stopped(@screen) }
  claim if now - old @caught_up_at <= 150ms { has_given_no_grace(old self, self) }

  @pass_time(now)
  @time.wait_began = replace(edit @time.last_frame, @time.now)
  if not may_be_pausing { @play_on() }
}

fn App.pass_time(edit self, now: MonotonicTime) {
  waited = now - replace(edit @caught_up_at, now)
  if not @is_running() { return }
  count_left = if @screen is :resuming(left) { left } else { 0s }
  @screen = if waited < count_left { :resuming(count_left - waited) } else { :playing }
  if waited > longest_frame { @wake_from_hold_up(waited) }
  if @screen is :playing { @time.now += waited - count_left }
}

fn App.wake_from_hold_up(edit self, waited: Duration) {
  require @is_running()

  @woke_at = @caught_up_at
  if @screen is :resuming(_) and waited <= longest_stall { return }  // It held up no play.
  at_start = @game_by_clock()
  is_repeat = at_start.is_working_needles() and at_start.stream.beat < @hold_up_grace_end
  if waited > longest_stall or is_repeat {
    @screen = :paused
    @was_held_up = true
  } else {
    @hold_up_grace_end = at_start.end_of_new_grace()
    @give_grace()
  }
}

// Grace begins where the clock stands, so a game that's behind gets it once it has ticked that far.
fn App.give_grace(edit self) {
  require @screen is :playing

  if @is_behind() { @time.grace_owed = @time.now } else { @game.give_grace() }
}

// Ticks as far as the clock, but keeps a window open while its key may still be waiting to be read.
fn App.play_on(edit self) {
  claim if old @screen is :playing {
    has_only_played(old self, self)
  } else {
    identical(self, old self)
  }

  claim if old @game.hook is none { @game.hook is none }
  claim if not old @is_behind() { identical(self, old self) }

  while @is_behind() {
    is_last_chance = @game.awaits_key() and @game.tick_in_beat == last_open_tick
    if is_last_chance and @next_tick() > @time.wait_began { return }
    @tick()
  }
}

pub fn App.last_frame(self) -> Duration { @time.last_frame }

fn App.next_tick(self) -> Duration { @time.last_tick + @game.tick_length() }

pub fn App.is_behind(self) -> Bool { @screen is :playing and @next_tick() <= @time.now }

fn App.tick(edit self) {
  require @screen is :playing

  claim has_only_played(old self, self)

  @time.last_tick = @next_tick()
  if @game.tick_in_beat == last_open_tick {
    @time.window_closed = @time.last_tick
    @last_keys = Stitch.all.filter(key => @game.stream.accepts(key))
  }

  @game.tick()
  if @time.grace_owed is some(owed_at) {
    if @time.last_tick <= owed_at { @game.give_grace() } else { @time.grace_owed = none }
  }

  @keeper.keep_new_rows(@game)
  if @game.phase is :over { @screen = :finished }
}

// Returns the game as it is, and as it will be after each tick that it's behind by.
fn App.look_ahead(self) -> List<Game> {
  var games = List<Game>(), game = copy @game, time = @time.last_tick
  loop {
    games.push(game)
    time += game.tick_length()
    if time > @time.now { return games }
    game.tick()
  }
}

// Returns the game as it will be once it has ticked as far as the clock.
fn App.game_by_clock(self) -> Game { @look_ahead().pop() else panic("it has the game as it is") }

pub fn App.has_just_woken(self, now: MonotonicTime) -> Bool {
  @woke_at is some(woke_at) and now - woke_at < reaction_time
}

pub type Action = knit(Stitch) | switch_tool | steer(Direction) | pin

pub fn App.act(edit self, action: Action, now: MonotonicTime) {
  claim if old is_resuming_at(self, now) { is_stopped(@screen) }
  spec leaves_hook = action is :switch_tool and old @game.hook is not none
  claim if now - old @caught_up_at <= 150ms and not leaves_hook {
    has_given_no_grace(old self, self)
  }

  claim if action is not :pin { @game.has_pin == old @game.has_pin }

  // The pin's key isn't the beat's. Only the time that has gone by can pass a beat or drop a loop.
  spec is_up_to_date = old (@screen is :playing and now == @caught_up_at and not @is_behind())
  claim if action is :pin { @game.streak == old @game.streak }
  claim if action is :pin and is_up_to_date { has_kept_beat(old @game, @game) }

  @pass_time(now)
  @play_on()
  match (@screen, action) {
    (:playing, :knit(stitch)) => @judge(stitch, now)
    (:playing, :switch_tool) => if @game.hook is none { @take_hook() } else { @game.take_needles() }
    (:playing, :steer(direction)) => @game.move_hook(direction)
    (:playing, :pin) => @game.use_pin()
    (:resuming(_), :knit(stitch)) => @press_if_due(stitch)
    (:paused, :knit(stitch)) if @has_just_woken(now) and @game.is_due(stitch) => @kept_key = stitch
    else => {}
  }
}

// A key knits if it was right at any moment of its wait. Otherwise it's a miss, unless it may have
// been meant for the last beat, or typed in a count or a hold-up, or a long save made it early.
fn App.judge(edit self, stitch: Stitch, now: MonotonicTime) {
  require @screen is :playing

  claim has_only_played(old self, self)

  if @ticks_until_due(stitch) is some(ticks) {
    for _ in 0..ticks { @tick() }
    @press(stitch)
    return
  }

  is_excused = @may_be_for_last_beat(stitch)
    or @time.wait_began <= @time.resume_count_ended
    or @has_just_woken(now)
    or @is_early_after_long_save(stitch)
  if not is_excused { @press(stitch) }
}

// A key that's right for two beats counts for the earlier, unless only the later could drop a loop.
fn App.ticks_until_due(self, stitch: Stitch) -> Size? {
  games = @look_ahead()
  games.find_where(game => game.is_due(stitch) and not game.has_grace())
    else games.find_where(game => game.is_due(stitch))
}

// It may have been a second key in that beat's window, or its own key, too late.
fn App.may_be_for_last_beat(self, stitch: Stitch) -> Bool {
  beat_began = @time.last_tick - @game.tick_length() * @game.tick_in_beat
  is_overdue = @last_keys.has(stitch) and @game.last_outcome != :knitted
  @time.wait_began < if is_overdue { beat_began } else { @time.window_closed }
}

// The beat has waited, so a player who kept steady time is ahead of it.
fn App.is_early_after_long_save(self, stitch: Stitch) -> Bool {
  game = @game_by_clock()
  game.stream.beat < @long_save_grace_end and game.stream.accepts(stitch)
}

fn App.press(edit self, stitch: Stitch) {
  require @is_running()

  @game.press(stitch)
  @keeper.keep_new_rows(@game)
}

fn App.press_if_due(edit self, stitch: Stitch) {
  if @game.is_due(stitch) { @press(stitch) }
}

fn App.take_hook(edit self) {
  require @screen is :playing

  claim has_only_played(old self, self)

  if hook.start(@game.scarf) is none { return }

  // The hook mustn't excuse a beat whose window is only open because of a wait.
  while @is_behind() { @tick() }
  @game.take_hook()
}

pub fn App.save(edit self, folder: Path) {
  claim if succeeds { @keeper.drawer.is_saved() }

  @keeper.save(folder)
}

// Call this after a save, with the time that it took. That's never part of a hold-up, so it can't
// pause the game.
pub fn App.pass_save(edit self, time: Duration) {
  claim @screen == old @screen
  claim if time <= 150ms { has_given_no_grace(old self, self) }

  @caught_up_at += time
  @woke_at = @woke_at.map(woke_at => woke_at + time)
  if @screen is not :playing { return }
  if time > longest_frame {
    @woke_at = @caught_up_at
    @give_grace()
  }

  if time > longest_stall {
    @long_save_grace_end = @game_by_clock().end_of_new_grace()
  } else {
    @time.now += time
  }
}
