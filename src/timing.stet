// How time works. A Play drives one Game by the clock, and judges each key by when it was typed. It
// uses no ports, so the caller says what time it is.
//
// The program only runs at a frame or a key, and the gap before one is a *wait*. After each wait,
// `pass_time` moves the clock on, and `play_on` ticks the game as far as the clock. Nobody can tell
// when in a wait a key was typed, so the game stays *behind* the clock while a key that's yet to be
// read could still knit, and `judge` gives each key the benefit of the doubt.
//
// Length       | A wait between frames                  | A save
// up to 0.15 s | excuses nothing                        | excuses nothing
// up to 0.4 s  | is a *hold-up*, which gives grace, or  | gives grace
//              | pauses the game in another's grace     |
// longer       | is a hold-up that pauses the game      | gives grace, and the beat waits for it
import ./game { Game, last_open_tick, ticks_per_beat }
import ./hook { Direction }
import ./loops { Stitch }
import ./scarf { keeps_outside }

// The claims write out 150ms and the length of the count, and don't name these constants. That way
// they check the constants too.

// A longer wait between frames is a hold-up, which gives grace. So does a longer save.
const longest_frame = 150ms

// A longer hold-up pauses the game, and the beat waits for a longer save. Even at the fastest
// tempo, a shorter one ends within its grace.
const longest_stall = 400ms

// A key that's read this soon after a hold-up was pressed while the screen stood still.
const reaction_time = 150ms

// Carrying on from a pause counts 3, 2, 1.
const resume_count_beats = 3

pub type PauseCause =
  | request  // The player asked for it, or the window became too small.
  | hold_up

pub type Stage =
  | between_games  // The game is over, or none has been cast on yet.
  | playing
  | paused(PauseCause)
  | resuming(Duration)  // The time that's left of the count that follows a pause.

pub type Action = knit(Stitch) | switch_tool | steer(Direction) | pin

// All that a Play remembers about time. Each game has a new one.
data Timeline {
  // By the real clock:
  caught_up_at: MonotonicTime,     // When the last frame or key was handled.
  woke_at: MonotonicTime? = none,  // When the last hold-up ended, unless it has been paused since.

  // In time played, which leaves out pauses, their counts and the saves that the beat waits for:
  now: Duration = 0s,
  last_tick: Duration = 0s,
  last_frame: Duration = 0s,
  // The keys of a wait are read after the frame that ends it. So one that's read now may have been
  // typed at any time since the frame before that, which is this.
  wait_began: Duration = 0s,
  window_closed: Duration = 0s,
  resume_count_ended: Duration = 0s,
  // A hold-up or slow save that the game has yet to tick past.
  grace_owed: Duration? = none,

  // In beats, where the grace ends of the last hold-up, and of the last save that the beat waited
  // for. The game knows only of its latest grace, which may be a rescue's.
  hold_up_grace_end: Size = 0,
  long_save_grace_end: Size = 0,

  // The right keys for the beat whose window closed last.
  last_keys: List<Stitch> = [],
  // The right key, if it was typed in the hold-up that paused the game.
  kept_key: Stitch? = none,
}

pub type Play { pub readonly game: Game, pub readonly stage: Stage, time: Timeline }
  claim every method { keeps_outside(old @game.scarf, @game.scarf) }
  claim every method { @game.stream.pair == old @game.stream.pair }
  // The pin never comes back, and only a key spends it.
  claim every method { old @game.has_pin or not @game.has_pin }
  claim every method except [act] { @game.has_pin == old @game.has_pin }
  // A pause stops the game.
  claim every method except [resume] {
    if old @stage is :between_games | :paused(_) {
      @stage == old @stage and identical(@game, old @game)
    }
  }
  // Pausing and carrying on neither give grace nor take it away.
  claim every pub method except [catch_up, act, pass_save] {
    @game.grace_ends_at_beat == old @game.grace_ends_at_beat
      and @time.grace_owed == old @time.grace_owed
  }
  claim every pub method {
    if old is_stopped(@stage) and is_stopped(@stage) { has_stood_still(old @game, @game) }
  }
  // Only time ends a count.
  claim every pub method except [catch_up, act] {
    if old is_stopped(@stage) { is_stopped(@stage) }
  }

spec fn is_stopped(stage: Stage) -> Bool { stage is :paused(_) | :resuming(_) }

spec fn is_resuming_at(play: Play, now: MonotonicTime) -> Bool {
  play.stage is :resuming(left) and now - play.time.caught_up_at < left
}

// No beat has passed, no loop has dropped or changed, and the flow is kept. A stitch may be added.
spec fn has_stood_still(was: Game, now: Game) -> Bool {
  now.tick_in_beat == was.tick_in_beat
    and now.phase == was.phase
    and now.stream.beat == was.stream.beat
    and now.tally.drops == was.tally.drops
    and was.scarf.loops.is_prefix_of(now.scarf.loops)
    and now.hook == was.hook
    and now.has_pin == was.has_pin
    and now.streak >= was.streak
    and now.grace_ends_at_beat == was.grace_ends_at_beat
}

// The same beat is at the same tick, and is open if it was. No loop has been lost.
spec fn has_kept_beat(was: Game, now: Game) -> Bool {
  now.stream.beat == was.stream.beat
    and now.tick_in_beat == was.tick_in_beat
    and now.is_settled == was.is_settled
    and now.hook == was.hook
    and now.tally.drops == was.tally.drops
}

// That's apart from any that was still owed for an earlier hold-up.
spec fn has_given_no_grace(was: Play, now: Play) -> Bool {
  if was.time.grace_owed is not none { return true }
  now.time.grace_owed is none and now.game.grace_ends_at_beat == was.game.grace_ends_at_beat
}

spec fn has_only_played(was: Play, now: Play) -> Bool {
  not is_stopped(now.stage) and has_given_no_grace(was, now)
}

// Begins the game's opening count.
pub fn Play.new(take game: Game, now: MonotonicTime) -> Play {
  Play { game, stage: :playing, time: Timeline { caught_up_at: now } }
}

// The game never begins, but it stands in until one is cast on.
pub fn Play.idle(take game: Game) -> Play {
  Play {
    game,
    stage: :between_games,
    time: Timeline { caught_up_at: MonotonicTime.distant_past() },
  }
}

// ## Frames and ticks

// Call this once for each frame. While a key that pauses may be on its way, the clock runs but the
// game stands still. If that turns out to be another key, the game catches up.
pub fn Play.catch_up(edit self, now: MonotonicTime, may_be_pausing: Bool = false) {
  claim if may_be_pausing { has_kept_beat(old @game, @game) }
  claim if old is_resuming_at(self, now) { is_stopped(@stage) }
  claim if now - old @time.caught_up_at <= 150ms { has_given_no_grace(old self, self) }

  @pass_time(now)
  @time.wait_began = replace(edit @time.last_frame, @time.now)
  if not may_be_pausing { @play_on() }
}

fn Play.pass_time(edit self, now: MonotonicTime) {
  waited = now - replace(edit @time.caught_up_at, now)
  if not @is_running() { return }
  count_left = if @stage is :resuming(left) { left } else { 0s }
  @stage = if waited < count_left { :resuming(count_left - waited) } else { :playing }
  if waited > longest_frame { @wake_from_hold_up(waited) }
  if @stage is :playing { @time.now += waited - count_left }
}

// Ticks as far as the clock, but keeps a window open while its key may still be waiting to be read.
fn Play.play_on(edit self) {
  claim if old @stage is :playing {
    has_only_played(old self, self)
  } else {
    identical(self, old self)
  }

  claim if old @game.hook is none { @game.hook is none }
  claim if not old @is_behind() { identical(self, old self) }

  while @is_behind() {
    is_last_chance = @game.awaits_key() and @game.tick_in_beat == last_open_tick
    if is_last_chance and @next_tick() > @time.wait_began { return }
    @tick()
  }
}

fn Play.tick(edit self) {
  require @stage is :playing

  claim has_only_played(old self, self)

  @time.last_tick = @next_tick()
  if @game.tick_in_beat == last_open_tick {
    @time.window_closed = @time.last_tick
    @time.last_keys = Stitch.all.filter(key => @game.stream.accepts(key))
  }

  @game.tick()
  if @time.grace_owed is some(owed_at) {
    if @time.last_tick <= owed_at { @game.give_grace() } else { @time.grace_owed = none }
  }

  if @game.phase is :over { @stage = :between_games }
}

fn Play.is_running(self) -> Bool { @stage is :playing | :resuming(_) }

fn Play.next_tick(self) -> Duration { @time.last_tick + @game.tick_length() }

fn Play.is_behind(self) -> Bool { @stage is :playing and @next_tick() <= @time.now }

// Returns the time of the last frame, if the game is behind. The view then allows a moment from
// that frame for keys to be read, before it runs the next.
pub fn Play.frame_if_behind(self) -> Duration? {
  if @is_behind() { @time.last_frame } else { none }
}

// Returns the game as it is, and as it will be after each tick that it's behind by.
fn Play.look_ahead(self) -> List<Game> {
  var games = List<Game>(), game = copy @game, time = @time.last_tick
  loop {
    games.push(game)
    time += game.tick_length()
    if time > @time.now { return games }
    game.tick()
  }
}

// Returns the game as it will be once it has ticked as far as the clock.
fn Play.game_by_clock(self) -> Game { @look_ahead().pop() else panic("it has the game as it is") }

// ## Hold-ups and saves

fn Play.wake_from_hold_up(edit self, waited: Duration) {
  require @is_running()

  @time.woke_at = @time.caught_up_at
  if @stage is :resuming(_) and waited <= longest_stall { return }  // It held up no play.
  at_start = @game_by_clock()
  is_repeat = at_start.is_working_needles() and at_start.stream.beat < @time.hold_up_grace_end
  if waited > longest_stall or is_repeat {
    @stage = :paused(:hold_up)
  } else {
    @time.hold_up_grace_end = at_start.end_of_new_grace()
    @give_grace()
  }
}

// Call this after a save, with the time that it took. That's never part of a hold-up, so it can't
// pause the game.
pub fn Play.pass_save(edit self, time: Duration) {
  claim @stage == old @stage
  claim if time <= 150ms { has_given_no_grace(old self, self) }

  @time.caught_up_at += time
  @time.woke_at = @time.woke_at.map(woke_at => woke_at + time)
  if @stage is not :playing { return }
  if time > longest_frame {
    @time.woke_at = @time.caught_up_at
    @give_grace()
  }

  if time > longest_stall {
    @time.long_save_grace_end = @game_by_clock().end_of_new_grace()
  } else {
    @time.now += time
  }
}

// Grace begins where the clock stands, so a game that's behind gets it once it has ticked that far.
fn Play.give_grace(edit self) {
  require @stage is :playing

  if @is_behind() { @time.grace_owed = @time.now } else { @game.give_grace() }
}

// ## Pauses

pub fn Play.pause(edit self) {
  if @is_running() { @stage = :paused(:request) }
  @time.woke_at = none
}

pub fn Play.resume(edit self, now: MonotonicTime) {
  claim if old @time.kept_key is none { identical(@game, old @game) }

  // That's three beats of eight ticks.
  claim @stage == :resuming(@game.tick_length() * 3 * 8)

  @stage = :resuming(@beat_length() * resume_count_beats)
  @time.caught_up_at = now

  // If the game was behind the clock, it goes on from what the screen showed, without a jump.
  if @next_tick() <= @time.now { @time.now = @time.last_tick }
  @time.resume_count_ended = @time.now
  if @time.kept_key.take() is some(stitch) { @press_if_due(stitch) }
}

// Returns the number that's showing, during the count.
pub fn Play.resume_count(self) -> Int? {
  :resuming(left) = @stage else return none
  left.micros().ceil_div(@beat_length().micros())
}

fn Play.beat_length(self) -> Duration { @game.tick_length() * ticks_per_beat }

// ## Keys

pub fn Play.act(edit self, action: Action, now: MonotonicTime) {
  claim if old is_resuming_at(self, now) { is_stopped(@stage) }
  spec leaves_hook = action is :switch_tool and old @game.hook is not none
  claim if now - old @time.caught_up_at <= 150ms and not leaves_hook {
    has_given_no_grace(old self, self)
  }

  claim if action is not :pin { @game.has_pin == old @game.has_pin }

  // The pin's key isn't the beat's. Only the time that has gone by can pass a beat or drop a loop.
  spec is_up_to_date = old (@stage is :playing and now == @time.caught_up_at and not @is_behind())
  claim if action is :pin { @game.streak == old @game.streak }
  claim if action is :pin and is_up_to_date { has_kept_beat(old @game, @game) }

  @pass_time(now)
  @play_on()
  match (@stage, action) {
    (:playing, :knit(stitch)) => @judge(stitch, now)
    (:playing, :switch_tool) => if @game.hook is none { @take_hook() } else { @game.take_needles() }
    (:playing, :steer(direction)) => @game.move_hook(direction)
    (:playing, :pin) => @game.use_pin()
    (:resuming(_), :knit(stitch)) => @press_if_due(stitch)
    (:paused(_), :knit(stitch)) if @has_just_woken(now) and @game.is_due(stitch) =>
      @time.kept_key = stitch
    else => {}
  }
}

fn Play.take_hook(edit self) {
  require @stage is :playing

  claim has_only_played(old self, self)

  if hook.start(@game.scarf) is none { return }

  // The hook mustn't excuse a beat whose window is only open because of a wait.
  while @is_behind() { @tick() }
  @game.take_hook()
}

fn Play.press_if_due(edit self, stitch: Stitch) {
  require @is_running()

  if @game.is_due(stitch) { @game.press(stitch) }
}

// A key knits if it was right at any moment of its wait. Any other is a miss, unless it's excused.
fn Play.judge(edit self, stitch: Stitch, now: MonotonicTime) {
  require @stage is :playing

  claim has_only_played(old self, self)

  if @ticks_until_due(stitch) is some(ticks) {
    for _ in 0..ticks { @tick() }
    @game.press(stitch)
  } else if not @is_excused(stitch, now) {
    @game.press(stitch)
  }
}

// A key that's right for two beats counts for the earlier, unless only the later could drop a loop.
fn Play.ticks_until_due(self, stitch: Stitch) -> Size? {
  games = @look_ahead()
  games.find_where(game => game.is_due(stitch) and not game.has_grace())
    else games.find_where(game => game.is_due(stitch))
}

// Returns whether a key that can't knit should do nothing, since it may not be the player's fault.
fn Play.is_excused(self, stitch: Stitch, now: MonotonicTime) -> Bool {
  @may_be_second_key()
    or @may_be_late_key(stitch)
    or @may_be_from_resume_count()
    or @has_just_woken(now)
    or @is_early_after_long_save(stitch)
}

// It may have been typed in the last beat's window, where only the first key counts.
fn Play.may_be_second_key(self) -> Bool { @time.wait_began < @time.window_closed }

// It may be the last beat's own key, typed too late to knit but before this beat began.
fn Play.may_be_late_key(self, stitch: Stitch) -> Bool {
  beat_began = @time.last_tick - @game.tick_length() * @game.tick_in_beat
  @time.last_keys.has(stitch) and @game.last_outcome != :knitted and @time.wait_began < beat_began
}

// It may have been typed in the count after a pause, where a wrong key does nothing.
fn Play.may_be_from_resume_count(self) -> Bool { @time.wait_began <= @time.resume_count_ended }

// A key that's read now was typed while the screen stood still, in a hold-up or a slow save.
pub fn Play.has_just_woken(self, now: MonotonicTime) -> Bool {
  @time.woke_at is some(woke_at) and now - woke_at < reaction_time
}

// The beat has waited, so a player who kept steady time is ahead of it.
fn Play.is_early_after_long_save(self, stitch: Stitch) -> Bool {
  game = @game_by_clock()
  game.stream.beat < @time.long_save_grace_end and game.stream.accepts(stitch)
}
