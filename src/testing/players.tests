// The one way to play an App, with a clock of its own and no terminal. A Player can go by what the
// screen shows, or type by a timetable, whatever the game has made of the time.
import extra/term_ui as ui
import ../app { App }
import ../book { Pair }
import ../drawer { Drawer }
import ../game { Game, due_tick, last_open_tick }
import ../loops { Stitch }
import ../timing { Action, Stage }
import ../view
import ./games { brisk_freehand }
import ./keys { keys_to_cast_on }
import ./timetable { AfterWindow, InWindow, Timetable }

const frame_time = 16ms

pub data Player {
  app: App,
  now: MonotonicTime,
  session: ui.Session,
  timetable: Timetable,
  // The keys that are planned or typed, and that the program has yet to read.
  unread: List<PlannedKey> = [],
}

// Starts the program, at its title.
pub fn Player.new(take drawer: Drawer = Drawer.new()) -> Player {
  app = App.new(drawer)
  now = Clock.monotonic()
  timetable = Timetable { pace: app.pair().pace, began: now }
  Player { app, now, session: ui.Session.new((80, 24)), timetable }
}

// Starts the program, and casts on from the book.
pub fn playing(pair: Pair) -> Player {
  var player = Player.new()
  _ = player.press(keys_to_cast_on(pair))
  player.timetable.pace = pair.pace
  player
}

// The same, and then waits until the first beat is due.
pub fn at_first_beat() -> Player {
  var player = playing(brisk_freehand)
  player.reach_beat()
  player
}

// Starts the program, and casts on with a fixed seed.
pub fn in_opening_count(pair: Pair = brisk_freehand) -> Player {
  var player = Player.new()
  player.cast_on(pair)
  player
}

// The same, and then knits in steady time until this beat, from 0, begins.
pub fn at_beat(beat: Int, pair: Pair = brisk_freehand) -> Player {
  var player = in_opening_count(pair)
  for earlier in 0..beat {
    player.run_to(earlier, 350)
    player.act(:knit(player.stitch_of(earlier)))
  }

  player.run_to(beat, 0)
  player
}

// Any moment of a game of Freehand at Brisk that has at least ten beats to go.
pub data When { beat: Size, ms_later: Size } where beat < 400 - 12 and ms_later < 800

pub fn at_moment(when: When) -> Player {
  var player = at_beat(when.beat)
  player.knit_for(Duration.from_ms(when.ms_later))
  player
}

pub fn Player.game(self) -> read Game { @app.play.game }

pub fn Player.drawer(self) -> read Drawer { @app.keeper.drawer }

pub fn Player.stage(self) -> Stage { @app.play.stage }

// These go straight to the App, and draw nothing.

pub fn Player.cast_on(edit self, pair: Pair, seed: Int = 1, started: Moment = Moment.epoch()) {
  @app.start(seed, pair, started, @now)
  @timetable = Timetable { pace: pair.pace, began: @now }
}

pub fn Player.act(edit self, action: Action) { @app.act(action, @now) }

pub fn Player.resume(edit self) { @app.resume(@now) }

// The program doesn't run for this long, and then has a frame.
pub fn Player.frame_after(edit self, time: Duration) {
  @now += time
  @app.catch_up(@now)
}

// No frame is drawn and no key is read while a save lasts.
pub fn Player.save_for(edit self, time: Duration) {
  @now += time
  @app.pass_save(time)
}

// Lets time pass a frame at a time, as it does when nothing holds the program up.
pub fn Player.run_frames(edit self, time: Duration) {
  end = @now + time
  while @now < end { @frame_after(min(frame_time, end - @now)) }
}

// Waits until a beat is due, or the game has stopped.
pub fn Player.reach_beat(edit self) {
  while @stage() is :playing and not (@game().awaits_key() and @game().tick_in_beat == due_tick) {
    @run_frames(@game().tick_length() / 2)
  }
}

// Knits each beat as late as it can, with a frame every millisecond.
pub fn Player.knit_for(edit self, time: Duration) {
  for _ in 0..time.ms() {
    @frame_after(1ms)
    if @game().awaits_key() and @game().tick_in_beat == last_open_tick {
      @act(:knit(@game().stream.upcoming[0]))
    }
  }
}

// These type by the timetable.

pub fn Player.time_of(self, beat: Int, hundredths: Int) -> MonotonicTime {
  @timetable.time_of(beat, hundredths)
}

pub fn Player.run_to(edit self, beat: Int, hundredths: Int) {
  @run_frames(@time_of(beat, hundredths) - @now)
}

pub fn Player.stitch_of(self, beat: Int) -> Stitch {
  @game().stream.upcoming[beat - @game().stream.beat]
}

pub data PlannedKey { at: MonotonicTime, beat: Int, right: Stitch, is_wrong: Bool }

pub fn PlannedKey.stitch(self) -> Stitch {
  Stitch.all[(Int(@right) + Int(@is_wrong)) % Stitch.all.size]
}

pub fn Player.plan_key(edit self, beat: Int, at: MonotonicTime, is_wrong: Bool = false) {
  @unread.push(PlannedKey { at, beat, right: @stitch_of(beat), is_wrong })
}

pub type Plan = right(InWindow) | wrong_then_right(InWindow) | late(AfterWindow) | rest

pub fn Player.plan(edit self, beat: Int, plan: Plan) {
  match plan {
    :right(time) => @plan_key(beat, @time_of(beat, time))
    :late(time) => @plan_key(beat, @time_of(beat, time))
    :wrong_then_right(time) => for is_wrong in [true, false] {
      @plan_key(beat, @time_of(beat, time), is_wrong)
    }
    :rest => {}
  }
}

// Drops can turn a decrease that's on its way into a plain stitch, until its beat begins.
fn Player.reread_track(edit self) {
  for edit key in @unread {
    if key.at > @now or key.beat < @app.play.game.stream.beat { continue }
    var game = copy @app.play.game
    while game.stream.beat < key.beat { game.tick() }
    key.right = game.stream.upcoming[0]
  }
}

pub fn Player.read_keys(edit self, typed_by: MonotonicTime) {
  @reread_track()
  while @unread.first() is some(next) and next.at <= typed_by {
    key = @unread.remove(0)
    @act(:knit(key.stitch()))
    @reread_track()
  }
}

// Keys are usually read just after the frame that ends their wait, but the next wait can begin
// first. If F is typed in a wait, it's read before them.
pub data Wait { ms: Size, keeps_keys: Bool = false, has_f: Bool = false } where 1 <= ms <= 150

pub fn Player.stutter(edit self, wait: Wait) {
  last_frame = @now
  @now += Duration.from_ms(wait.ms)
  @read_keys(last_frame)
  @app.catch_up(@now)
  if wait.has_f { @act(:pin) }
  if not wait.keeps_keys { @read_keys(@now) }
}

// These go through the view, which a Session runs.

pub fn Player.screen(edit self) -> Text {
  frame =
    @session.render((edit provider) => with ui.View = edit provider { view.show(edit @app, @now) })

  frame.text()
}

pub fn Player.expect_on_screen(edit self, texts: [Str]) {
  screen = @screen()
  for text in texts { expect screen.contains(text) }
}

// Types the keys, and returns the screen that follows.
pub fn Player.press(edit self, keys: Str) -> Text {
  @session.send_keys(keys)
  @screen()
}

// The program doesn't run for this long, and then draws a frame.
pub fn Player.draw_after(edit self, time: Duration) {
  @session.advance(time)
  @now += time
  _ = @screen()
}

// Waits at least this long. To be quick, it draws only every other frame.
pub fn Player.wait(edit self, time: Duration = frame_time) {
  end = @now + time
  while @now < end { @draw_after(frame_time * 2) }
}

// Carries on from a pause, and waits until play has begun again.
pub fn Player.carry_on(edit self) {
  _ = @press("\r")
  while @stage() is not :playing { @wait() }
}

pub fn Player.letter_between_bars(edit self) -> Text {
  @screen().lines()[2..5].map(line => "{line.char_list()[15]}").join("").trim()
}

// Types the letter that's between the bars as each beat falls due, but for the missed beats, which
// are numbered from 1. It stops once beat `last` is settled, or else when the game is over, and
// returns the letters that it saw.
pub fn Player.knit_to(edit self, last: Int? = none, missed: [Int] = []) -> Text {
  var seen = ""
  loop {
    @reach_beat()
    if last is none and @stage() is :between_games { return seen }
    expect @stage() is :playing
    beat = @game().stream.beat + 1
    letter = @letter_between_bars()
    seen.add(letter)
    if not missed.has(beat) { _ = @press(letter) }
    while @game().awaits_key() { @wait() }
    if last == beat { return seen }
  }
}

pub fn Player.knit_to_end(edit self, missed: [Int] = []) -> Text { @knit_to(none, missed) }

pub fn has_small_letter(seen: Str) -> Bool { seen != seen.upper_ascii() }

// Freehand at Brisk has got away with no beat excused.
pub fn Player.expect_seven_misses(edit self) {
  screen = @screen()
  expect screen.contains("The scarf got away, with 0 points") and screen.contains("-7 dropped")
  expect screen.contains("393 beats left")
}
