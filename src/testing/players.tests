// The one way to play an App, with a clock of its own and no terminal.
import extra/term_ui as ui
import ../app { App, Screen }
import ../book { Pair }
import ../drawer { Drawer }
import ../game { Game, due_tick }
import ../view
import ./games { brisk_freehand, run_frames }
import ./keys { keys_to_cast_on }

const frame_time = 16ms

pub data Player { app: App, now: MonotonicTime, session: ui.Session }

// Starts the program, at its title.
pub fn Player.new(take drawer: Drawer = Drawer.new()) -> Player {
  Player { app: App.new(drawer), now: Clock.monotonic(), session: ui.Session.new((80, 24)) }
}

// Starts the program, and casts on from the book.
pub fn playing(pair: Pair) -> Player {
  var player = Player.new()
  _ = player.press(keys_to_cast_on(pair))
  player
}

// The same, and then waits until the first beat is due.
pub fn at_first_beat() -> Player {
  var player = playing(brisk_freehand)
  player.reach_beat()
  player
}

pub fn Player.game(self) -> read Game { @app.game }

pub fn Player.drawer(self) -> read Drawer { @app.drawer }

pub fn Player.stage(self) -> Screen { @app.screen }

// These go straight to the App, and draw nothing.

// Lets time pass a frame at a time, as it does when nothing holds the program up.
pub fn Player.run_frames(edit self, time: Duration) { run_frames(edit @app, edit @now, time) }

// Waits until a beat is due, or the game has stopped.
pub fn Player.reach_beat(edit self) {
  while @stage() is :playing and not (@game().awaits_key() and @game().tick_in_beat == due_tick) {
    @run_frames(@game().tick_length() / 2)
  }
}

// These go through the view, which a Session runs.

pub fn Player.screen(edit self) -> Text {
  frame =
    @session.render((edit provider) => with ui.View = edit provider { view.show(edit @app, @now) })

  frame.text()
}

pub fn Player.expect_on_screen(edit self, texts: [Str]) {
  screen = @screen()
  for text in texts { expect screen.contains(text) }
}

// Types the keys, and returns the screen that follows.
pub fn Player.press(edit self, keys: Str) -> Text {
  @session.send_keys(keys)
  @screen()
}

// The program doesn't run for this long, and then draws a frame.
pub fn Player.draw_after(edit self, time: Duration) {
  @session.advance(time)
  @now += time
  _ = @screen()
}

// Waits at least this long. To be quick, it draws only every other frame.
pub fn Player.wait(edit self, time: Duration = frame_time) {
  end = @now + time
  while @now < end { @draw_after(frame_time * 2) }
}

// Carries on from a pause, and waits until play has begun again.
pub fn Player.carry_on(edit self) {
  _ = @press("\r")
  while @stage() is not :playing { @wait() }
}

pub fn Player.letter_between_bars(edit self) -> Text {
  @screen().lines()[2..5].map(line => "{line.char_list()[15]}").join("").trim()
}

// Types the letter that's between the bars as each beat falls due, but for the missed beats, which
// are numbered from 1. It stops once beat `last` is settled, or else when the game is over, and
// returns the letters that it saw.
pub fn Player.knit_to(edit self, last: Int? = none, missed: [Int] = []) -> Text {
  var seen = ""
  loop {
    @reach_beat()
    if last is none and @stage() is :finished { return seen }
    expect @stage() is :playing
    beat = @game().stream.beat + 1
    letter = @letter_between_bars()
    seen.add(letter)
    if not missed.has(beat) { _ = @press(letter) }
    while @game().awaits_key() { @wait() }
    if last == beat { return seen }
  }
}

pub fn Player.knit_to_end(edit self, missed: [Int] = []) -> Text { @knit_to(none, missed) }

pub fn has_small_letter(seen: Str) -> Bool { seen != seen.upper_ascii() }
