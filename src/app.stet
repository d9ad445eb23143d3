// The program's state: which screen is showing, and how the clock drives the game. There are no
// ports here, so the caller says what time it is.
import ./game { Game }
import ./hook { Direction }
import ./loops { Stitch }

// If the program is held up for longer than this, the game pauses instead of dropping loops.
const longest_stall = 400ms

pub type Screen = title | playing | paused | finished

pub type App {
  pub readonly screen: Screen = :title,
  pub readonly game: Game,
  // The time up to which the game has been played.
  ticked_at: MonotonicTime = MonotonicTime.distant_past(),
}

pub fn App.new() -> App { App { game: Game.new(0) } }

pub fn App.start(edit self, seed: Int, now: MonotonicTime) {
  @game = Game.new(seed)
  @screen = :playing
  @ticked_at = now
}

pub fn App.pause(edit self) {
  if @screen is :playing { @screen = :paused }
}

pub fn App.resume(edit self, now: MonotonicTime) {
  @screen = :playing
  @ticked_at = now
  @game.give_grace()
}

pub fn App.catch_up(edit self, now: MonotonicTime) {
  if now - @ticked_at > longest_stall { @pause() }
  while @screen is :playing and now - @ticked_at >= @game.tick_length() {
    @ticked_at += @game.tick_length()
    @game.tick()
    if @game.phase is :over { @screen = :finished }
  }
}

pub type Action = knit(Stitch) | switch_tool | steer(Direction)

// A key is judged at the time that it arrives, and not as of the last frame.
pub fn App.act(edit self, action: Action, now: MonotonicTime) {
  @catch_up(now)
  if @screen is not :playing { return }
  match action {
    :knit(stitch) => @game.press(stitch)
    :switch_tool => if @game.hook is none { @game.take_hook() } else { @game.take_needles() }
    :steer(direction) => @game.move_hook(direction)
  }
}
