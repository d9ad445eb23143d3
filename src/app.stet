// The program's state: which screen is showing, and how the clock drives the game. Only `save`
// uses ports, so the caller says what time it is.
import ./drawer { Drawer, Keepsake, loses_nothing }
import ./gallery
import ./game { Game }
import ./hook { Direction }
import ./loops { Stitch }
import ./scarf { Scarf, keeps_outside }

// A longer wait between frames is a hold-up, which mustn't cost the player a loop.
const longest_frame = 50ms

// A longer hold-up pauses the game. Even at the fastest tempo, a shorter one ends within its grace.
const longest_stall = 400ms

// A key that's read this soon after a hold-up was pressed while the screen stood still.
const reaction_time = 150ms

pub type Screen = title | playing | paused | finished

pub type App {
  pub readonly screen: Screen = :title,
  pub readonly game: Game,
  pub readonly drawer: Drawer,
  pub save_problem: Text? = none,
  // This is set while the drawer is open, in front of the screen.
  pub browsing: gallery.Position? = none,
  // What the drawer calls this game's scarf.
  scarf_name: Text = "",
  started: Moment = Moment.epoch(),
  // The time up to which the game has been played.
  ticked_at: MonotonicTime = MonotonicTime.distant_past(),
  // When the last frame or key was handled.
  caught_up_at: MonotonicTime = MonotonicTime.distant_past(),
  // When the last hold-up ended, unless the player has paused since.
  woke_at: MonotonicTime? = none,
}
  // All that has passed the doorstep is in the drawer.
  claim @game.scarf.doorstep == 0 or any entry in @drawer.entries {
    entry.name == @scarf_name
      and entry.scarf.started == @started
      and entry.scarf.loops == @game.scarf.loops[..@game.scarf.doorstep]
  }
  claim every method { loses_nothing(old @drawer.entries, @drawer.entries) }
  claim every method except [start] { keeps_outside(old @game.scarf, @game.scarf) }
  // A pause stops the game.
  claim every method except [start, resume] {
    if old @screen is not :playing { @screen == old @screen and identical(@game, old @game) }
  }

pub fn App.new(take drawer: Drawer) -> App { App { game: Game.new(0), drawer } }

// The seed also names the scarf, so each game needs its own.
pub fn App.start(edit self, seed: Int, started: Moment, now: MonotonicTime) {
  @game = Game.new(seed)
  @scarf_name = seed.hex(16)
  @started = started
  @screen = :playing
  @ticked_at = now
  @caught_up_at = now
}

pub fn App.pause(edit self) {
  if @screen is :playing { @screen = :paused }
  @woke_at = none
}

pub fn App.resume(edit self, now: MonotonicTime) {
  claim @game.scarf == old @game.scarf

  @screen = :playing
  @ticked_at = now
  @caught_up_at = now
  @game.give_grace()
}

pub fn App.catch_up(edit self, now: MonotonicTime) {
  waited = now - @caught_up_at
  @wake(waited)
  if @screen is :playing and waited > longest_stall { @screen = :paused }
  while @screen is :playing and now - @ticked_at >= @game.tick_length() {
    @ticked_at += @game.tick_length()
    was_outside = @game.scarf.doorstep
    @game.tick()
    keep_new_rows(edit @drawer, @scarf_name, @started, @game.scarf, was_outside)
    if @game.phase is :over { @screen = :finished }
  }
}

// Call this whenever the program runs again, with how long it has been away.
fn App.wake(edit self, waited: Duration) {
  @caught_up_at += waited
  if @screen is not :playing or waited <= longest_frame { return }
  @woke_at = @caught_up_at
  @game.give_grace()
}

pub fn App.has_just_woken(self, now: MonotonicTime) -> Bool {
  @woke_at is some(woke_at) and now - woke_at < reaction_time
}

pub type Action = knit(Stitch) | switch_tool | steer(Direction)

// A key is judged at the time that it arrives, and not as of the last frame.
pub fn App.act(edit self, action: Action, now: MonotonicTime) {
  @catch_up(now)
  if @screen is not :playing { return }
  was_outside = @game.scarf.doorstep
  match action {
    // There's no telling when a key was pressed during a hold-up, so it's never a miss.
    :knit(stitch) => if @game.is_due(stitch) or not @has_just_woken(now) { @game.press(stitch) }
    :switch_tool => if @game.hook is none { @game.take_hook() } else { @game.take_needles() }
    :steer(direction) => @game.move_hook(direction)
  }

  keep_new_rows(edit @drawer, @scarf_name, @started, @game.scarf, was_outside)
}

fn keep_new_rows(
  edit drawer: Drawer,
  name: Str,
  started: Moment,
  fabric: Scarf,
  was_outside: Size,
) {
  if fabric.doorstep == was_outside { return }
  drawer.put(name, Keepsake { started, loops: fabric.outside() })
}

pub fn App.save(edit self, folder: Path) {
  claim if succeeds { @drawer.is_saved() }

  @drawer.save(folder)
}

// Returns how this game's scarf ranks in the drawer, from 1, once some of it is there.
pub fn App.place(self) -> Int? {
  1 + try @drawer.entries.find_where(entry => {
    entry.name == @scarf_name and entry.scarf.started == @started
  })
}

// Leaves out of the game some time in which the program couldn't read keys.
pub fn App.skip(edit self, time: Duration) {
  @ticked_at += time
  @woke_at = @woke_at.map(woke_at => woke_at + time)
  @wake(time)
}
