// The program's state, and which screen is showing. It passes frames and keys on to timing.stet,
// and the game's new rows to keeper.stet. Only `save` uses ports.
import ./book { Pair }
import ./drawer { Drawer, loses_nothing }
import ./drawer_screen
import ./game { Game }
import ./keeper { Keeper, has_kept }
import ./scarf { keeps_outside }
import ./timing { Action, Play }

const beginners_pair = Pair { pattern: :eyelet, pace: :gentle }

pub type Screen =
  | title
  | game        // It may be running, paused or over, as its Stage says.
  | book(Pair)  // The pair that it's open at.
  | drawer(drawer_screen.Position)

pub type App {
  pub readonly screen: Screen = :title,
  pub readonly play: Play,
  pub readonly keeper: Keeper,
  pub save_problem: Text? = none,
}
  claim has_kept(@keeper, @play.game)
  claim every method {
    loses_nothing(old @keeper.drawer.entries, @keeper.drawer.entries)
  }
  claim every method except [start] { keeps_outside(old @play.game.scarf, @play.game.scarf) }
  // Only casting on changes the current pair.
  claim every method except [start] { @play.game.stream.pair == old @play.game.stream.pair }
  claim every method except [start, open_book, open_drawer, go_back] { @screen == old @screen }
  // Only these touch the game. Each after `start` claims that it just passes its call on, so all
  // that timing.stet claims of that call holds here too.
  claim every method except [start, pause, resume, catch_up, act, pass_save] {
    identical(@play, old @play)
  }

// Only claims use this, to name a call of one of Play's methods.
spec type Call =
  | pause
  | resume(MonotonicTime)
  | catch_up(MonotonicTime, Bool)
  | act(Action, MonotonicTime)
  | pass_save(Duration)

spec fn has_passed_on(was: Play, now: Play, call: Call) -> Bool {
  var play = copy was
  match call {
    :pause => play.pause()
    :resume(at) => play.resume(at)
    :catch_up(at, may_be_pausing) => play.catch_up(at, may_be_pausing)
    :act(action, at) => play.act(action, at)
    :pass_save(time) => play.pass_save(time)
  }

  identical(now, play)
}

pub fn App.new(take drawer: Drawer) -> App {
  game = Game.new(0, drawer.latest_pair() else beginners_pair)
  App { play: Play.idle(game), keeper: Keeper.new(drawer) }
}

// The current pair, which Enter casts on.
pub fn App.pair(self) -> Pair { @play.game.stream.pair }

// These two also move within a book or a drawer that's already open.
pub fn App.open_book(edit self, pair: Pair) { @screen = :book(pair) }

pub fn App.open_drawer(edit self, position: drawer_screen.Position) { @screen = :drawer(position) }

// The book and the drawer only open between games: from the title, or from a game that's over.
pub fn App.go_back(edit self) {
  @screen = if @play.game.phase is :over { :game } else { :title }
}

pub fn App.start(edit self, seed: Int, pair: Pair, started: Moment, now: MonotonicTime) {
  claim @play.game.stream.pair == pair and @play.game.has_pin

  @screen = :game
  @play = Play.new(Game.new(seed, pair), now)
  @keeper.begin_scarf(seed, started)
}

pub fn App.pause(edit self) {
  claim has_passed_on(old @play, @play, :pause)

  @play.pause()
}

pub fn App.resume(edit self, now: MonotonicTime) {
  claim has_passed_on(old @play, @play, :resume(now))

  @play.resume(now)
  @keeper.keep_new_rows(@play.game)
}

pub fn App.catch_up(edit self, now: MonotonicTime, may_be_pausing: Bool = false) {
  claim has_passed_on(old @play, @play, :catch_up(now, may_be_pausing))

  @play.catch_up(now, may_be_pausing)
  @keeper.keep_new_rows(@play.game)
}

pub fn App.act(edit self, action: Action, now: MonotonicTime) {
  claim has_passed_on(old @play, @play, :act(action, now))

  @play.act(action, now)
  @keeper.keep_new_rows(@play.game)
}

pub fn App.pass_save(edit self, time: Duration) {
  claim has_passed_on(old @play, @play, :pass_save(time))

  @play.pass_save(time)
}

pub fn App.save(edit self, folder: Path) {
  claim if succeeds { @keeper.drawer.is_saved() }

  @keeper.save(folder)
}
