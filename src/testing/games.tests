// Ways to play a Game, tick by tick, with no clock or screen.
import ../book { Pair }
import ../game { Game, due_tick, ticks_per_beat }
import ../hook { Direction }
import ../loops { Stitch }

pub const brisk_freehand = Pair { pattern: :freehand, pace: :brisk }
pub const gentle_eyelet = Pair { pattern: :eyelet, pace: :gentle }
pub const wild_eyelet = Pair { pattern: :eyelet, pace: :wild }

pub fn wait_beats(edit game: Game, beats: Size) {
  for _ in 0..beats * ticks_per_beat { game.tick() }
}

// Returns a game that's at the first tick of its first beat.
pub fn started(seed: Int = 1, pair: Pair = brisk_freehand) -> Game {
  var game = Game.new(seed, pair)
  while game.phase is :opening_count(_) { game.tick() }
  game
}

// Plays these beats perfectly, from the first tick of one.
pub fn play_beats(edit game: Game, beats: Size) {
  for _ in 0..beats * ticks_per_beat {
    game.tick()
    if game.tick_in_beat == due_tick and game.stream.upcoming.first() is some(stitch) {
      game.press(stitch)
    }
  }
}

type Ticks = Int where 1 <= it <= ticks_per_beat

// All that a player can do, for the tests that draw a list of these.
pub type Move =
  | play_beats(u8)
  | wait_ticks(Ticks)
  | wait_beat
  | press(Stitch)
  | take_hook
  | take_needles
  | steer(Direction)
  | use_pin

pub fn make_move(edit game: Game, move: Move) {
  match move {
    :play_beats(beats) => play_beats(edit game, beats)
    :wait_ticks(ticks) => for _ in 0..ticks { game.tick() }
    :wait_beat => wait_beats(edit game, 1)
    :press(stitch) => game.press(stitch)
    :take_hook => game.take_hook()
    :take_needles => game.take_needles()
    :steer(direction) => game.move_hook(direction)
    :use_pin => game.use_pin()
  }
}
