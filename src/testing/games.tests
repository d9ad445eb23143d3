// Ways to play a Game, tick by tick, with no clock or screen.
import ../app { App }
import ../book { Pair }
import ../game { Game, due_tick, ticks_per_beat }

pub const brisk_freehand = Pair { pattern: :freehand, pace: :brisk }
pub const gentle_eyelet = Pair { pattern: :eyelet, pace: :gentle }
pub const wild_eyelet = Pair { pattern: :eyelet, pace: :wild }

pub fn wait_beats(edit game: Game, beats: Size) {
  for _ in 0..beats * ticks_per_beat { game.tick() }
}

// Returns a game that's at the first tick of its first beat.
pub fn started(seed: Int = 1, pair: Pair = brisk_freehand) -> Game {
  var game = Game.new(seed, pair)
  while game.phase is :opening_count(_) { game.tick() }
  game
}

// Plays these beats perfectly, from the first tick of one.
pub fn play_beats(edit game: Game, beats: Size) {
  for _ in 0..beats * ticks_per_beat {
    game.tick()
    if game.tick_in_beat == due_tick and game.stream.upcoming.first() is some(stitch) {
      game.press(stitch)
    }
  }
}

// Lets time pass a frame at a time, as it does when nothing holds the program up.
pub fn run_frames(edit app: App, edit now: MonotonicTime, time: Duration) {
  end = now + time
  while now < end {
    now += min(16ms, end - now)
    app.catch_up(now)
  }
}
