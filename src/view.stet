// What each screen shows, and what each key does.
import extra/term_ui as ui
import extra/tui { Style }
import ./app { App }
import ./board
import ./book { Pair }
import ./book_screen
import ./controls { action_for, is_letter_pressed, pauses }
import ./drawer_screen
import ./keyboard { Keyboard }
import ./timing { PauseCause, Play }
import ./title_screen

const min_columns = 80
const min_rows = 24
const frame_time = 16ms

// A window that has closed during a wait stays open this much longer, for its key to be read.
const key_time = 4ms

pub fn show(edit app: App, now: MonotonicTime) {
  ui.with_size((columns, rows) => {
    if columns < min_columns or rows < min_rows { return show_too_small(edit app) }
    match app.screen {
      :title => show_title(edit app, now)
      :game => show_game(edit app, now)
      :book(pair) => show_book(edit app, pair, now)
      :drawer(position) => show_drawer(edit app, position)
    }
  })

  if app.save_problem is some(problem) {
    ui.overlay(:bottom_right, () => {
      ui.label(" Not saved: {problem} ", style: Style { color: :red, reverse: true })
    })
  }
}

fn show_too_small(edit app: App) {
  ui.text("The scarf needs a terminal of {min_columns} by {min_rows}.")
  if ui.after("pause", frame_time) { app.pause() }
  quit_key()
  ui.key_help()
}

fn show_title(edit app: App, now: MonotonicTime) {
  ui.canvas((edit frame) => title_screen.draw(edit frame, app.pair()))
  menu_keys(edit app, now)
}

fn show_drawer(edit app: App, position: drawer_screen.Position) {
  app.open_drawer(drawer_screen.show(app.keeper.drawer, position))
  if ui.is_pressed(:escape, help: "back") { app.go_back() }
  quit_key()
  ui.key_help()
}

fn show_book(edit app: App, pair: Pair, now: MonotonicTime) {
  turned_to = book_screen.show(app.keeper.drawer, pair)
  app.open_book(turned_to)
  if ui.is_pressed(:enter, help: "cast on") { cast_on(edit app, turned_to, now) }
  if ui.is_pressed(:escape, help: "back") { app.go_back() }
  quit_key()
  ui.key_help()
}

fn show_game(edit app: App, now: MonotonicTime) {
  match app.play.stage {
    :playing | :resuming(_) => show_playing(edit app, now)
    :paused(cause) => show_paused(edit app, cause, now)
    :between_games => show_finished(edit app, now)
  }
}

fn show_playing(edit app: App, now: MonotonicTime) {
  if is_frame_due(app.play) { app.catch_up(now, may_be_pausing: Keyboard.begin_frame(now)) }
  controls.intercept(key => {
    if pauses(key) { app.pause() } else if action_for(key) is some(action) { app.act(action, now) }

    true
  })

  game = app.play.game
  board.show(game, app.play.resume_count())
  ui.label(" {board.advice(game)}", style: Style { color: :yellow })
  keys = if app.play.stage is :resuming(_) {
    "Get ready"
  } else if game.hook is none {
    "J K L knit   Space hook   {if game.has_pin { "F pin" } else { "Pin used" }}"
  } else {
    "Arrows or W A S D move the hook   Space needles"
  }

  ui.label(" {keys}   Esc pause", style: Style { dim: true })
}

// A timer keeps its own beat, so it may fire again just after a late frame. The time for keys has
// to be whole, so it needs a new timer after each frame, and term_ui starts one for each new name.
fn is_frame_due(play: Play) -> Bool {
  if play.frame_if_behind() is some(frame) {
    ui.every("keys after {frame}", key_time) and not Keyboard.asks_for_time()
  } else {
    ui.every("frame", frame_time)
  }
}

fn show_paused(edit app: App, cause: PauseCause, now: MonotonicTime) {
  // If a hold-up has paused the game, the keys that were typed in it were meant for play. So a
  // stitch is kept, and a key that was meant to pause the game mustn't quit or resume.
  controls.intercept(key => {
    if action_for(key) is some(action) { app.act(action, now) }
    meant_pause = pauses(key) and app.play.has_just_woken(now)
    if meant_pause { app.pause() }
    meant_pause
  })

  board.show(app.play.game)
  reason = if cause is :hold_up { ": play was held up" } else { "" }
  banner("Paused{reason}. If you quit, only what's past the doorstep counts.")
  if ui.is_pressed(:enter, help: "carry on") or ui.is_pressed(:escape) { app.resume(now) }
  quit_key()
  ui.key_help()
}

fn show_finished(edit app: App, now: MonotonicTime) {
  board.show(app.play.game)
  ending = if app.play.game.stream.is_finished() { "is finished" } else { "got away" }
  points = app.play.game.scarf.score().with_noun("point", "points")
  place = app.keeper.place(app.pair()) else panic("a finished scarf is in the drawer")
  total = app.keeper.drawer.count(app.pair())
  banner("The scarf {ending}, with {points}. It ranks {place} of {total}.")
  menu_keys(edit app, now)
}

fn banner(message: Str) {
  ui.label(" {message} ", style: Style { color: :yellow, reverse: true })
}

fn menu_keys(edit app: App, now: MonotonicTime) {
  if ui.is_pressed(:enter, help: "cast on") { cast_on(edit app, app.pair(), now) }
  if is_letter_pressed('p', help: "pattern book") { app.open_book(app.pair()) }
  if is_letter_pressed('o', help: "open the drawer") {
    selected = app.keeper.drawer.find_best(app.pair()) else 0
    app.open_drawer(drawer_screen.Position { selected })
  }

  quit_key()
  ui.key_help()
}

fn cast_on(edit app: App, pair: Pair, now: MonotonicTime) {
  app.start(Random.below(Int.max_value()), pair, Clock.now(), now)
}

fn quit_key() {
  if is_letter_pressed('q', help: "quit") { ui.quit() }
}
