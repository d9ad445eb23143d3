// Which key does what in a game. A capital does the same as its small letter on every screen, so
// the view reads letters only by `intercept` and `is_letter_pressed`, and names only small ones.
import extra/term_ui as ui
import extra/tui { Key }
import ./loops { Stitch }
import ./timing { Action }

// Gives the handler each key that has no Ctrl or Alt, before any shortcut. It returns whether it
// took the key.
pub fn intercept(handler: fn(Key) -> Bool) {
  ui.intercept_keys(event => match event {
    :key(:char(letter), :plain) => handler(:char(letter.lower_ascii()))
    :key(key, :plain) => handler(key)
    else => false
  })
}

// The line of keys lists the small letter.
pub fn is_letter_pressed(letter: Char, help: Str) -> Bool {
  ui.is_pressed(:char(letter), help: help) or ui.is_pressed(:char(letter.upper_ascii()))
}

// Q is beside the hook's keys, so it takes a second press to quit.
pub fn pauses(key: Key) -> Bool { key is :escape | :char('q') }

pub fn action_for(key: Key) -> Action? {
  match key {
    :char(' ') => :switch_tool
    :char('f') => :pin
    :right | :char('d') => :steer(:to_door)
    :left | :char('a') => :steer(:to_needles)
    :up | :char('w') => :steer(:up)
    :down | :char('s') => :steer(:down)
    :char(letter) => :knit(try Stitch.for_key(letter))
    else => none
  }
}
