// Tells the view when an Esc may be on its way. The arrow keys begin with the same byte, so term_ui
// keeps an Esc back for 50 ms to see what follows, and says nothing of it until then.
import screen_io { ScreenIo }

// By this time, term_ui is surely due to hand it over.
const longest_wait = 100ms

pub shared port Escape = Watch { note_input, may_be_coming }

default Escape = Watch {}

pub type Watch { read_at: MonotonicTime? = none }

pub fn Watch.note_input(edit self, input: [u8], now: MonotonicTime) {
  @read_at = if input.ends_with("\x1b") { now } else { none }
}

// Call this once for each frame. It's true for one frame past the wait, however late that is, since
// a key is handed over after the frame that ends its wait.
pub fn Watch.may_be_coming(edit self, now: MonotonicTime) -> Bool {
  read_at = @read_at else return false
  if now - read_at > longest_wait { @read_at = none }
  true
}

// Wraps the terminal, to see its input before term_ui does.
pub data Watcher {}

pub Watcher is ScreenIo {
  forward size, palette, is_full_screen, hold, release, draw, write, wait_for_resize, suspend

  fn read(self, max_bytes: Size) -> ScreenIo.read {
    answer = ScreenIo.read(max_bytes)
    if answer is :bytes(input) { Escape.note_input(input, Clock.monotonic()) }
    answer
  }
}
