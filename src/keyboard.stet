// Tells the view of keys that term_ui has read, but may not have handed over yet. It runs a timer
// that's due before the keys that it has just read. And it keeps an Esc back for 50 ms, to see if
// that begins an arrow key.
import screen_io { ScreenIo }

// By this time, term_ui is surely due to hand an Esc over.
const longest_escape_wait = 100ms

pub shared port Keyboard = Reads { note_input, asks_for_time, begin_frame }

default Keyboard = Reads {}

pub type Reads {
  escape_read_at: MonotonicTime? = none,
  // These two are since the last frame.
  has_read: Bool = false,
  has_asked: Bool = false,
}

pub fn Reads.note_input(edit self, input: [u8], now: MonotonicTime) {
  @has_read = true
  @escape_read_at = if input.ends_with("\x1b") { now } else { none }
}

// Returns whether to put a frame off for what has been read. It asks only once for each frame, so
// that a stream of keys can't hold a window open.
pub fn Reads.asks_for_time(edit self) -> Bool { @has_read and not replace(edit @has_asked, true) }

// Returns whether an Esc may be on its way. That's so for one frame past its wait, however late
// that frame is, since a key is handed over after the frame that ends its wait.
pub fn Reads.begin_frame(edit self, now: MonotonicTime) -> Bool {
  (@has_read, @has_asked) = (false, false)
  read_at = @escape_read_at else return false
  if now - read_at > longest_escape_wait { @escape_read_at = none }
  true
}

// Wraps the terminal, to see its input before term_ui does.
pub data Watcher {}

pub Watcher is ScreenIo {
  forward size, palette, is_full_screen, hold, release, draw, write, wait_for_resize, suspend

  fn read(self, max_bytes: Size) -> ScreenIo.read {
    answer = ScreenIo.read(max_bytes)
    if answer is :bytes(input) { Keyboard.note_input(input, Clock.monotonic()) }
    answer
  }
}
