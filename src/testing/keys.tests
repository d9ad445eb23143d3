// What a terminal sends for each key, and the keys that choose a pair.
import ../book { Pair }
import ./games { gentle_eyelet }

pub const escape = "\x1b"
pub const up_arrow = "\x1b[A"
pub const down_arrow = "\x1b[B"
pub const right_arrow = "\x1b[C"
pub const left_arrow = "\x1b[D"

// Opens the book at the current pair, which is `from`, and turns to another.
pub fn keys_to_choose(pair: Pair, from: Pair = gentle_eyelet) -> Text {
  "p"
    + arrows(Int(pair.pattern) - Int(from.pattern), up_arrow, down_arrow)
    + arrows(Int(pair.pace) - Int(from.pace), left_arrow, right_arrow)
}

pub fn keys_to_cast_on(pair: Pair, from: Pair = gentle_eyelet) -> Text {
  keys_to_choose(pair, from) + "\r"
}

fn arrows(steps: Int, back: Str, forth: Str) -> Text {
  if steps < 0 { back.repeat(-steps) } else { forth.repeat(steps) }
}
