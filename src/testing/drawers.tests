// Scarves to put in a drawer, and ways to read it back.
import ../book { Pace, Pair, Pattern }
import ../drawer { Drawer, Keepsake }
import ../loops { Loop }

// Adds a scarf that's started after all the others.
pub fn add_scarf(edit drawer: Drawer, pattern: Pattern, pace: Pace, points: Size) {
  number = drawer.entries.size
  drawer.put("{number}", Keepsake {
    started: Moment.from_seconds(number),
    loops: List.filled_by(points, row => Loop { origin: :increase, row, points: 1 }),
    pair: Pair { pattern, pace },
  })
}

// Leaves out the padding and the scroll bar.
pub fn words_of(line: Str) -> Text { line.words().filter(word => word.is_ascii()).join(" ") }
