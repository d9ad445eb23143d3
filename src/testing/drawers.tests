// Scarves to put in a drawer, and ways to read it back.
import io
import ../book { Pace, Pair, Pattern }
import ../drawer { Drawer, Keepsake }
import ../loops { Loop }

// Adds a scarf that's started after all the others.
pub fn add_scarf(edit drawer: Drawer, pattern: Pattern, pace: Pace, points: Size) {
  number = drawer.entries.size
  drawer.put("{number}", Keepsake {
    started: Moment.from_seconds(number),
    loops: List.filled_by(points, row => Loop { origin: :increase, row, points: 1 }),
    pair: Pair { pattern, pace },
  })
}

// Leaves out the padding and the scroll bar.
pub fn words_of(line: Str) -> Text { line.words().filter(word => word.is_ascii()).join(" ") }

// Returns a scarf with this score.
pub fn worth(points: Size) -> Keepsake {
  loops = List.filled(points, Loop { origin: :increase, row: 0, points: 1 })
  Keepsake { started: Moment.epoch(), loops }
}

// Saves two scarves in the folder "drawer".
pub fn saved_drawer() -> Drawer {
  io.make_folders("drawer")
  var drawer = Drawer.new()
  drawer.put("a", worth(2))
  drawer.put("b", worth(9))
  drawer.save("drawer")
  drawer
}

pub fn scores_on_disk() -> List<Int> { Drawer.load("drawer").entries.map(entry => entry.score) }
