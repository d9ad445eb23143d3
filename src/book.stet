// The pattern book: what the player can choose to knit, and how fast.

// The tempos are in beats a minute.
pub table Pace | title: Str | beats: Size | first_tempo: Size | last_tempo: Size {
  gentle       | "Gentle"   | 200         | 60                | 120
  brisk        | "Brisk"    | 400         | 76                | 210
  wild         | "Wild"     | 600         | 140               | 210
}
