// The pattern book: what the player can choose to knit, and how fast.
import bytes { Bytes }
import ./loops { Stitch }

// A chart has a key for each beat, and repeats. Its spaces only mark its rows.
pub table Pattern | title: Str | chart: Str? {
  eyelet          | "Eyelet"   | "JJJJJJJ JJKLJJJ"
  zigzag          | "Zigzag"   | "JJJJJJJ JKLJJJJ JJKLJJJ JJJKLJJ JJJJKLJ JJJKLJJ JJKLJJJ JKLJJJJ"
  leaf            | "Leaf"     | "JJJJJJJ JJJKJKJJJ JJJJJJJJJ JJLJLJJ"
  lace            | "Lace"     | "JJJJJJJ JKLJKLJ JJKKLLJ JKLJKLJ"
  freehand        | "Freehand" | none
}

// The tempos are in beats a minute.
pub table Pace | title: Str | beats: Size | first_tempo: Size | last_tempo: Size {
  gentle       | "Gentle"   | 200         | 60                | 120
  brisk        | "Brisk"    | 400         | 76                | 210
  wild         | "Wild"     | 600         | 140               | 210
}

pub data Pair { pattern: Pattern, pace: Pace }

// Saved scarves know the pattern by this older name.
pub Pair is Bytes { pattern as "design" }

pub fn Pair.title(self) -> Text { "{@pattern.title} at {@pace.title}" }

// Returns the chart's stitch for a beat, counted from 0, or none if there's no chart.
pub fn Pattern.charted(self, beat: Size) -> Stitch? {
  stitches = (try @chart).char_list().filter_map(letter => Stitch.for_key(letter))
  stitches[beat % stitches.size]
}
