// Shows the pattern book, open at one pattern and pace.
import extra/term_ui as ui
import extra/tui { Frame, Style }
import ./book { Pattern, Pace, Pair }
import ./drawer { Drawer }
import ./drawer_screen
import ./game { starting_stitches }
import ./loops { max_points }
import ./stream { max_width }
import ./scarf { Scarf }

// Each chart repeats a whole number of times in this many rows, and they fit across the screen.
const swatch_rows = 24

const details_x = 18
const pace_columns = 10

// Returns the pair that it's open at after any arrow key.
pub fn show(drawer: Drawer, open_at: Pair) -> Pair {
  var pair = open_at
  if ui.is_pressed(:up) { pair.pattern = neighbor(Pattern.all, Int(pair.pattern), -1) }
  if ui.is_pressed(:down) { pair.pattern = neighbor(Pattern.all, Int(pair.pattern), 1) }
  if ui.is_pressed(:left) { pair.pace = neighbor(Pace.all, Int(pair.pace), -1) }
  if ui.is_pressed(:right) { pair.pace = neighbor(Pace.all, Int(pair.pace), 1) }

  ui.column(height: :fill, padding: (2, 0), () => {
    ui.label("The pattern book", style: Style { bold: true })
    ui.separator()
    ui.canvas(
      height: :fixed(Pattern.all.size + 1),
      (edit frame) => draw_choices(edit frame, drawer, pair),
    )
    ui.separator()
    if pair.pattern.chart is some(chart) {
      ui.label(chart, style: Style { bold: true })
      ui.canvas(
        height: :fixed(max_width),
        (edit frame) => drawer_screen.draw_flat(edit frame, swatch(pair.pattern).loops, 0),
      )
      ui.label(
        "In play, a small letter is a stitch that's altered to keep the width.",
        style: Style { dim: true },
      )
    } else {
      ui.label("No chart: the stitches come at random, and are new each game.")
    }
  })

  pair
}

// The choice stops at the ends.
fn neighbor<T: Copy>(all: [T], at: Size, step: Int) -> T { all.get(at + step) else all[at] }

fn draw_choices(edit frame: Frame, drawer: Drawer, pair: Pair) {
  frame.put(0, 0, "Pattern ↑ ↓", Style { dim: true })
  for y, pattern in Pattern.all {
    draw_choice(edit frame, 0, 1 + y, pattern.title, pattern == pair.pattern)
  }

  frame.put(details_x, 0, "Pace ← →", Style { dim: true })
  for at, pace in Pace.all {
    draw_choice(edit frame, details_x + at * pace_columns, 1, pace.title, pace == pair.pace)
  }

  pace = pair.pace
  frame.put(
    details_x,
    3,
    "{pace.beats} beats, from {pace.first_tempo} to {pace.last_tempo} bpm",
    Style {},
  )
  frame.put(details_x, 5, "{pair.title()}: {best_score(drawer, pair)}", Style { color: :yellow })
}

fn draw_choice(edit frame: Frame, x: Int, y: Int, title: Str, is_chosen: Bool) {
  frame.put(x, y, if is_chosen { "[{title}]" } else { " {title} " }, Style { reverse: is_chosen })
}

fn best_score(drawer: Drawer, pair: Pair) -> Text {
  at = drawer.find_best(pair) else return "Not knitted yet"
  "Your best is {drawer.entries[at].score.with_noun("point", "points")}"
}

// It's knitted in full flow, to show all of the colors.
fn swatch(pattern: Pattern) -> Scarf {
  var scarf = Scarf.cast_on(starting_stitches), beat = 0
  while scarf.loops[scarf.next].row < swatch_rows {
    if scarf.stitch_count() < starting_stitches { panic("no chart narrows the scarf") }
    scarf.knit(pattern.charted(beat) else panic("only a chart has a swatch"), max_points)
    beat += 1
  }

  scarf
}
