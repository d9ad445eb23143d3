// How knitting looks. A scarf lies on its side, so each of its rows is a column on the screen.
import extra/tui { Color, Frame, Style }
import ./loops { Loop, Origin }
import ./palette
import ./stream { max_width }

// How many cells wide a loop is drawn.
pub const loop_columns = 3

pub const bright_white: Color = :numbered(15)

// The last two columns are for a terminal of 16 colors.
table Dye | rgb: (u8, u8, u8) | background: Color | ink: Color {
  undyed  | (160, 155, 145)   | :white            | :black
  blue    | (80, 135, 215)    | :blue             | bright_white
  teal    | (70, 190, 180)    | :cyan             | :black
  violet  | (165, 125, 225)   | :magenta          | bright_white
  gold    | (235, 195, 90)    | :yellow           | :black
  cream   | (240, 230, 210)   | bright_white      | :black
}

// The more a stitch is worth, the more of these its stripes take turns in.
const stripes = [Dye.blue, :teal, :violet, :gold, :cream]
const rows_per_stripe = 2

pub const danger: Color = :rgb(255, 95, 85)

// A decrease's fork opens toward the two loops that it holds.
pub table glyph(origin: Origin) -> Str {
  :cast_on        => "╞══"
  :plain(_)       => ">>>"
  :increase       => "(o)"
  :decrease(_, _) => "──<"
  :carried(_)     => "───"
}

pub fn style(knitted: Loop) -> Style {
  dye: Dye = if knitted.points == 0 {
    :undyed
  } else {
    stripes[knitted.row / rows_per_stripe % (knitted.points + 1)]
  }

  (red, green, blue) = dye.rgb
  is_shaping = knitted.origin is :increase | :decrease(_, _)
  shade: u8 = if is_shaping { 6 } else { 2 }
  shaded = Style {
    color: :rgb(red / shade, green / shade, blue / shade),
    background: :rgb(red, green, blue),
    bold: is_shaping,
  }

  palette.pick(shaded, in_16_colors: Style { color: dye.ink, background: dye.background })
}

// The ground shows through the rungs of a ladder.
pub fn draw_loop(edit frame: Frame, x: Int, y: Int, drawn: Loop, ground: Color) {
  if drawn.is_knitted() {
    frame.put(x, y, glyph(drawn.origin), style(drawn))
  } else {
    frame.put(x, y, rungs, Style { color: :rgb(130, 120, 110), background: ground })
  }
}

pub const rungs = "│││"

// Returns where the row `all[first..end]` begins, in a scarf that's centered on `middle`. The row
// leaves room for the loops beneath it that come after the last one held, since it may be
// unfinished.
pub fn row_top(middle: Int, all: [Loop], first: Size, end: Size) -> Int {
  last_holder = all[..end].last_where(each => not each.held().is_empty())
  last_held: Int = last_holder?.held().last() else -1
  unworked = max(first - 1 - last_held, 0)
  middle - min(end - first + unworked, max_width) / 2
}
