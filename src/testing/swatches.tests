// Ways to knit a Scarf by hand, with no game.
import ../scarf { Scarf }

// Casts on, and follows a chart.
pub fn knitted(width: Size, chart: Str) -> Scarf {
  var fabric = Scarf.cast_on(width)
  follow(edit fabric, chart)
  fabric
}

// In these charts, v is a plain stitch, o an increase and A a decrease. Spaces are only there to
// show the rows.
pub fn follow(edit fabric: Scarf, chart: Str) {
  for symbol in chart.chars {
    match symbol {
      'v' => fabric.knit(:plain, 1)
      'o' => fabric.knit(:increase, 1)
      'A' => fabric.knit(:decrease, 1)
      ' ' => {}
      else => panic("a chart has no {symbol}")
    }
  }
}

// A slow model of what can be saved, which mends every loop that it can, from the oldest up.
pub fn fully_mended(fabric: Scarf) -> Scarf {
  var mended = copy fabric
  for id in 0..mended.loops.size {
    if mended.can_mend(id) { mended.mend(id) }
  }

  mended
}
