// Casts on, and follows a chart: v is a plain stitch, o an increase and A a decrease. Spaces are
// only there to show the rows.
fn knitted(width: Size, chart: Str) -> Scarf {
  var scarf = Scarf.cast_on(width)
  scarf.follow(chart)
  scarf
}

fn Scarf.follow(edit self, chart: Str) {
  for symbol in chart.chars {
    match symbol {
      'v' => @knit(:plain, 1)
      'o' => @knit(:increase, 1)
      'A' => @knit(:decrease, 1)
      ' ' => {}
      else => panic("a chart has no {symbol}")
    }
  }
}

fn Scarf.origins(self, row: Size) -> List<Origin> {
  @loops.filter(each => each.row == row).map(each => each.origin)
}

test "each stitch holds the loops that it took from the needle" {
  scarf = knitted(4, "voAv")
  expect scarf.origins(1) == [:plain(0), :increase, :decrease(1, 2), :plain(3)]
}

test "increases and decreases change the stitch count at once" {
  expect knitted(4, "v").stitch_count() == 4
  expect knitted(4, "voo").stitch_count() == 6
  expect knitted(4, "AA A").stitch_count() == 1
}

test "a decrease at a row's last loop slips it, and begins the next row" {
  scarf = knitted(3, "vv A")
  expect scarf.origins(1) == [:plain(0), :plain(1), :carried(2)]
  expect scarf.origins(2) == [:decrease(3, 4)]
  expect scarf.stitch_count() == 2
}
