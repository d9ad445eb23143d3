// The fabric: stitches, ladders, mending and the doorstep.
import ./testing/swatches { follow, fully_mended, knitted }

fn Scarf.origins(self, row: Size) -> List<Origin> {
  @loops.filter(each => each.row == row).map(each => each.origin)
}

// Returns a word for each row, in which # is a knitted loop, ! a loose one and . an undone one.
fn Scarf.picture(self) -> Text {
  var picture = ""
  for id, each in @loops {
    if id > 0 and each.row != @loops[id - 1].row { picture.add(" ") }
    picture.add(match each.state {
      :knitted => "#"
      :loose => "!"
      :undone => "."
    })
  }

  picture
}

fn Scarf.picture_after_runs(edit self, runs: Size) -> Text {
  for _ in 0..runs { @run_ladders() }
  @picture()
}

type Step = knit(Stitch) | knit_row | drop | run | mend

fn Scarf.try_step(edit self, step: Step) {
  count = @stitch_count()
  match step {
    :knit(stitch) => if count >= max(stitch.takes, 1) { @knit(stitch, 1) }
    :knit_row => follow(edit self, "v".repeat(count))
    :drop => if count >= 1 { @drop_loop() }
    :run => @run_ladders()
    :mend => for id in reverse 0..@loops.size {
      if @can_mend(id) { @mend(id) }
    }
  }
}

test "each stitch holds the loops that it took from the needle" {
  scarf = knitted(4, "voAv")
  expect scarf.origins(1) == [:plain(0), :increase, :decrease(1, 2), :plain(3)]
}

test "increases and decreases change the stitch count at once" {
  expect knitted(4, "v").stitch_count() == 4
  expect knitted(4, "voo").stitch_count() == 6
  expect knitted(4, "AA A").stitch_count() == 1
}

test "a decrease at a row's last loop slips it, and begins the next row" {
  scarf = knitted(3, "vv A")
  expect scarf.origins(1) == [:plain(0), :plain(1), :carried(2)]
  expect scarf.origins(2) == [:decrease(3, 4)]
  expect scarf.stitch_count() == 2
}

test "a dropped loop runs down its own column, a row at a time" {
  var scarf = knitted(3, "vvv vvv v")
  scarf.drop_loop()
  expect scarf.picture() == "### ### #!# #" and scarf.stitch_count() == 2
  expect scarf.picture_after_runs(1) == "### #!# #.# #"
  expect scarf.picture_after_runs(1) == "#!# #.# #.# #"
  expect scarf.picture_after_runs(9) == "#.# #.# #.# #" and scarf.stitch_count() == 2
}

test "a ladder branches at each decrease" {
  var scarf = knitted(5, "AAv Av")
  scarf.drop_loop()
  expect scarf.picture_after_runs(1) == "##### !!# .#"
  expect scarf.picture_after_runs(1) == "!!!!# ..# .#"
}

test "a ladder ends at an increase, which holds nothing" {
  var scarf = knitted(2, "vov vvv v")
  scarf.drop_loop()
  expect scarf.picture_after_runs(9) == "## #.# #.# #"
}

test "later rows have a gap where the loop was dropped" {
  var scarf = knitted(3, "v")
  scarf.drop_loop()
  follow(edit scarf, "v vv")
  expect scarf.picture_after_runs(1) == "#.# #.# #.#"
}

test "a decrease reaches across a gap, and doesn't hold it" {
  var scarf = knitted(3, "v")
  scarf.drop_loop()
  follow(edit scarf, "v A")
  expect scarf.origins(2) == [:carried(4), :decrease(3, 5)] and scarf.stitch_count() == 1
}

test "mending a loose loop stops its ladder" {
  var scarf = knitted(1, "v v v")
  scarf.drop_loop()
  scarf.run_ladders()
  scarf.mend(2)
  expect scarf.picture_after_runs(9) == "# # # ." and scarf.stitch_count() == 0
}

test "a decrease is mended only after both of its branches, and then it counts again" {
  var scarf = knitted(2, "A")
  scarf.drop_loop()
  scarf.run_ladders()
  scarf.mend(0)
  expect not scarf.can_mend(2)

  scarf.mend(1)
  scarf.mend(2)
  expect scarf == knitted(2, "A") and scarf.stitch_count() == 1
}

test "a whole ladder is mended at once, with its branches and gaps, and another runs on" {
  var scarf = knitted(5, "AAv Av")
  scarf.drop_loop()
  follow(edit scarf, "v")
  scarf.drop_loop()
  for _ in 0..each(0..4) { scarf.run_ladders() }
  scarf.mend_ladder(12)
  expect scarf.stitch_count() == 1
  expect scarf.picture_after_runs(9) == "####. ##. #. #. #"
}

test "a row is scored when it passes the doorstep, and no sooner" {
  var scarf = knitted(2, "vv".repeat(floor_rows))
  expect scarf.outside().size == 2 and scarf.score() == 0  // Casting on earns nothing.
  follow(edit scarf, "v")
  expect scarf.outside().size == 4 and scarf.score() == 2
}

test "a ladder stops at the doorstep, and can be mended from there" {
  var scarf = knitted(1, "v".repeat(floor_rows + 2))
  scarf.drop_loop()
  expect scarf.picture_after_runs(99) == "# # #" + " .".repeat(floor_rows)
  expect scarf.score() == 2 and scarf.can_mend(3)
}

test "once a ladder's foot is outside it can't be mended, and its gap closes" {
  var scarf = knitted(2, "vv".repeat(floor_rows))
  scarf.drop_loop()
  for _ in 0..floor_rows { scarf.run_ladders() }
  follow(edit scarf, "v v")
  expect scarf.picture() == "##" + " .#".repeat(floor_rows + 1) + " #"
  for id in 0..scarf.loops.size { expect not scarf.can_mend(id) }
}

test "one lost branch puts a decrease past saving" {
  var scarf = knitted(3, "Av")
  scarf.drop_loop()
  scarf.run_ladders()
  scarf.mend(each(0, 1))
  follow(edit scarf, "v".repeat(floor_rows - 2))
  expect not scarf.is_past_saving(3) and scarf.width() == 2
  follow(edit scarf, "v v")
  expect scarf.is_past_saving(3) and scarf.width() == 1
}

test "a scarf that slides away is scored without its holes" {
  var scarf = knitted(2, "vv vv")
  scarf.drop_loop()
  for _ in 1..floor_rows { scarf.slide() }
  expect not scarf.is_all_outside()
  scarf.slide()
  expect scarf.is_all_outside() and scarf.score() == 3
  expect scarf.picture_after_runs(1) == "## ## !#"
}

test "loops hold only the row beneath, and go out in whole rows" (steps: List<Step>) {
  var scarf = knitted(4, "voAv Avov".repeat(5))
  for step in steps {
    scarf.try_step(step)
    expect scarf.loops.map(each => each.row).is_sorted()
    for id, each in scarf.loops {
      expect each.held().all(held => scarf.loops[held].row == each.row - 1)
      expect (id < scarf.doorstep) == (scarf.distance(id) >= floor_rows)
    }
  }
}

test "a gap closes only if no mending could bring its loop back" (steps: List<Step>) {
  // A ladder has run down both branches of a decrease, and its feet are about to go out of the
  // door.
  var scarf = knitted(4, "Avv")
  scarf.drop_loop()
  scarf.run_ladders()
  follow(edit scarf, "vv".repeat(floor_rows - 2))
  for step in steps {
    scarf.try_step(step)
    mended = fully_mended(scarf)
    for id, each in mended.loops {
      expect scarf.is_past_saving(id) == not each.is_knitted()
      expect not each.is_knitted() or (mended.holder(id) is none) == (id >= mended.next)
    }
  }
}
