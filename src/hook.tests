// Loop 3 is a decrease of loops 0 and 1, and has been dropped. Both of those are loose.
fn forked() -> Scarf {
  var scarf = Scarf.cast_on(3)
  scarf.knit(:decrease, 1)
  scarf.knit(:plain, 1)
  scarf.drop_loop()
  scarf.run_ladders()
  scarf
}

test "at a fork, the hook takes the branch that still needs it" {
  var scarf = forked()
  mended = each(0, 1)
  scarf.mend(mended)
  expect step(scarf, mended, :to_needles) == 3
  expect step(scarf, 3, :to_door) == 1 - mended
}

test "the hook stops at the scarf's edges" {
  expect step(forked(), 3, :down) == 4
  expect step(forked(), 3, :up) is none and step(forked(), 4, :down) is none
  expect step(forked(), 3, :to_needles) is none and step(forked(), 0, :to_door) is none
}

test "the hook starts on the ladder that's worth most" {
  var scarf = Scarf.cast_on(3)
  for points in [1, 4, 2] { scarf.knit(:plain, points) }
  for _ in 0..3 { scarf.drop_loop() }
  expect start(scarf) == scarf.holder(4)
}

test "the hook stops at the doorstep" {
  var fabric = Scarf.cast_on(1)
  for _ in 0..scarf.floor_rows { fabric.knit(:plain, 1) }
  expect fabric.doorstep == 1
  expect step(fabric, 2, :to_door) == 1 and step(fabric, 1, :to_door) is none
}
