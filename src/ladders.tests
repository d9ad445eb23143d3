import ./loops { Stitch }

test "what's at stake is just what comes undone if nobody helps" (steps: List<Stitch?>) {
  var scarf = Scarf.cast_on(5)
  for step in steps {
    if scarf.stitch_count() < 2 { break }
    if step is some(stitch) { scarf.knit(stitch, 1) } else { scarf.drop_loop() }
  }

  foretold = at_stake(scarf)
  before = copy scarf
  for _ in 0..scarf.loops.size { scarf.run_ladders() }
  for id, each in scarf.loops {
    is_lost_now = not each.is_knitted() and not before.is_past_saving(id)
    expect foretold.count(other => other == id) == if is_lost_now { 1 } else { 0 }
  }
}

test "catching a ladder leaves only its rungs at stake" {
  var scarf = Scarf.cast_on(1)
  for _ in 0..5 { scarf.knit(:plain, 2) }
  scarf.drop_loop()
  scarf.run_ladders()
  expect points(scarf, at_stake(scarf)) == 10
  scarf.mend(4)
  expect at_stake(scarf) == [5]
}
