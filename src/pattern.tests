// Knits the stitches that `plays` accepts, lets the others go by, and returns the whole stream.
fn follow(seed: Int, edit fabric: Scarf, plays: fn(Stitch) -> Bool) -> List<Stitch> {
  var pattern = Pattern.new(seed, fabric), stream = List<Stitch>()
  while pattern.upcoming.first() is some(stitch) {
    if plays(stitch) { fabric.knit(stitch, 1) }
    expect fabric.width() <= max_width
    stream.push(stitch)

    // A key that the player has seen coming doesn't change while there are loops enough.
    shown = copy pattern.upcoming[1..]
    pattern.advance(fabric)
    if fabric.stitch_count() > shown.count(each => each is :decrease) {
      expect pattern.upcoming[..shown.size] == shown
    }
  }

  stream
}

test "a pattern has every kind of stitch, and keeps the scarf a sensible width" {
  var fabric = Scarf.cast_on(7)
  stream = follow(each(0..10), edit fabric, _ => true)
  expect stream.size == total_beats and 5 <= fabric.stitch_count() <= 10
  for kind in Stitch.all { expect stream.count(stitch => stitch == kind) >= 40 }
}

test "playing only one kind of stitch neither bursts the doorway nor ends the scarf" {
  var fabric = Scarf.cast_on(7)
  kind = each(Stitch.all)
  _ = follow(each(0..5), edit fabric, stitch => stitch == kind)
  expect fabric.stitch_count() >= 1
}

test "a decrease becomes a plain stitch if only one loop will be left for it" {
  var pattern = Pattern { rng: random.new(0), upcoming: [:plain, :decrease, :increase, :decrease] }
  pattern.advance(Scarf.cast_on(1))
  expect pattern.upcoming[..3] == [:plain, :increase, :decrease]
}
