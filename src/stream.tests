import ./book { Pace, Pattern }
import ./testing/games { brisk_freehand, gentle_eyelet }

// Knits the stitches that `plays` accepts, lets the others go by, and returns the whole stream.
fn work_stream(
  seed: Int,
  pair: Pair,
  edit fabric: Scarf,
  plays: fn(Stitch) -> Bool,
) -> List<Stitch> {
  var stream = Stream.new(seed, pair, fabric), asked = List<Stitch>()
  while stream.upcoming.first() is some(stitch) {
    if plays(stitch) { fabric.knit(stitch, 1) }
    expect fabric.width() <= max_width
    asked.push(stitch)

    // A key that the player has seen coming doesn't change while there are loops enough.
    shown = copy stream.upcoming[1..]
    stream.advance(fabric)
    if fabric.stitch_count() > shown.count(each => each is :decrease) {
      expect stream.upcoming[..shown.size] == shown
    }
  }

  asked
}

test "a pattern has every kind of stitch, and keeps the scarf a sensible width" {
  var fabric = Scarf.cast_on(7)
  pace = each(Pace.all)
  asked = work_stream(each(0..10), Pair { pattern: :freehand, pace }, edit fabric, _ => true)
  expect asked.size == pace.beats and 5 <= fabric.stitch_count() <= 10
  for kind in Stitch.all {
    expect asked.count(stitch => stitch == kind) >= pace.beats / 10
  }
}

test "playing only one kind of stitch neither bursts the doorway nor ends the scarf" {
  var fabric = Scarf.cast_on(7)
  kind = each(Stitch.all)
  pair = Pair { pattern: each(Pattern.all), pace: each(Pace.all) }
  _ = work_stream(each(0..5), pair, edit fabric, stitch => stitch == kind)
  expect fabric.stitch_count() >= 1
}

test "the shaping thickens from a quarter to a half over the whole game, at any pace" {
  pace = each(Pace.all)
  quarter = pace.beats / 4
  var early = 0, late = 0
  for seed in 0..20 {
    var fabric = Scarf.cast_on(7)
    asked = work_stream(seed, Pair { pattern: :freehand, pace }, edit fabric, _ => true)
    early += asked.first_items(quarter).count(stitch => stitch is not :plain)
    late += asked.last_items(quarter).count(stitch => stitch is not :plain)
  }

  // The first quarter should average 28% after its plain opening, and the last 47%.
  expect 22 <= 100 * early / (20 * quarter) <= 31 and 42 <= 100 * late / (20 * quarter) <= 50
}

test "a chart's stitch is altered by the first rule that fits, and then needs room" {
  // Beats 9, 10 and 11 of Eyelet are J, K and L.
  (beat, count, width, stitch) = each(
    (9, 5, 7, Stitch.increase),
    (9, 6, 7, :plain),
    (11, 5, 7, :increase),
    (11, 6, 7, :plain),
    (11, 7, 7, :plain),
    (11, 8, 11, :decrease),
    (10, 7, 10, :increase),
    (10, 7, 11, :plain),
    (11, 5, 10, :increase),
    (11, 5, 11, :plain),
  )

  var fabric = Scarf.cast_on(width)
  for _ in count..width { fabric.drop_loop() }
  var stream = Stream { pair: gentle_eyelet, rng: random.new(0), beat: beat - 1 }

  expect fabric.width() == width and stream.choose(fabric) == stitch
}

// It's here since only this file can build a Stream, though turned_decrease.tests uses it.
pub fn stream_of(upcoming: [Stitch]) -> Stream {
  Stream { pair: brisk_freehand, rng: random.new(0), upcoming: copy upcoming }
}
