// Which stitches a game asks for: the charts, how they're altered, and Freehand.
import ./book { Pace, Pattern }
import ./game { Game }
import ./hook { Direction }
import ./scarf { floor_rows }
import ./testing/games { brisk_freehand, gentle_eyelet, play_beats, started, wait_beats }
import ./testing/keys { keys_to_cast_on }
import ./testing/players { Player, has_small_letter }

// Knits the stitches that `plays` accepts, lets the others go by, and returns the whole stream.
fn work_stream(
  seed: Int,
  pair: Pair,
  edit fabric: Scarf,
  plays: fn(Stitch) -> Bool,
) -> List<Stitch> {
  var stream = Stream.new(seed, pair, fabric), asked = List<Stitch>()
  while stream.upcoming.first() is some(stitch) {
    if plays(stitch) { fabric.knit(stitch, 1) }
    expect fabric.width() <= max_width
    asked.push(stitch)

    // A key that the player has seen coming doesn't change while there are loops enough.
    shown = copy stream.upcoming[1..]
    stream.advance(fabric)
    if fabric.stitch_count() > shown.count(each => each is :decrease) {
      expect stream.upcoming[..shown.size] == shown
    }
  }

  asked
}

// It's here since only this file can build a Stream, though turned_decrease.tests uses it.
pub fn stream_of(upcoming: [Stitch]) -> Stream {
  Stream { pair: brisk_freehand, rng: random.new(0), upcoming: copy upcoming }
}

// The charts, written out again from the requirements.
table keys_of(pattern: Pattern) -> Str {
  :eyelet   => "JJJJJJJJJKLJJJ"
  :zigzag   => "JJJJJJJJKLJJJJJJKLJJJJJJKLJJJJJJKLJJJJKLJJJJKLJJJJKLJJJJ"
  :leaf     => "JJJJJJJJJJKJKJJJJJJJJJJJJJJLJLJJ"
  :lace     => "JJJJJJJJKLJKLJJJKKLLJJKLJKLJ"
  :freehand => ""
}

fn chart_for(pair: Pair) -> Text { keys_of(pair.pattern).repeat(50)[..pair.pace.beats] }

// Spells a stitch as the track does.
fn letter(game: Game, ahead: Size = 0) -> Text {
  key = "{game.stream.upcoming[ahead].key}"
  if game.stream.is_altered(ahead) { key } else { key.upper_ascii() }
}

// Plays to the end, and returns each beat's letter. `play` is given the beat's number, from 1.
fn letters_asked(edit game: Game, play: fn(edit Game, Int)) -> Text {
  var asked = ""
  while game.phase is :knitting {
    asked.add(letter(game))
    play(edit game, asked.size)
  }

  wait_beats(edit game, floor_rows)
  asked
}

// A plain model of the track, which holds capital letters.
fn change_in_count(keys: Str) -> Int { keys.count("K") - keys.count("L") }

fn model_key(charted: Str, track: Str, game: Game) -> Str {
  count = game.scarf.stitch_count() + change_in_count(track)
  var key = charted
  if count < 6 { key = "K" }
  if key == "L" and count - 1 < 7 { key = "J" }
  if key == "K" and game.scarf.width() + track.count("K") >= 11 { key = "J" }
  key
}

fn model_next_track(track: Str, chart: Str, game: Game) -> Text {
  var next = ""
  for key in track[1..].chars {
    finds_one = game.scarf.stitch_count() + change_in_count(next) < 2
    next.push_char(if key == 'L' and finds_one { 'J' } else { key })
  }

  joining = game.stream.beat + 8
  if joining < chart.size {
    next.add(model_key(chart[joining..joining + 1], copy next, game))
  }

  next
}

type Play = knit | miss | skip | skip_decreases | rescue
type Plays = List<Play> where it.size > 0

fn play_beat(edit game: Game, play: Play) {
  if play is :rescue {
    game.take_hook()
    for direction in [Direction.to_door, :to_needles] {
      for _ in 0..4 { game.move_hook(direction) }
    }

    game.take_needles()
  }

  skips = play is :skip or (play is :skip_decreases and game.stream.upcoming[0] is :decrease)
  if skips { game.give_grace() }
  if skips or play is :miss { wait_beats(edit game, 1) } else { play_beats(edit game, 1) }
}

test "Freehand has every kind of stitch, and keeps the scarf a sensible width" {
  var fabric = Scarf.cast_on(7)
  pace = each(Pace.all)
  asked = work_stream(each(0..10), Pair { pattern: :freehand, pace }, edit fabric, _ => true)
  expect asked.size == pace.beats and 5 <= fabric.stitch_count() <= 10
  for kind in Stitch.all {
    expect asked.count(stitch => stitch == kind) >= pace.beats / 10
  }
}

test "playing only one kind of stitch neither bursts the doorway nor ends the scarf" {
  var fabric = Scarf.cast_on(7)
  kind = each(Stitch.all)
  pair = Pair { pattern: each(Pattern.all), pace: each(Pace.all) }
  _ = work_stream(each(0..5), pair, edit fabric, stitch => stitch == kind)
  expect fabric.stitch_count() >= 1
}

test "Freehand's shaping thickens from a quarter to a half over the whole game, at any pace" {
  pace = each(Pace.all)
  quarter = pace.beats / 4
  var early = 0, late = 0
  for seed in 0..20 {
    var fabric = Scarf.cast_on(7)
    asked = work_stream(seed, Pair { pattern: :freehand, pace }, edit fabric, _ => true)
    early += asked.first_items(quarter).count(stitch => stitch is not :plain)
    late += asked.last_items(quarter).count(stitch => stitch is not :plain)
  }

  // The first quarter should average 28% after its plain opening, and the last 47%.
  expect 22 <= 100 * early / (20 * quarter) <= 31 and 42 <= 100 * late / (20 * quarter) <= 50
}

test "a chart's stitch is altered by the first rule that fits, and then needs room" {
  // Beats 9, 10 and 11 of Eyelet are J, K and L.
  (beat, count, width, stitch) = each(
    (9, 5, 7, Stitch.increase),
    (9, 6, 7, :plain),
    (11, 5, 7, :increase),
    (11, 6, 7, :plain),
    (11, 7, 7, :plain),
    (11, 8, 11, :decrease),
    (10, 7, 10, :increase),
    (10, 7, 11, :plain),
    (11, 5, 10, :increase),
    (11, 5, 11, :plain),
  )

  var fabric = Scarf.cast_on(width)
  for _ in count..width { fabric.drop_loop() }
  var stream = Stream { pair: gentle_eyelet, rng: random.new(0), beat: beat - 1 }

  expect fabric.width() == width and stream.choose(fabric) == stitch
}

test "if every beat is knitted, exactly the chart is asked for" {
  pair = Pair { pattern: each(:eyelet, :zigzag, :leaf, :lace), pace: each(Pace.all) }
  var game = started(each(1, 2), pair)
  expect letters_asked(edit game, (edit now, _) => play_beats(edit now, 1)) == chart_for(pair)
  expect game.tally.drops == 0
}

test "after three misses, three stitches are altered to win back the width" {
  var game = started(pair: gentle_eyelet)
  asked = letters_asked(edit game, (edit now, beat) => {
    if beat <= 3 { wait_beats(edit now, 1) } else { play_beats(edit now, 1) }
  })

  chart = chart_for(gentle_eyelet)
  expect asked == "{chart[..10]}jk{chart[12..24]}j{chart[25..]}" and game.scarf.score() == 770
}

test "the chart follows the beat through a rescue" {
  var game = started(pair: gentle_eyelet)
  asked = letters_asked(edit game, (edit now, beat) => {
    if beat == 3 { now.take_hook() }
    if beat == 21 { now.take_needles() }
    if beat == 1 or 3 <= beat <= 20 { wait_beats(edit now, 1) } else { play_beats(edit now, 1) }
  })

  expect asked[23..25] == "Kj" and game.streak == 180
}

test "however a chart is played, its track follows the rules" (pair: Pair, plays: Plays) {
  if pair.pattern is :freehand { return }
  chart = chart_for(pair)
  var game = started(pair: pair), track = copy chart[..9]
  while game.phase is :knitting {
    expect game.stream.upcoming.size == track.size
    for ahead, key in track.bytes {
      is_charted = key == chart[game.stream.beat + ahead]
      expect letter(game, ahead)[0] == if is_charted { key } else { key.lower_ascii() }
    }

    expect game.scarf.stitch_count() >= max(game.stream.upcoming[0].takes, 1)
    play_beat(edit game, plays[game.stream.beat % plays.size])
    track = model_next_track(track, chart, game)
  }

  expect game.scarf.loops.chunks_by(each => each.row).all(row => row.size <= 11)
}

test "a first game is Eyelet at Gentle, which rises from 60 to 90 bpm by halfway" {
  var player = Player.new()
  expect player.press("\r").contains("Eyelet at Gentle   60 bpm   200 beats left")
  var seen = player.knit_to(100)
  player.reach_beat()
  expect player.screen().contains("90 bpm   100 beats left")
  seen += player.knit_to_end()
  expect seen == "JJJJJJJJJKLJJJ".repeat(15)[..200]
  player.expect_on_screen(["with 782 points", "Stitches 7 = 7 +14 inc -14 dec"])
}

test "Leaf at Brisk and Lace at Wild have no small letter, and each ranks 1 of 1" {
  var player = Player.new()
  for (pair, points, stitches) in [
    (Pair { pattern: :leaf, pace: :brisk }, "1,582", "Stitches 9 = 7 +26 inc -24 dec"),
    (Pair { pattern: :lace, pace: :wild }, "2,382", "Stitches 8 = 7 +128 inc -127 dec"),
  ] {
    _ = player.press(keys_to_cast_on(pair, from: player.app.pair()))
    expect not has_small_letter(player.knit_to_end())
    player.expect_on_screen(["with {points} points. It ranks 1 of 1.", stitches])
  }
}
