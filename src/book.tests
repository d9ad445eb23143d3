// These tests play the charts, and spell what was asked for as the track does.
import ./game { Game }
import ./hook { Direction }
import ./scarf { floor_rows }
import ./testing/games { gentle_eyelet, play_beats, started, wait_beats }

// The charts, written out again from the requirements.
table keys_of(pattern: Pattern) -> Str {
  :eyelet   => "JJJJJJJJJKLJJJ"
  :zigzag   => "JJJJJJJJKLJJJJJJKLJJJJJJKLJJJJJJKLJJJJKLJJJJKLJJJJKLJJJJ"
  :leaf     => "JJJJJJJJJJKJKJJJJJJJJJJJJJJLJLJJ"
  :lace     => "JJJJJJJJKLJKLJJJKKLLJJKLJKLJ"
  :freehand => ""
}

fn chart_for(pair: Pair) -> Text { keys_of(pair.pattern).repeat(50)[..pair.pace.beats] }

fn letter(game: Game, ahead: Size = 0) -> Text {
  key = "{game.stream.upcoming[ahead].key}"
  if game.stream.is_altered(ahead) { key } else { key.upper_ascii() }
}

// Plays to the end, and returns each beat's letter. `play` is given the beat's number, from 1.
fn letters_asked(edit game: Game, play: fn(edit Game, Int)) -> Text {
  var asked = ""
  while game.phase is :knitting {
    asked.add(letter(game))
    play(edit game, asked.size)
  }

  wait_beats(edit game, floor_rows)
  asked
}

test "if every beat is knitted, exactly the chart is asked for" {
  pair = Pair { pattern: each(:eyelet, :zigzag, :leaf, :lace), pace: each(Pace.all) }
  var game = started(each(1, 2), pair)
  expect letters_asked(edit game, (edit now, _) => play_beats(edit now, 1)) == chart_for(pair)
  expect game.tally.drops == 0
}

test "after three misses, three stitches are altered to win back the width" {
  var game = started(pair: gentle_eyelet)
  asked = letters_asked(edit game, (edit now, beat) => {
    if beat <= 3 { wait_beats(edit now, 1) } else { play_beats(edit now, 1) }
  })

  chart = chart_for(gentle_eyelet)
  expect asked == "{chart[..10]}jk{chart[12..24]}j{chart[25..]}" and game.scarf.score() == 770
}

test "the chart follows the beat through a rescue" {
  var game = started(pair: gentle_eyelet)
  asked = letters_asked(edit game, (edit now, beat) => {
    if beat == 3 { now.take_hook() }
    if beat == 21 { now.take_needles() }
    if beat == 1 or 3 <= beat <= 20 { wait_beats(edit now, 1) } else { play_beats(edit now, 1) }
  })

  expect asked[23..25] == "Kj" and game.streak == 180
}

// A plain model of the track, which holds capital letters.
fn change_in_count(keys: Str) -> Int { keys.count("K") - keys.count("L") }

fn model_key(charted: Str, track: Str, game: Game) -> Str {
  count = game.scarf.stitch_count() + change_in_count(track)
  var key = charted
  if count < 6 { key = "K" }
  if key == "L" and count - 1 < 7 { key = "J" }
  if key == "K" and game.scarf.width() + track.count("K") >= 11 { key = "J" }
  key
}

fn model_next_track(track: Str, chart: Str, game: Game) -> Text {
  var next = ""
  for key in track[1..].chars {
    finds_one = game.scarf.stitch_count() + change_in_count(next) < 2
    next.push_char(if key == 'L' and finds_one { 'J' } else { key })
  }

  joining = game.stream.beat + 8
  if joining < chart.size {
    next.add(model_key(chart[joining..joining + 1], copy next, game))
  }

  next
}

type Play = knit | miss | skip | skip_decreases | rescue
type Plays = List<Play> where it.size > 0

fn play_beat(edit game: Game, play: Play) {
  if play is :rescue {
    game.take_hook()
    for direction in [Direction.to_door, :to_needles] {
      for _ in 0..4 { game.move_hook(direction) }
    }

    game.take_needles()
  }

  skips = play is :skip or (play is :skip_decreases and game.stream.upcoming[0] is :decrease)
  if skips { game.give_grace() }
  if skips or play is :miss { wait_beats(edit game, 1) } else { play_beats(edit game, 1) }
}

test "however a chart is played, its track follows the rules" (pair: Pair, plays: Plays) {
  if pair.pattern is :freehand { return }
  chart = chart_for(pair)
  var game = started(pair: pair), track = copy chart[..9]
  while game.phase is :knitting {
    expect game.stream.upcoming.size == track.size
    for ahead, key in track.bytes {
      is_charted = key == chart[game.stream.beat + ahead]
      expect letter(game, ahead)[0] == if is_charted { key } else { key.lower_ascii() }
    }

    expect game.scarf.stitch_count() >= max(game.stream.upcoming[0].takes, 1)
    play_beat(edit game, plays[game.stream.beat % plays.size])
    track = model_next_track(track, chart, game)
  }

  expect game.scarf.loops.chunks_by(each => each.row).all(row => row.size <= 11)
}
