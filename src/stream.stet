// The stream of stitches to knit. It's written a few beats ahead of the player, so that it can
// steer the scarf back to a good width after drops and unplayed beats.
import random
import ./book { Pair }
import ./loops { Stitch }
import ./scarf { Scarf }

// The most loops and gaps in one row, which is what fits in the doorway. The claims here and in
// game.stet write out 11 in its place, so that they check this constant too.
pub const max_width = 11

const beats_ahead = 9
const plain_opening = 6

// In Freehand, the scarf's edges ripple through these widths.
const widths = [7, 8, 9, 8, 7, 6]
const beats_per_width = 24

pub type Stream {
  pub readonly pair: Pair,
  rng: random.Rng,
  // The stitches for this beat and the next few.
  pub readonly upcoming: List<Stitch> = [],
  // What the track showed for this beat, as the last one ended.
  foretold: Stitch? = none,
  // How many beats are over.
  pub readonly beat: Size = 0,
}

// The stream runs out only after its last beat.
pub spec fn is_written_ahead(stream: Stream) -> Bool {
  stream.upcoming.size == min(beats_ahead, stream.pair.pace.beats - stream.beat)
}

// There are loops enough for this beat's stitch, or to drop one.
pub spec fn is_playable(stream: Stream, stitch_count: Int) -> Bool {
  stream.upcoming.first() is some(stitch) and stitch_count >= max(stitch.takes, 1)
}

// The stitch count that there would be, if all of these were knitted.
spec fn count_after(stitch_count: Int, stitches: [Stitch]) -> Int {
  stitch_count + stitches.sum(stitch => 1 - stitch.takes)
}

// The most loops and gaps that there can be on the needles, whichever of these are knitted.
pub spec fn widest_after(fabric: Scarf, stitches: [Stitch]) -> Int {
  fabric.width() + stitches.count(stitch => stitch is :increase)
}

// The three rules for altering a chart, in order. They're written out from NOTES.md, numbers and
// all, so that they check `keep_width` and `choose`.
spec fn as_altered(charted: Stitch, count: Int, widest: Int) -> Stitch {
  first: Stitch = if count < 6 { :increase } else { charted }
  second: Stitch = if first is :decrease and count - 1 < 7 { :plain } else { first }
  if second is :increase and widest >= 11 { :plain } else { second }
}

// This stitch follows its chart by those rules. With or without a chart, it can be made.
spec fn is_well_chosen(stream: Stream, ahead: Int, fabric: Scarf) -> Bool {
  stitch = stream.upcoming.get(ahead) else return false
  count = count_after(fabric.stitch_count(), stream.upcoming[..ahead])
  widest = widest_after(fabric, stream.upcoming[..ahead])
  (stitch is not :decrease or count >= 2)
    and (stitch is not :increase or widest < 11)
    and if stream.pair.pattern.charted(stream.beat + ahead) is some(charted) {
      stitch == as_altered(charted, count, widest)
    }
}

// Each stitch is as it was, unless it was a decrease that would find one loop.
spec fn has_kept_stitches(was: [Stitch], now: [Stitch], stitch_count: Int) -> Bool {
  was.size <= now.size and every ahead, stitch in was {
    finds_one = stitch is :decrease and count_after(stitch_count, now[..ahead]) < 2
    now[ahead] == if finds_one { :plain } else { stitch }
  }
}

pub fn Stream.new(seed: Int, pair: Pair, fabric: Scarf) -> Stream {
  claim result.pair == pair and result.beat == 0 and is_written_ahead(result)
  claim widest_after(fabric, result.upcoming) <= max(fabric.width(), 11)
  claim every ahead in 0..result.upcoming.size { is_well_chosen(result, ahead, fabric) }
  claim if fabric.stitch_count() > 0 { is_playable(result, fabric.stitch_count()) }
  claim every key: Stitch {
    result.accepts(key) == (result.upcoming.first() == some(key))
  }

  var stream = Stream { pair, rng: random.new(seed) }
  stream.write_ahead(fabric)
  stream
}

pub fn Stream.beats_left(self) -> Int { @pair.pace.beats - @beat }

pub fn Stream.is_finished(self) -> Bool { @upcoming.is_empty() }

// Returns whether this is a right key for this beat. A stitch that has changed as its own beat
// began leaves no time to react, so it takes its old key too.
pub fn Stream.accepts(self, key: Stitch) -> Bool {
  @upcoming.first() == some(key) or @foretold == some(key)
}

// Returns whether `upcoming[ahead]` differs from its chart.
pub fn Stream.is_altered(self, ahead: Size) -> Bool {
  @pair.pattern.charted(@beat + ahead) is some(charted) and charted != @upcoming[ahead]
}

// Moves on by a beat, whether or not it was played.
pub fn Stream.advance(edit self, fabric: Scarf) {
  require not @is_finished()

  claim @beat == old @beat + 1 and @foretold == (old @upcoming).get(1)
  claim widest_after(fabric, @upcoming) <= max(widest_after(fabric, (old @upcoming)[1..]), 11)
  claim has_kept_stitches((old @upcoming)[1..], @upcoming, fabric.stitch_count())
  claim every ahead in old @upcoming.size - 1..@upcoming.size {
    is_well_chosen(self, ahead, fabric)
  }

  claim if old is_written_ahead(self) { is_written_ahead(self) }
  claim if old is_written_ahead(self) and @beat < @pair.pace.beats and fabric.stitch_count() > 0 {
    is_playable(self, fabric.stitch_count())
  }

  _ = @upcoming.remove(0)
  @beat += 1
  @foretold = @upcoming.first()
  @replace_impossible_decreases(fabric.stitch_count())
  @write_ahead(fabric)
}

// Drops or unplayed beats may have left too few loops for a decrease that's already on its way.
fn Stream.replace_impossible_decreases(edit self, stitch_count: Size) {
  claim @upcoming.size == old @upcoming.size
  claim has_kept_stitches(old @upcoming, @upcoming, stitch_count)
  claim if @upcoming.size > 0 and stitch_count > 0 { is_playable(self, stitch_count) }

  var count: Int = stitch_count
  for ahead, edit stitch in @upcoming {
    invariant count == count_after(stitch_count, @upcoming[..ahead])

    if stitch is :decrease and count < stitch.takes { stitch = :plain }
    count += 1 - stitch.takes
  }
}

fn Stream.write_ahead(edit self, fabric: Scarf) {
  claim widest_after(fabric, @upcoming) <= max(widest_after(fabric, old @upcoming), 11)
  claim (old @upcoming).is_prefix_of(@upcoming)
  claim @upcoming.size == max(old @upcoming.size, min(beats_ahead, @beats_left()))
  claim every ahead in old @upcoming.size..@upcoming.size { is_well_chosen(self, ahead, fabric) }

  while @upcoming.size < min(beats_ahead, @beats_left()) { @upcoming.push(@choose(fabric)) }
}

fn Stream.choose(edit self, fabric: Scarf) -> Stitch {
  beat = @beat + @upcoming.size
  expected = fabric.stitch_count() + @upcoming.sum(stitch => 1 - stitch.takes)
  wanted = match @pair.pattern.charted(beat) {
    some(charted) => keep_width(charted, expected)
    none => @improvise(beat, expected)
  }

  // The decreases on their way may go unplayed, so they don't count as making room.
  widest = fabric.width() + @upcoming.count(stitch => stitch is :increase)
  if wanted is :increase and widest >= max_width { :plain } else { wanted }
}

// `expected` is the stitch count that there will be, if all that comes before is knitted.
table keep_width(charted: Stitch, expected: Int) -> Stitch {
  _         | ..=5 => :increase
  :decrease | ..=7 => :plain
  _         | _    => charted
}

fn Stream.improvise(edit self, beat: Size, expected: Int) -> Stitch {
  shaping_percent = 25 + 25 * beat / @pair.pace.beats
  if beat < plain_opening or @rng.below(100) >= shaping_percent { return :plain }

  wanted = widths[beat / beats_per_width % widths.size]
  if expected > wanted or (expected == wanted and @rng.chance(0.5)) { :decrease } else { :increase }
}
