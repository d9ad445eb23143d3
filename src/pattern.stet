// The stream of stitches to knit. It's written a few beats ahead of the player, so that it can
// steer the scarf back to a good width after drops and unplayed beats.
import random
import ./book { Pair }
import ./loops { Stitch }
import ./scarf { Scarf }

// The most loops and gaps in one row, which is what fits in the doorway.
pub const max_width = 11

const beats_ahead = 9
const plain_opening = 6

// In Freehand, the scarf's edges ripple through these widths.
const widths = [7, 8, 9, 8, 7, 6]
const beats_per_width = 24

pub type Pattern {
  pub readonly pair: Pair,
  rng: random.Rng,
  // The stitches for this beat and the next few.
  pub readonly upcoming: List<Stitch> = [],
  // How many beats are over.
  pub readonly beat: Size = 0,
}

// The pattern runs out only after its last beat.
pub spec fn is_written_ahead(pattern: Pattern) -> Bool {
  pattern.upcoming.size == min(beats_ahead, pattern.pair.pace.beats - pattern.beat)
}

// There are loops enough for this beat's stitch, or to drop one.
pub spec fn is_playable(pattern: Pattern, stitch_count: Int) -> Bool {
  pattern.upcoming.first() is some(stitch) and stitch_count >= max(stitch.takes, 1)
}

pub fn Pattern.new(seed: Int, pair: Pair, fabric: Scarf) -> Pattern {
  claim result.beat == 0 and is_written_ahead(result) and result.upcoming[0] is :plain

  var pattern = Pattern { pair, rng: random.new(seed) }
  pattern.write_ahead(fabric)
  pattern
}

pub fn Pattern.beats_left(self) -> Int { @pair.pace.beats - @beat }

pub fn Pattern.is_finished(self) -> Bool { @upcoming.is_empty() }

// Returns whether `upcoming[ahead]` differs from its chart.
pub fn Pattern.is_altered(self, ahead: Size) -> Bool {
  @pair.design.charted(@beat + ahead) is some(charted) and charted != @upcoming[ahead]
}

// Moves on by a beat, whether or not it was played.
pub fn Pattern.advance(edit self, fabric: Scarf) {
  require not @is_finished()

  claim @beat == old @beat + 1
  claim if old is_written_ahead(self) { is_written_ahead(self) }
  claim if old is_written_ahead(self) and @beat < @pair.pace.beats and fabric.stitch_count() > 0 {
    is_playable(self, fabric.stitch_count())
  }

  _ = @upcoming.remove(0)
  @beat += 1
  @replace_impossible_decreases(fabric.stitch_count())
  @write_ahead(fabric)
}

// Drops or unplayed beats may have left too few loops for a decrease that's already on its way.
fn Pattern.replace_impossible_decreases(edit self, stitch_count: Size) {
  claim @upcoming.size == old @upcoming.size
  claim if @upcoming.size > 0 and stitch_count > 0 { is_playable(self, stitch_count) }

  var count: Int = stitch_count
  for edit stitch in @upcoming {
    if stitch is :decrease and count < stitch.takes { stitch = :plain }
    count += 1 - stitch.takes
  }
}

fn Pattern.write_ahead(edit self, fabric: Scarf) {
  claim (old @upcoming).is_prefix_of(@upcoming)
  claim @upcoming.size == max(old @upcoming.size, min(beats_ahead, @beats_left()))
  claim every ahead in old @upcoming.size..@upcoming.size {
    @beat + ahead >= plain_opening or @upcoming[ahead] is :plain
  }

  while @upcoming.size < min(beats_ahead, @beats_left()) { @upcoming.push(@choose(fabric)) }
}

fn Pattern.choose(edit self, fabric: Scarf) -> Stitch {
  beat = @beat + @upcoming.size
  expected = fabric.stitch_count() + @upcoming.sum(stitch => 1 - stitch.takes)
  wanted = match @pair.design.charted(beat) {
    some(charted) => keep_width(charted, expected)
    none => @improvise(beat, expected)
  }

  // The decreases on their way may go unplayed, so they don't count as making room.
  widest = fabric.width() + @upcoming.count(stitch => stitch is :increase)
  if wanted is :increase and widest >= max_width { :plain } else { wanted }
}

// `expected` is the stitch count that there will be, if all that comes before is knitted.
table keep_width(charted: Stitch, expected: Int) -> Stitch {
  _         | ..=5 => :increase
  :decrease | ..=7 => :plain
  _         | _    => charted
}

fn Pattern.improvise(edit self, beat: Size, expected: Int) -> Stitch {
  shaping_percent = 25 + 25 * beat / @pair.pace.beats
  if beat < plain_opening or @rng.below(100) >= shaping_percent { return :plain }

  wanted = widths[beat / beats_per_width % widths.size]
  if expected > wanted or (expected == wanted and @rng.chance(0.5)) { :decrease } else { :increase }
}
