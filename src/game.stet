// One game: the beat, and what each key does to the scarf. Time passes only by calls of `tick`.
import ./book { Pair }
import ./hook { Direction }
import ./loops { Loop, LoopId, Points, Stitch, max_points }
import ./stream { Stream, is_playable, is_written_ahead, widest_after }
import ./pin { is_worth_pinning }
import ./scarf {
  Scarf, after_run, has_door_in_place, has_dropped, has_knitted, has_mended_ladder, has_rows_within,
  is_mendable, keeps_outside,
}

// A key counts from `first_open_tick` to `last_open_tick`. One before that is a miss, so holding a
// key down doesn't work. One after that is ignored, since its beat has already been missed.
pub const ticks_per_beat = 8
pub const first_open_tick = 1
pub const due_tick = 3
pub const last_open_tick = 5

const opening_count_beats = 4

// After a rescue or a hold-up, these beats may be played, but drop nothing if they aren't.
const grace_beats = 2

pub const starting_stitches = 7
const starting_rows = 7

// Knitting this many stitches without leaving the needles adds a point to each one after them.
// This sets the price of a rescue. At 12, hardly any ladder was worth chasing.
pub const stitches_per_level = 3

type Tick = Int where 0 <= it < ticks_per_beat

pub type Phase =
  | opening_count(Size)  // The beats that are left before the first stitch.
  | knitting  // The stream's beats are going by, even if the player is away with the hook.
  | running_away
  | over

pub type Miss = early | wrong_key | late
pub type Outcome = knitted | missed(Miss) | unplayed

pub data Tally { increases: Size = 0, decreases: Size = 0, drops: Size = 0, rescues: Size = 0 }

pub type Game {
  pub readonly scarf: Scarf,
  pub readonly stream: Stream,
  pub readonly phase: Phase = :opening_count(opening_count_beats),
  pub readonly tick_in_beat: Tick = 0,
  // Whether this beat has had its outcome.
  pub readonly is_settled: Bool = false,
  pub readonly last_outcome: Outcome? = none,
  pub readonly streak: Size = 0,
  pub readonly tally: Tally = Tally {},
  // Where the hook is, while the player is away from the needles.
  pub readonly hook: LoopId? = none,
  pub readonly grace_ends_at_beat: Size = 0,
  pub readonly has_pin: Bool = true,
  // Each loop that has been dropped, even if it has been rescued since.
  dropped: List<LoopId> = [],
}
  claim @scarf.stitch_count()
    == starting_stitches + @tally.increases - @tally.decreases - @tally.drops + @tally.rescues
  claim has_door_in_place(@scarf)
  // The scarf only slides once it has left the needles, and then all of it gets to be scored.
  claim if @phase is :opening_count(_) | :knitting { @scarf.rows_slid == 0 }
  claim if @phase is :over { @scarf.doorstep == @scarf.loops.size }
  claim if @phase is :opening_count(_) { not @is_settled and @stream.beat == 0 }
  claim is_written_ahead(@stream)
  // The stream never asks for a stitch that can't be made.
  claim if @phase is :opening_count(_) or (@phase is :knitting and not @is_settled) {
    is_playable(@stream, @scarf.stitch_count())
  }
  // No row is wider than the doorway, and there's room for every increase that's still to come.
  // These say 11, and not `max_width`, so that they check that constant too.
  claim has_rows_within(@scarf.loops, 11)
  claim widest_after(@scarf, @stream.upcoming)
      - Int(@is_settled and @stream.upcoming.first() == :increase)
    <= 11
  claim every method { @stream.pair == old @stream.pair }
  claim every method { keeps_outside(old @scarf, @scarf) }
  // A beat costs at most one loop: a drop settles it, and it stays settled until the next one.
  claim every pub method {
    @tally.drops == old @tally.drops
      or (@tally.drops == old @tally.drops + 1 and not old @is_settled and @is_settled)
  }
  claim every pub method {
    if old @is_settled and @stream.beat == old @stream.beat { @is_settled }
  }
  // Nothing is knitted or dropped while the player holds the hook.
  claim every pub method {
    if old @hook is not none {
      @scarf.loops.size == old @scarf.loops.size and @tally.drops == old @tally.drops
    }
  }
  // Nor by taking or leaving the hook, by the pin, or by grace.
  claim every pub method except [press, tick] {
    @scarf.loops.size == old @scarf.loops.size
      and @tally.drops == old @tally.drops
      and @is_settled == old @is_settled
  }
  // The hook and grace excuse an unplayed beat, so neither comes unasked, and grace is short.
  claim every pub method except [take_hook] {
    if old @hook is none { @hook is none }
  }
  claim every pub method except [take_needles, give_grace] {
    @grace_ends_at_beat == old @grace_ends_at_beat
  }
  claim @grace_ends_at_beat <= @stream.beat + 1 + grace_beats
  // The flow changes only with a stitch, or when the hook is taken.
  claim every pub method except [press, take_hook] { @streak == old @streak }
  // Only a key adds an increase or a decrease to the tally.
  claim every pub method except [press] {
    @tally.increases == old @tally.increases and @tally.decreases == old @tally.decreases
  }
  // The pin goes only when it's used, and never comes back.
  claim every pub method except [use_pin] { @has_pin == old @has_pin }
  claim every method { old @has_pin or not @has_pin }
  // No key moves the beat on, or runs a ladder.
  claim every pub method except [tick] {
    @tick_in_beat == old @tick_in_beat and @phase == old @phase and identical(@stream, old @stream)
  }
  claim every pub method except [tick, use_pin] { has_run_no_ladder(old self, self) }

spec fn is_mended_by_hook(was: Game, now: Game, id: Int) -> Bool {
  now.hook is some(hooked)
    and hooked == id
    and was.scarf.loops.get(id) is some(each)
    and now.scarf.loops.get(id) == Loop { ..each, state: :knitted }
}

// Every loop is as it was, but for one that the hook has mended, or one at the needles whose drop
// has been counted.
spec fn has_run_no_ladder(was: Game, now: Game) -> Bool {
  if now.tally.drops != was.tally.drops { return has_dropped(was.scarf, now.scarf) }
  was.scarf.loops.size <= now.scarf.loops.size and every id, each in was.scarf.loops {
    now.scarf.loops[id] == each or is_mended_by_hook(was, now, id)
  }
}

// Every ladder has run by one row, though the hook may have caught or mended one loop.
spec fn has_run_every_ladder(was: Game, now: Game) -> Bool {
  before = was.scarf.loops
  now.scarf.loops.size == before.size and every id in 0..before.size {
    now.scarf.loops[id] == after_run(before, id, was.scarf.doorstep, before.size)
      or is_mended_by_hook(was, now, id)
  }
}

// The game begins with a few rows that are worth nothing, so that the first ladder has room to run.
// As a constant, it lets a proof see that none of them is beyond the doorstep.
const starting_scarf = knit_starting_rows()

fn knit_starting_rows() -> Scarf {
  claim result.stitch_count() == starting_stitches and has_door_in_place(result)

  var scarf = Scarf.cast_on(starting_stitches)
  for _ in 0..starting_stitches * starting_rows { scarf.knit(:plain, 0) }
  scarf
}

pub fn Game.new(seed: Int, pair: Pair) -> Game {
  claim result.scarf.doorstep == 0 and result.stream.pair == pair
  claim result.hook is none and result.grace_ends_at_beat == 0 and result.tally == Tally {}
  claim result.has_pin

  Game { stream: Stream.new(seed, pair, starting_scarf), scarf: starting_scarf }
}

// In beats a minute.
pub fn Game.tempo(self) -> Int {
  pace = @stream.pair.pace
  pace.first_tempo + (pace.last_tempo - pace.first_tempo) * @stream.beat / pace.beats
}

pub fn Game.tick_length(self) -> Duration { 1m / (@tempo() * ticks_per_beat) }

// Returns what the next stitch will be worth.
pub fn Game.flow(self) -> Points { min(1 + @streak / stitches_per_level, max_points) }

// The beat has made this stitch, at the worth of the flow before it, and has counted it.
spec fn has_hit(was: Game, now: Game, stitch: Stitch) -> Bool {
  has_knitted(was.scarf, now.scarf, stitch, min(1 + was.streak / stitches_per_level, max_points))
    and now.tally.increases == was.tally.increases + Int(stitch is :increase)
    and now.tally.decreases == was.tally.decreases + Int(stitch is :decrease)
    and now.tally.drops == was.tally.drops
    and now.streak == was.streak + 1
    and now.is_settled
}

// The beat has dropped the next loop, and has left the flow as it was.
spec fn has_missed(was: Game, now: Game) -> Bool {
  has_dropped(was.scarf, now.scarf)
    and now.tally.drops == was.tally.drops + 1
    and now.tally == Tally { ..was.tally, drops: now.tally.drops }
    and now.streak == was.streak
    and now.is_settled
}

pub fn Game.press(edit self, stitch: Stitch) {
  spec counts = old (@phase is :knitting and not @is_settled and @hook is none)
  spec is_right =
    first_open_tick <= old @tick_in_beat <= last_open_tick and old @stream.accepts(stitch)

  // The right key on the beat is always knitted, and any other first key is a miss.
  claim if counts and is_right { has_hit(old self, self, @stream.upcoming[0]) }
  claim if counts and not is_right { has_missed(old self, self) }
  claim if not counts { identical(self, old self) }

  if not @awaits_key() { return }
  if not @is_on_beat() {
    @miss(:early)
  } else if not @stream.accepts(stitch) {
    @miss(:wrong_key)
  } else {
    @knit(@stream.upcoming[0])
  }
}

// Beats are going by, and the player isn't away with the hook.
pub fn Game.is_working_needles(self) -> Bool { @phase is :knitting and @hook is none }

// This beat has yet to be knitted, missed or let go, whichever tool the player holds.
fn Game.has_unsettled_beat(self) -> Bool { @phase is :knitting and not @is_settled }

// Both of those hold, so a stitch key would now knit or miss.
pub fn Game.awaits_key(self) -> Bool { @is_working_needles() and not @is_settled }

pub fn Game.is_on_beat(self) -> Bool { first_open_tick <= @tick_in_beat <= last_open_tick }

pub fn Game.is_due(self, stitch: Stitch) -> Bool {
  @awaits_key() and @is_on_beat() and @stream.accepts(stitch)
}

fn Game.knit(edit self, stitch: Stitch) {
  proved require @has_unsettled_beat() and stitch == @stream.upcoming[0]

  @settle(:knitted)
  @scarf.knit(stitch, @flow())
  match stitch {
    :plain => {}
    :increase => @tally.increases += 1
    :decrease => @tally.decreases += 1
  }

  @streak += 1
}

fn Game.miss(edit self, miss: Miss) {
  proved require @has_unsettled_beat()

  @settle(:missed(miss))
  @scarf.drop_loop()  // allow(slow-guard): it counts only the few loops on the needles.
  @dropped.push(@scarf.next)
  @tally.drops += 1
}

fn Game.settle(edit self, outcome: Outcome) {
  proved require @has_unsettled_beat()

  @is_settled = true
  @last_outcome = outcome
}

pub fn Game.tick(edit self) {
  // Ladders run once a beat: its ticks come in turn, and they run at just one of those.
  spec next_tick = (old @tick_in_beat + 1) % ticks_per_beat
  claim @tick_in_beat == next_tick
  claim @stream.beat == old @stream.beat + Int(@tick_in_beat == 0 and old @phase is :knitting)
  claim if @tick_in_beat == due_tick { has_run_every_ladder(old self, self) }
  claim if @tick_in_beat != due_tick { has_run_no_ladder(old self, self) }

  // Each beat opens, and stays open until its last tick has gone by. Only then does waiting drop a
  // loop, and not during a rescue or the grace after one.
  spec is_late = old (@phase is :knitting and not @is_settled) and next_tick > last_open_tick
  spec is_excused = old (@hook is not none or @stream.beat < @grace_ends_at_beat)
  claim @is_settled == (@stream.beat == old @stream.beat and (old @is_settled or is_late))
  claim if is_late and not is_excused {
    has_missed(old self, self)
  } else {
    @tally.drops == old @tally.drops and @scarf.loops.size == old @scarf.loops.size
  }

  // A beat's right keys are the one that the track showed as the beat before it ended, and the one
  // that it shows now. They stay so all through the beat.
  claim if @stream.beat == old @stream.beat { identical(@stream, old @stream) }
  claim if @stream.beat != old @stream.beat and @phase is :knitting {
    every key: Stitch {
      @stream.accepts(key) == (key == (old @stream.upcoming)[1] or key == @stream.upcoming[0])
    }
  }

  // Knitting ends with the stream or the last loop, and for no other reason.
  claim if old @phase is :knitting {
    (@phase is not :knitting)
      == (next_tick == 0
        and (@stream.beat == @stream.pair.pace.beats or @scarf.stitch_count() == 0))
  }

  @tick_in_beat = (@tick_in_beat + 1) % ticks_per_beat
  if @tick_in_beat == 0 {
    @begin_beat()
  } else if @tick_in_beat == due_tick {
    @scarf.run_ladders()
    @mend_under_hook()
  } else if @tick_in_beat > last_open_tick and @has_unsettled_beat() {
    is_away = @hook is not none or @has_grace()
    if is_away { @settle(:unplayed) } else { @miss(:late) }
  }
}

fn Game.begin_beat(edit self) {
  match @phase {
    :opening_count(left) => @phase = if left > 1 { :opening_count(left - 1) } else { :knitting }
    :knitting => {
      @stream.advance(@scarf)
      @is_settled = false
      if @stream.is_finished() or @scarf.stitch_count() == 0 { @phase = :running_away }
    }
    :running_away => {
      @scarf.slide()
      if @hook is some(id) and id < @scarf.doorstep { @hook = none }
      if @scarf.is_all_outside() { @phase = :over }
    }
    :over => {}
  }
}

// If the loop under the hook could be mended, it has been, and otherwise the scarf is as it was.
spec fn has_worked_hook(was: Scarf, now: Game) -> Bool {
  if now.hook is some(id) and is_mendable(was, id) {
    now.scarf.loops == was.loops.with_item_at(id, Loop { ..was.loops[id], state: :knitted })
  } else {
    now.scarf.loops == was.loops
  }
}

// Leaves the needles, which ends the streak. It does nothing if there's nothing to save.
pub fn Game.take_hook(edit self) {
  claim if @hook == old @hook {
    identical(self, old self)
  } else {
    @streak == 0 and has_worked_hook(old @scarf, self)
  }

  if @hook is not none { return }
  top = hook.start(@scarf) else return
  @hook = top
  @streak = 0
  @mend_under_hook()
}

pub fn Game.take_needles(edit self) {
  claim @hook is none
  claim if old @hook is none { identical(self, old self) }
  claim if old @hook is not none { @grace_ends_at_beat == @stream.beat + 1 + grace_beats }

  if @hook is none { return }
  @hook = none
  @give_grace()
}

// Returns the first beat that a grace wouldn't cover, if it began now.
pub fn Game.end_of_new_grace(self) -> Size { @stream.beat + 1 + grace_beats }

// Gives the player a moment to find the beat.
pub fn Game.give_grace(edit self) { @grace_ends_at_beat = @end_of_new_grace() }

pub fn Game.has_grace(self) -> Bool { @stream.beat < @grace_ends_at_beat }

pub fn Game.move_hook(edit self, direction: Direction) {
  claim (@hook is none) == (old @hook is none)
  claim if @hook != old @hook { has_worked_hook(old @scarf, self) }

  from = @hook else return
  to = hook.step(@scarf, from, direction) else return
  @hook = to
  @mend_under_hook()
}

fn Game.mend_under_hook(edit self) {
  id = @hook else return
  if not @scarf.can_mend(id) { return }
  @scarf.mend(id)
  if id >= @scarf.next { @tally.rescues += 1 }
}

// The pin is gone, and has mended one ladder, whose loop is back on the needle and has been
// counted.
spec fn has_pinned(was: Game, now: Game) -> Bool {
  not now.has_pin
    and now.scarf.stitch_count() == was.scarf.stitch_count() + 1
    and now.tally.rescues == was.tally.rescues + 1
    and any gap in was.scarf.next..was.scarf.loops.size {
      has_mended_ladder(was.scarf.loops, now.scarf.loops, gap)
    }
}

// Spends the safety pin, unless it can't put a loop back on the needle.
pub fn Game.use_pin(edit self) {
  spec works = old (@has_pin and @hook is none)
    and any id in 0..old @scarf.loops.size { is_worth_pinning(old @scarf, id) }
  claim if works { has_pinned(old self, self) } else { identical(self, old self) }

  // It costs no loop, beat or flow, and excuses no beat.
  claim @scarf.stitch_count() >= old @scarf.stitch_count() and @flow() == old @flow()
  claim @awaits_key() == old @awaits_key() and @has_grace() == old @has_grace()
  claim every id, each in old @scarf.loops {
    @scarf.loops[id] == each or @scarf.loops[id] == Loop { ..each, state: :knitted }
  }

  if not @has_pin or @hook is not none { return }
  gap = pin.target(@scarf, @dropped) else return
  @scarf.mend_ladder(gap)
  @tally.rescues += 1
  @has_pin = false
}
