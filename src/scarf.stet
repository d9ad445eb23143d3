// The fabric, and all that can happen to it. This module knows nothing of beats or keys.
//
// Every row is worked in the same direction, so the needles are a queue at the end of `loops`: a
// stitch takes loops from the front of the queue, and adds its own at the back.
import ./loops { Loop, LoopId, Origin, Points, State, Stitch }

// The rows that fit between the needles and the front door.
pub const floor_rows = 14

pub type Scarf {
  pub readonly loops: List<Loop>,
  // The loops from here on are at the needles. One that isn't knitted is a gap there.
  pub readonly next: LoopId = 0,
  // The loops before this one are beyond the doorstep.
  pub readonly doorstep: LoopId = 0,
  // How far the scarf has run since it left the needles.
  pub readonly rows_slid: Size = 0,
}
  claim @next <= @loops.size and @doorstep <= @loops.size
  claim @rows_slid > 0 or @doorstep <= @next
  claim holds_only_earlier(@loops, @next)
  claim has_no_shared_loop(@loops)
  // A ladder never jumps, so a stitch can't come undone while a knitted one still holds it.
  claim holds_firm(@loops)
  claim has_rows_in_order(@loops, @next)
  claim every id in 0..@doorstep { is_out_of_reach(@loops, @rows_slid, id) }
  claim every method { keeps_outside(old self, self) }

// What was beyond the doorstep is still there, just as it was.
pub spec fn keeps_outside(was: Scarf, now: Scarf) -> Bool {
  was.doorstep <= now.doorstep and every id in 0..was.doorstep { now.loops[id] == was.loops[id] }
}

spec fn is_out_of_reach(all: [Loop], rows_slid: Int, id: Int) -> Bool {
  0 <= id < all.size and all[all.size - 1].row - all[id].row + rows_slid >= floor_rows
}

// A loop is beyond the doorstep just if a whole floor of rows lies between it and the needles.
pub spec fn has_door_in_place(scarf: Scarf) -> Bool {
  every id in 0..scarf.loops.size {
    (id < scarf.doorstep) == is_out_of_reach(scarf.loops, scarf.rows_slid, id)
  }
}

// A loop holds only older loops, which have left the needles.
spec fn holds_only_earlier(all: [Loop], next: Int) -> Bool {
  every id, each in all {
    match each.origin {
      :cast_on | :increase => true
      :plain(held) | :carried(held) => held < min(id, next)
      :decrease(first, second) => first < second < min(id, next)
    }
  }
}

spec fn has_no_shared_loop(all: [Loop]) -> Bool {
  every a in 0..all.size {
    every b in 0..all.size {
      every id in 0..all.size { a == b or not (all[a].holds(id) and all[b].holds(id)) }
    }
  }
}

spec fn holds_firm(all: [Loop]) -> Bool {
  every above in 0..all.size {
    every id in 0..all.size {
      if all[above].is_knitted() and all[above].holds(id) { all[id].is_knitted() }
    }
  }
}

// The rows follow one another, and the needles have loops of only the newest two.
spec fn has_rows_in_order(all: [Loop], next: Int) -> Bool {
  every later in 0..all.size {
    every id in 0..later {
      all[id].row <= all[later].row and (id < next or all[later].row <= all[id].row + 1)
    }
  }
}

// Returns the first knitted loop at or after `from`, or `all.size` if there's none.
spec fn next_knitted(all: [Loop], from: Int) -> Int {
  claim min(from, all.size) <= result <= all.size and result >= 0
  claim result == all.size or all[result].state is :knitted
  claim every id in 0..result { id < from or all[id].state is not :knitted }
  decreases all.size - from

  if from >= all.size { return all.size }
  if from >= 0 and all[from].state is :knitted { from } else { next_knitted(all, from + 1) }
}

// No loop has changed, and each new one holds only loops that were still at the needles.
spec fn has_only_grown(was: Scarf, now: Scarf) -> Bool {
  was.next <= now.next
    and was.loops.size <= now.loops.size
    and every id in 0..was.loops.size { now.loops[id] == was.loops[id] }
    and every id in was.loops.size..now.loops.size {
      every held in 0..was.next { not now.loops[id].holds(held) }
    }
}

// Each new loop before `end` only carries an older loop or gap up a row, and is worth nothing.
spec fn has_only_carried(was: Scarf, now: Scarf, end: Int) -> Bool {
  end <= now.loops.size and every id in was.loops.size..end {
    now.loops[id].origin is :carried(held)
      and now.loops[id].points == 0
      and now.loops[id].row == now.loops[held].row + 1
      and now.loops[id].state == if now.loops[held].state is :knitted { :knitted } else { :undone }
  }
}

// No loop falls off unnoticed: each knitted one that has left the needles, up to `end`, is held by
// a new loop that's knitted too.
spec fn has_lost_no_loop(was: Scarf, now: Scarf, end: Int) -> Bool {
  end <= now.loops.size and every id in was.next..end {
    if now.loops[id].state is :knitted {
      any above in was.loops.size..now.loops.size {
        now.loops[above].holds(id) and now.loops[above].state is :knitted
      }
    }
  }
}

pub fn Scarf.cast_on(width: Size) -> Scarf {
  claim result.stitch_count() == width and has_door_in_place(result)

  Scarf { loops: List.filled(width, Loop { origin: :cast_on, row: 0 }) }
}

pub fn Scarf.stitch_count(self) -> Size {
  claim result == @loops[@next..].count(each => each.state is :knitted)

  @loops[@next..].count(each => each.is_knitted())
}

// Counts the gaps at the needles as well as the loops.
pub fn Scarf.width(self) -> Size { @loops.size - @next }

pub fn Scarf.holder(self, id: LoopId) -> LoopId? {
  id + try @loops[id..].find_where(above => above.held().has(id))
}

// Returns the first loop that this stitch is to hold. That's the next knitted one on the needles,
// unless a decrease has to slip it because it's the last of its row.
spec fn first_to_take(scarf: Scarf, stitch: Stitch) -> Int {
  all = scarf.loops
  first = next_knitted(all, scarf.next)
  second = next_knitted(all, first + 1)
  slips = stitch is :decrease and second < all.size and all[second].row != all[first].row
  if slips { second } else { first }
}

// The newest loop is a stitch of this kind and worth, one row up. It holds the next knitted loops
// from the needles, as many as its kind calls for, and none after those has left the needles.
pub spec fn has_knitted(was: Scarf, now: Scarf, stitch: Stitch, points: Int) -> Bool {
  if now.loops.size <= was.loops.size { return false }
  made = now.loops[now.loops.size - 1]
  first = first_to_take(was, stitch)
  beneath = was.loops.get(if stitch is :increase { was.next } else { first }) else return false
  has_only_grown(was, now)
    and has_only_carried(was, now, now.loops.size - 1)
    and made.state is :knitted
    and made.points == points
    and made.row == beneath.row + 1
    and match stitch {
      :increase => made.origin is :increase and now.next == was.next
      :plain => made.origin is :plain(held) and held == first and now.next == held + 1
      :decrease => made.origin is :decrease(left, right)
        and left == first
        and right == next_knitted(now.loops, left + 1)
        and now.next == right + 1
    }
}

// No row has more than this many loops and gaps, since any that are this far apart differ in row.
pub spec fn has_rows_within(all: [Loop], limit: Int) -> Bool {
  every later in 0..all.size {
    every id in 0..later { later - id < limit or all[id].row < all[later].row }
  }
}

// Each new loop's row has no more loops and gaps than there's room for on the needles.
pub spec fn keeps_rows_within(was: Scarf, now: Scarf, width: Int) -> Bool {
  now.width() <= width and every later in was.loops.size..now.loops.size {
    every id in 0..later {
      later - id < width or now.loops[id].row < now.loops[later].row
    }
  }
}

// Works one stitch, whose loop is worth `points`.
pub fn Scarf.knit(edit self, stitch: Stitch, points: Points) {
  // This is stated twice. The plain form lets the compiler rely on it in the body, and is tested if
  // need be. The proved form makes every caller prove it, so no game asks for an impossible stitch.
  require @rows_slid == 0 and @stitch_count() >= max(stitch.takes, 1)
  proved require @rows_slid == 0 and @stitch_count() >= max(stitch.takes, 1)

  claim @stitch_count() - old @stitch_count() == match stitch {
    :plain => 0
    :increase => 1
    :decrease => -1
  }

  claim has_knitted(old self, self, stitch, points)
  claim keeps_rows_within(old self, self, old @width() + Int(stitch is :increase))
  claim has_lost_no_loop(old self, self, @next)
  claim has_door_in_place(self)

  spec first = first_to_take(self, stitch)

  // A decrease can't reach around the edge, so the last loop of a row is slipped.
  while @stitches_left_in_row() < stitch.takes {
    invariant @stitch_count() == old @stitch_count() and has_only_grown(old self, self)
    invariant has_only_carried(old self, self, @loops.size)
    invariant keeps_rows_within(old self, self, old @width())
    invariant @next <= first < old @loops.size
    invariant stitch is not :increase or @next == old @next

    @carry()
  }

  prove if stitch is :increase { @next == old @next } else { next_knitted(@loops, @next) == first }

  row = @loops[@next].row + 1
  origin: Origin = match stitch {
    :plain => :plain(@take_loop())
    :increase => :increase
    :decrease => :decrease(@take_loop(), @take_loop())
  }

  @loops.push(Loop { origin, row, points })
  @pass_doorstep()
}

fn Scarf.stitches_left_in_row(self) -> Size {
  spec first = next_knitted(@loops, @next)
  spec second = next_knitted(@loops, first + 1)
  claim (result >= 1) == (first < @loops.size and @loops[first].row == @loops[@next].row)
  claim (result >= 2) == (second < @loops.size and @loops[second].row == @loops[@next].row)
  claim if every id in @next..@loops.size { @loops[id].row == @loops[@next].row } {
    result == @stitch_count()
  }

  @loops[@next..].count(each => each.is_knitted() and each.row == @loops[@next].row)
}

// Takes the next loop off the needle, for a new stitch to hold.
fn Scarf.take_loop(edit self) -> LoopId {
  claim @stitch_count() == old @stitch_count() - 1
  claim has_only_grown(old self, self) and holds_only_earlier(@loops, result)
  claim old @next <= result < @next and @loops[result].is_knitted()
  claim @next == result + 1
  claim keeps_rows_within(old self, self, old @width()) and @width() < old @width()
  claim if old @stitch_count() > 0 { result == old next_knitted(@loops, @next) }
  claim has_only_carried(old self, self, @loops.size) and has_lost_no_loop(old self, self, result)

  @pass_gaps()
  @next += 1
  @next - 1
}

fn Scarf.pass_gaps(edit self) {
  claim @stitch_count() == old @stitch_count()
  claim has_only_grown(old self, self)
  claim @next < @loops.size and @loops[@next].is_knitted()
  claim if old @stitch_count() > 0 { @next == old next_knitted(@loops, @next) }
  claim has_only_carried(old self, self, @loops.size)
  claim keeps_rows_within(old self, self, old @width())
  claim every id in old @next..@next { not @loops[id].is_knitted() }

  while not @loops[@next].is_knitted() { @carry() }
}

// Moves the next loop or gap up a row without knitting it. A gap that's past saving closes instead.
fn Scarf.carry(edit self) {
  claim @stitch_count() == old @stitch_count()
  claim has_only_grown(old self, self) and @next == old @next + 1
  claim keeps_rows_within(old self, self, old @width())
  claim has_only_carried(old self, self, @loops.size) and has_lost_no_loop(old self, self, @next)

  passed = @loops[@next]
  if not @is_past_saving(@next) {
    state: State = if passed.is_knitted() { :knitted } else { :undone }
    @loops.push(Loop { origin: :carried(@next), row: passed.row + 1, state })
  }

  @next += 1
}

// The next knitted loop on the needles is loose, and no other has changed. The gaps before it have
// been passed over.
pub spec fn has_dropped(was: Scarf, now: Scarf) -> Bool {
  now.next == next_knitted(was.loops, was.next)
    and now.next < was.loops.size <= now.loops.size
    and has_only_carried(was, now, now.loops.size)
    and every id, each in was.loops {
      now.loops[id] == if id == now.next { Loop { ..each, state: :loose } } else { each }
    }
}

// Lets the next loop fall off the needle, which starts a ladder.
pub fn Scarf.drop_loop(edit self) {
  // This is stated twice for the same reason as in `knit`.
  require @rows_slid == 0 and @stitch_count() >= 1
  proved require @rows_slid == 0 and @stitch_count() >= 1

  claim @stitch_count() == old @stitch_count() - 1
  claim has_dropped(old self, self)
  claim keeps_rows_within(old self, self, old @width())
  claim has_door_in_place(self)

  @pass_gaps()
  @loops[@next].state = :loose
  @pass_doorstep()
}

// Returns what a loop has become once each loose one from the doorstep up to `end` has come undone,
// and those that it held indoors are loose in its place.
pub spec fn after_run(was: [Loop], id: Int, doorstep: Int, end: Int) -> Loop {
  require 0 <= id < was.size and end <= was.size

  if id < doorstep {
    was[id]
  } else if any above in 0..end { was[above].state is :loose and was[above].holds(id) } {
    Loop { ..was[id], state: :loose }
  } else if id < end and was[id].state is :loose {
    Loop { ..was[id], state: :undone }
  } else {
    was[id]
  }
}

spec fn has_run(was: [Loop], now: [Loop], doorstep: Int, end: Int) -> Bool {
  end <= was.size
    and now.size == was.size
    and every id in 0..was.size { now[id] == after_run(was, id, doorstep, end) }
}

// Runs every ladder down by one row.
pub fn Scarf.run_ladders(edit self) {
  claim has_run(old @loops, @loops, @doorstep, @loops.size)
  claim @stitch_count() == old @stitch_count()

  // A loop comes after those that it holds, so going forward moves no ladder twice.
  for id in @doorstep..@loops.size {
    invariant has_run(old @loops, @loops, @doorstep, id)

    if @loops[id].state is :loose { @undo(id) }
  }
}

fn Scarf.undo(edit self, id: LoopId) {
  require @doorstep <= id < @loops.size and @loops[id].state is :loose

  claim @stitch_count() == old @stitch_count() and @loops.size == old @loops.size
  claim every other, was in old @loops {
    @loops[other]
      == if other == id {
        Loop { ..was, state: :undone }
      } else if other >= @doorstep and (old @loops)[id].holds(other) {
        Loop { ..was, state: :loose }
      } else {
        was
      }
  }

  @loops[id].state = :undone
  for held in @loops[id].held() {
    if held >= @doorstep { @loops[held].state = :loose }
  }
}

// A loop can only be knitted again once all that it held are whole.
pub spec fn is_mendable(scarf: Scarf, id: Int) -> Bool {
  all = scarf.loops
  scarf.doorstep <= id < all.size and all[id].state is not :knitted and every held in 0..id {
    if all[id].holds(held) { all[held].state is :knitted }
  }
}

pub fn Scarf.can_mend(self, id: LoopId) -> Bool {
  claim result == is_mendable(self, id)

  id >= @doorstep
    and not @loops[id].is_knitted()
    and @loops[id].held().all(held => @loops[held].is_knitted())
}

// Knits one rung of a ladder again. Mending the top one puts its loop back on the needle.
pub fn Scarf.mend(edit self, id: LoopId) {
  require id < @loops.size and @can_mend(id)

  claim @stitch_count() == old @stitch_count() + if id >= @next { 1 } else { 0 }
  claim @loops.size == old @loops.size
  claim every other, was in old @loops {
    @loops[other] == if other == id { Loop { ..was, state: :knitted } } else { was }
  }

  @loops[id].state = :knitted
}

// This loop is knitted, and so by `holds_firm` is all that's beneath it. Any other loop that has
// changed has been mended, and is held by one that has too, so it belongs to the same ladder.
pub spec fn has_mended_ladder(was: [Loop], now: [Loop], top: Int) -> Bool {
  0 <= top < was.size
    and now.size == was.size
    and now[top].state is :knitted
    and every id, each in was {
      now[id] == each
        or (id <= top
          and now[id] == Loop { ..each, state: :knitted }
          and (id == top
            or any above in 0..was.size { was[above].holds(id) and now[above] != was[above] }))
    }
}

// Mends a whole ladder from its feet up to this loop, which mustn't be past saving.
pub fn Scarf.mend_ladder(edit self, top: LoopId) {
  claim has_mended_ladder(old @loops, @loops, top)
  claim @stitch_count()
    == old @stitch_count() + Int(top >= @next and not old @loops[top].is_knitted())
  claim @next == old @next and @doorstep == old @doorstep and @rows_slid == old @rows_slid

  if @loops[top].is_knitted() { return }
  for held in @loops[top].held() { @mend_ladder(held) }
  @mend(top)  // allow(slow-guard): it looks only at the one or two loops that `top` holds.
}

// A ladder is mended from the bottom up, so a hole beyond the doorstep dooms all that's above it.
pub fn Scarf.is_past_saving(self, id: LoopId) -> Bool {
  claim if result { not @loops[id].is_knitted() }

  if @loops[id].is_knitted() { return false }
  id < @doorstep or @loops[id].held().any(held => @is_past_saving(held))
}

// Returns how many rows lie between the needles and this loop.
pub fn Scarf.distance(self, id: LoopId) -> Int {
  @loops[@loops.size - 1].row - @loops[id].row + @rows_slid
}

// Moves the whole scarf a row toward the door. It has then left the needles for good.
pub fn Scarf.slide(edit self) {
  claim @loops == old @loops and @stitch_count() == old @stitch_count()
  claim has_door_in_place(self)

  @rows_slid += 1
  @pass_doorstep()
}

fn Scarf.pass_doorstep(edit self) {
  claim @loops == old @loops and @next == old @next
  claim has_door_in_place(self)

  end = if @rows_slid == 0 { @next } else { @loops.size }
  while @doorstep < end and @distance(@doorstep) >= floor_rows { @doorstep += 1 }
}

pub fn Scarf.outside(self) -> [Loop] { @loops[..@doorstep] }

pub fn Scarf.is_all_outside(self) -> Bool { @doorstep == @loops.size }

pub fn Scarf.score(self) -> Int {
  claim result
    == @loops[..@doorstep].sum(each => if each.state is :knitted { each.points } else { 0 })

  loops.score(@outside())
}

pub proof fn score_never_falls(was: Scarf, now: Scarf) {
  require keeps_outside(was, now)

  claim now.score() >= was.score()
}
