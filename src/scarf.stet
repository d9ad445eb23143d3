// The fabric, and all that can happen to it. This module knows nothing of beats or keys.
//
// Every row is worked in the same direction, so the needles are a queue at the end of `loops`: a
// stitch takes loops from the front of the queue, and adds its own at the back.
import ./loops { Loop, LoopId, Origin, Points, Stitch }

pub type Scarf {
  pub readonly loops: List<Loop>,
  // The loops from here on are at the needles. One that isn't knitted is a gap there.
  pub readonly next: LoopId = 0,
}
  claim @next <= @loops.size
  claim holds_only_earlier(@loops, @next)
  claim has_no_shared_loop(@loops)
  // A ladder never jumps, so a stitch can't come undone while a knitted one still holds it.
  claim holds_firm(@loops)

// A loop holds only older loops, which have left the needles.
spec fn holds_only_earlier(all: [Loop], next: Int) -> Bool {
  every id, each in all {
    match each.origin {
      :cast_on | :increase => true
      :plain(held) | :carried(held) => held < min(id, next)
      :decrease(first, second) => first < second < min(id, next)
    }
  }
}

spec fn has_no_shared_loop(all: [Loop]) -> Bool {
  every a in 0..all.size {
    every b in 0..all.size {
      every id in 0..all.size { a == b or not (all[a].holds(id) and all[b].holds(id)) }
    }
  }
}

spec fn holds_firm(all: [Loop]) -> Bool {
  every above in 0..all.size {
    every id in 0..all.size {
      if all[above].is_knitted() and all[above].holds(id) { all[id].is_knitted() }
    }
  }
}

// No loop has changed, and each new one holds only loops that were still at the needles.
spec fn has_only_grown(was: Scarf, now: Scarf) -> Bool {
  was.next <= now.next
    and was.loops.size <= now.loops.size
    and every id in 0..was.loops.size { now.loops[id] == was.loops[id] }
    and every id in was.loops.size..now.loops.size {
      every held in 0..was.next { not now.loops[id].holds(held) }
    }
}

pub fn Scarf.cast_on(width: Size) -> Scarf {
  claim result.stitch_count() == width

  Scarf { loops: List.filled(width, Loop { origin: :cast_on, row: 0 }) }
}

pub fn Scarf.stitch_count(self) -> Size { @loops[@next..].count(each => each.is_knitted()) }

// Works one stitch, whose loop is worth `points`.
pub fn Scarf.knit(edit self, stitch: Stitch, points: Points) {
  require @stitch_count() >= max(stitch.takes, 1)

  claim @stitch_count() - old @stitch_count() == match stitch {
    :plain => 0
    :increase => 1
    :decrease => -1
  }

  // A decrease can't reach around the edge, so the last loop of a row is slipped.
  while @stitches_left_in_row() < stitch.takes {
    invariant @stitch_count() == old @stitch_count()

    @carry()
  }

  row = @loops[@next].row + 1
  origin: Origin = match stitch {
    :plain => :plain(@take_loop())
    :increase => :increase
    :decrease => :decrease(@take_loop(), @take_loop())
  }

  @loops.push(Loop { origin, row, points })
}

fn Scarf.stitches_left_in_row(self) -> Size {
  @loops[@next..].count(each => each.is_knitted() and each.row == @loops[@next].row)
}

// Takes the next loop off the needle, for a new stitch to hold.
fn Scarf.take_loop(edit self) -> LoopId {
  claim @stitch_count() == old @stitch_count() - 1
  claim has_only_grown(old self, self) and holds_only_earlier(@loops, result)
  claim old @next <= result < @next and @loops[result].is_knitted()

  @pass_gaps()
  @next += 1
  @next - 1
}

fn Scarf.pass_gaps(edit self) {
  claim @stitch_count() == old @stitch_count()
  claim has_only_grown(old self, self)
  claim @next < @loops.size and @loops[@next].is_knitted()

  while not @loops[@next].is_knitted() { @carry() }
}

// Moves the next loop or gap up a row without knitting it.
fn Scarf.carry(edit self) {
  claim @stitch_count() == old @stitch_count()
  claim has_only_grown(old self, self)

  passed = @loops[@next]
  @loops.push(Loop {
    origin: :carried(@next),
    row: passed.row + 1,
    state: if passed.is_knitted() { :knitted } else { :undone },
  })

  @next += 1
}

// Lets the next loop fall off the needle, which starts a ladder.
pub fn Scarf.drop_loop(edit self) {
  require @stitch_count() >= 1

  claim @stitch_count() == old @stitch_count() - 1

  @pass_gaps()
  @loops[@next].state = :loose
}

// Each loose loop before `end` has come undone, and all that it held are loose in its place.
// Nothing else has changed.
spec fn has_run(was: [Loop], now: [Loop], end: Int) -> Bool {
  end <= was.size and now.size == was.size and every id in 0..was.size {
    if any above in 0..end { was[above].state is :loose and was[above].holds(id) } {
      now[id] == Loop { ..was[id], state: :loose }
    } else if id < end and was[id].state is :loose {
      now[id] == Loop { ..was[id], state: :undone }
    } else {
      now[id] == was[id]
    }
  }
}

// Runs every ladder down by one row.
pub fn Scarf.run_ladders(edit self) {
  claim has_run(old @loops, @loops, @loops.size)
  claim @stitch_count() == old @stitch_count()

  // A loop comes after those that it holds, so going forward moves no ladder twice.
  for id in 0..@loops.size {
    invariant has_run(old @loops, @loops, id)
    invariant @stitch_count() == old @stitch_count()

    if @loops[id].state is :loose { @undo(id) }
  }
}

fn Scarf.undo(edit self, id: LoopId) {
  require id < @loops.size and @loops[id].state is :loose

  claim @stitch_count() == old @stitch_count() and @loops.size == old @loops.size
  claim every other, was in old @loops {
    @loops[other]
      == if other == id {
        Loop { ..was, state: :undone }
      } else if (old @loops)[id].holds(other) {
        Loop { ..was, state: :loose }
      } else {
        was
      }
  }

  @loops[id].state = :undone
  for held in @loops[id].held() { @loops[held].state = :loose }
}

// A loop can only be knitted again once all that it held are whole.
pub fn Scarf.can_mend(self, id: LoopId) -> Bool {
  not @loops[id].is_knitted() and @loops[id].held().all(held => @loops[held].is_knitted())
}

// Knits one rung of a ladder again. Mending the top one puts its loop back on the needle.
pub fn Scarf.mend(edit self, id: LoopId) {
  require id < @loops.size and @can_mend(id)

  claim @stitch_count() == old @stitch_count() + if id >= @next { 1 } else { 0 }
  claim @loops.size == old @loops.size
  claim every other, was in old @loops {
    @loops[other] == if other == id { Loop { ..was, state: :knitted } } else { was }
  }

  @loops[id].state = :knitted
}
