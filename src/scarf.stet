// The fabric, and all that can happen to it. This module knows nothing of beats or keys.
//
// Every row is worked in the same direction, so the needles are a queue at the end of `loops`: a
// stitch takes loops from the front of the queue, and adds its own at the back.
import ./loops { Loop, LoopId, Origin, Points, Stitch }

pub type Scarf {
  pub readonly loops: List<Loop>,
  // The loops from here on are at the needles. One that isn't knitted is a gap there.
  pub readonly next: LoopId = 0,
}
  claim @next <= @loops.size
  claim holds_only_earlier(@loops, @next)
  claim has_no_shared_loop(@loops)

// A loop holds only older loops, which have left the needles.
spec fn holds_only_earlier(all: [Loop], next: Int) -> Bool {
  every id, each in all {
    match each.origin {
      :cast_on | :increase => true
      :plain(held) | :carried(held) => held < min(id, next)
      :decrease(first, second) => first < second < min(id, next)
    }
  }
}

spec fn has_no_shared_loop(all: [Loop]) -> Bool {
  every a in 0..all.size {
    every b in 0..all.size {
      every id in 0..all.size { a == b or not (all[a].holds(id) and all[b].holds(id)) }
    }
  }
}

// No loop has changed, and each new one holds only loops that were still at the needles.
spec fn has_only_grown(was: Scarf, now: Scarf) -> Bool {
  was.next <= now.next
    and was.loops.size <= now.loops.size
    and every id in 0..was.loops.size { now.loops[id] == was.loops[id] }
    and every id in was.loops.size..now.loops.size {
      every held in 0..was.next { not now.loops[id].holds(held) }
    }
}

pub fn Scarf.cast_on(width: Size) -> Scarf {
  claim result.stitch_count() == width

  Scarf { loops: List.filled(width, Loop { origin: :cast_on, row: 0 }) }
}

pub fn Scarf.stitch_count(self) -> Size { @loops[@next..].count(each => each.is_knitted()) }

// Works one stitch, whose loop is worth `points`.
pub fn Scarf.knit(edit self, stitch: Stitch, points: Points) {
  require @stitch_count() >= max(stitch.takes, 1)

  claim @stitch_count() - old @stitch_count() == match stitch {
    :plain => 0
    :increase => 1
    :decrease => -1
  }

  // A decrease can't reach around the edge, so the last loop of a row is slipped.
  while @stitches_left_in_row() < stitch.takes {
    invariant @stitch_count() == old @stitch_count()

    @carry()
  }

  row = @loops[@next].row + 1
  origin: Origin = match stitch {
    :plain => :plain(@take_loop())
    :increase => :increase
    :decrease => :decrease(@take_loop(), @take_loop())
  }

  @loops.push(Loop { origin, row, points })
}

fn Scarf.stitches_left_in_row(self) -> Size {
  @loops[@next..].count(each => each.is_knitted() and each.row == @loops[@next].row)
}

// Takes the next loop off the needle, for a new stitch to hold.
fn Scarf.take_loop(edit self) -> LoopId {
  claim @stitch_count() == old @stitch_count() - 1
  claim has_only_grown(old self, self) and holds_only_earlier(@loops, result)
  claim old @next <= result < @next and @loops[result].is_knitted()

  @pass_gaps()
  @next += 1
  @next - 1
}

fn Scarf.pass_gaps(edit self) {
  claim @stitch_count() == old @stitch_count()
  claim has_only_grown(old self, self)
  claim @next < @loops.size and @loops[@next].is_knitted()

  while not @loops[@next].is_knitted() { @carry() }
}

// Moves the next loop or gap up a row without knitting it.
fn Scarf.carry(edit self) {
  claim @stitch_count() == old @stitch_count()
  claim has_only_grown(old self, self)

  passed = @loops[@next]
  @loops.push(Loop {
    origin: :carried(@next),
    row: passed.row + 1,
    state: if passed.is_knitted() { :knitted } else { :undone },
  })

  @next += 1
}
