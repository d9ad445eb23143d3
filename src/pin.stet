// Which loop the safety pin goes to.
import ./loops { LoopId }
import ./scarf { Scarf }

// It's a gap on the needles, and its loop can still be put back.
pub spec fn is_worth_pinning(scarf: Scarf, id: Int) -> Bool {
  scarf.next <= id < scarf.loops.size
    and scarf.loops[id].state is not :knitted
    and not scarf.is_past_saving(id)
}

// Returns the gap on the needles whose loop was dropped last, of those that can still be saved.
// `dropped` has each loop that has ever been dropped.
pub fn target(scarf: Scarf, dropped: [LoopId]) -> LoopId? {
  claim if result is some(gap) { is_worth_pinning(scarf, gap) }
  claim if result is none {
    every id in 0..scarf.loops.size { not is_worth_pinning(scarf, id) }
  }

  var gaps = List<LoopId>()
  for id in scarf.next..scarf.loops.size {
    if not scarf.loops[id].is_knitted() and not scarf.is_past_saving(id) { gaps.push(id) }
  }

  // The needles take the loops in order, so the later of two drops has the higher id.
  gaps.max_by(gap => dropped_under(scarf, dropped, gap))
}

// Follows a gap down the rows that have carried it, to the loop whose drop left it.
fn dropped_under(scarf: Scarf, dropped: [LoopId], gap: LoopId) -> LoopId {
  if scarf.loops[gap].origin is :carried(beneath) and not dropped.has(gap) {
    dropped_under(scarf, dropped, beneath)
  } else {
    gap
  }
}
