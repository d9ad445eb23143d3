// What a rescue could win, which the screen shows and the hook steers by.
import ./loops { LoopId }
import ./scarf { Scarf }

// Returns the loops, from this one down, that are unraveled or in a ladder's path, and that the
// hook could still save.
pub fn at_stake_under(scarf: Scarf, top: LoopId) -> List<LoopId> {
  var found = List<LoopId>()
  collect(scarf, top, is_in_path: false, edit found)
  found
}

fn collect(scarf: Scarf, id: LoopId, is_in_path: Bool, edit found: List<LoopId>) {
  here = scarf.loops[id]
  if id < scarf.doorstep or (here.is_knitted() and not is_in_path) { return }
  if not scarf.is_past_saving(id) { found.push(id) }
  for held in here.held() {
    collect(scarf, held, is_in_path or here.state is :loose, edit found)
  }
}

// Returns the top of each ladder that's still indoors.
pub fn tops(scarf: Scarf) -> List<LoopId> {
  var found = List<LoopId>()
  for id in scarf.doorstep..scarf.loops.size {
    if not scarf.loops[id].is_knitted() and scarf.holder(id) is none { found.push(id) }
  }

  found
}

pub fn at_stake(scarf: Scarf) -> List<LoopId> {
  tops(scarf).flat_map(top => at_stake_under(scarf, top))
}

pub fn points(scarf: Scarf, ids: [LoopId]) -> Int { ids.sum(id => scarf.loops[id].points) }
