// Where the hook goes. Along the scarf it follows the yarn, so that it stays on a ladder that
// bends.
import ./ladders
import ./loops { LoopId }
import ./scarf { Scarf }

pub type Direction = to_door | to_needles | up | down

// The hook starts at the top of the ladder that has the most to save, if any has something.
pub fn start(scarf: Scarf) -> LoopId? { most_at_stake(scarf, ladders.tops(scarf)) }

// Returns the loop that the hook moves to, or none if there's nowhere to go indoors.
pub fn step(scarf: Scarf, from: LoopId, direction: Direction) -> LoopId? {
  claim if result is some(id) { id >= scarf.doorstep }

  to = try match direction {
    :to_door => {
      held = scarf.loops[from].held()
      most_at_stake(scarf, held) else held.first()
    }
    :to_needles => scarf.holder(from)
    :up => beside(scarf, from, -1)
    :down => beside(scarf, from, 1)
  }

  if to >= scarf.doorstep { to } else { none }
}

fn most_at_stake(scarf: Scarf, choices: [LoopId]) -> LoopId? {
  worthwhile = choices.filter(id => not ladders.at_stake_under(scarf, id).is_empty())
  worthwhile.max_by(id => ladders.points(scarf, ladders.at_stake_under(scarf, id)))
}

fn beside(scarf: Scarf, from: LoopId, offset: Int) -> LoopId? {
  neighbor = try scarf.loops.get(from + offset)
  if neighbor.row == scarf.loops[from].row { from + offset } else { none }
}
