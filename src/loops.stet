// The loops of yarn that a scarf is made of.

// What a beat can ask for. Each stitch takes some loops off the needle, and makes one.
pub table Stitch | takes: Size | key: Char {
  plain          | 1           | 'j'
  increase       | 0           | 'k'
  decrease       | 2           | 'l'
}

pub fn Stitch.for_key(letter: Char) -> Stitch? {
  Stitch.all.first_where(stitch => stitch.key == letter.lower_ascii())
}

// A loop's position among its scarf's loops, which are in the order that they were made.
pub type LoopId = Size

// How a loop was made, with the loops of the row beneath that it holds.
pub type Origin =
  | cast_on
  | plain(LoopId)
  | increase
  | decrease(LoopId, LoopId)
  | carried(LoopId)  // A loop or a gap that the needles passed over without knitting it.

pub type State =
  | knitted
  | loose  // The running end of a ladder.
  | undone

pub const max_points = 4
pub type Points = Int where 0 <= it <= max_points

pub data Loop { origin: Origin, row: Size, points: Points = 0, state: State = :knitted }

pub fn Loop.is_knitted(self) -> Bool { @state is :knitted }

pub fn Loop.holds(self, id: Int) -> Bool {
  match @origin {
    :cast_on | :increase => false
    :plain(held) | :carried(held) => id == held
    :decrease(first, second) => id == first or id == second
  }
}

// Returns the loops that this one holds.
pub fn Loop.held(self) -> List<LoopId> {
  claim every id: LoopId { result.has(id) == @holds(id) }

  match @origin {
    :cast_on | :increase => []
    :plain(held) | :carried(held) => [held]
    :decrease(first, second) => [first, second]
  }
}

pub fn score(all: [Loop]) -> Int {
  all.sum(each => if each.is_knitted() { each.points } else { 0 })
}
