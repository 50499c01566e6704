// The floor of a place, and the walls that divide it.
import ./grid { Block, Square }

// Each square of floor belongs to a numbered space, such as a kitchen or a hall. A wall stands
// wherever two neighboring squares aren't in the same space, which includes the floor's own edge.
pub data Floor { spaces: Map<Square, Int> = Map() }

// A floor with no inside walls.
pub fn Floor.open(squares: [Square]) -> Floor {
  Floor { spaces: Map.of(squares, square => (square, 0)) }
}

pub fn Floor.area(self) -> Int { @spaces.size }

pub fn Floor.bounds(self) -> Block { Block.around(@spaces.keys()) }

pub fn Floor.has_wall_between(self, one: Square, other: Square) -> Bool {
  @spaces.get(one) != @spaces.get(other)
}

pub fn Floor.lay(edit self, block: Block, space: Int) {
  for square in block.squares() { @spaces[square] = space }
}
