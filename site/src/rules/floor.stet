// The floor of a place, and the walls that divide it.
import ./grid { Block, Square }

// Each square of floor belongs to a numbered space, such as a kitchen or a hall. A wall stands
// wherever two neighboring squares aren't in the same space, which includes the floor's own edge.
pub data Floor { spaces: Map<Square, Int> = Map() }

// A floor with no inside walls.
pub fn Floor.open(squares: [Square]) -> Floor {
  claim every square: Square {
    result.spaces.get(square) == if squares.has(square) { some(0) } else { none }
  }

  Floor { spaces: Map.of(squares, square => (square, 0)) }
}

pub fn Floor.area(self) -> Int { @spaces.size }

pub fn Floor.bounds(self) -> Block { Block.around(@spaces.keys()) }

pub fn Floor.has_wall_between(self, one: Square, other: Square) -> Bool {
  @spaces.get(one) != @spaces.get(other)
}

// Whether the two have the same squares in the same spaces, however those are numbered.
pub spec fn Floor.matches(self, other: Floor) -> Bool {
  every a: Square {
    @spaces.has(a) == other.spaces.has(a) and every b: Square {
      (@spaces.get(a) == @spaces.get(b)) == (other.spaces.get(a) == other.spaces.get(b))
    }
  }
}

pub fn Floor.lay(edit self, block: Block, space: Int) {
  claim every square: Square {
    @spaces.get(square)
      == if block.covers(square) { some(space) } else { (old @spaces).get(square) }
  }

  squares = block.squares()
  for at, square in squares {
    invariant every other: Square {
      @spaces.get(other)
        == if squares[..at].has(other) { some(space) } else { (old @spaces).get(other) }
    }

    @spaces[square] = space
  }
}
