// The floor of a place, and the walls that divide it.
import ./grid { Block, Square }

// Each square of floor belongs to a numbered space, such as a kitchen or a hall. A wall stands
// wherever two neighboring squares aren't in the same space, which includes the floor's own edge.
pub data Floor { spaces: Map<Square, Int> = Map() }

// A floor with no inside walls.
pub fn Floor.open(squares: [Square]) -> Floor {
  claim every square: Square {
    result.spaces.get(square) == if squares.has(square) { some(0) } else { none }
  }

  Floor { spaces: Map.of(squares, square => (square, 0)) }
}

pub fn Floor.area(self) -> Int { @spaces.size }

pub fn Floor.bounds(self) -> Block { Block.around(@spaces.keys()) }

pub fn Floor.has_wall_between(self, one: Square, other: Square) -> Bool {
  @spaces.get(one) != @spaces.get(other)
}

// Whether the two have the same squares in the same spaces, however those are numbered.
pub spec fn Floor.matches(self, other: Floor) -> Bool {
  every a: Square {
    @spaces.has(a) == other.spaces.has(a) and every b: Square {
      (@spaces.get(a) == @spaces.get(b)) == (other.spaces.get(a) == other.spaces.get(b))
    }
  }
}

// Whether the two have the same squares and walls. That asks less than `matches`, since nothing
// shows whether two parts that don't touch are one space.
pub fn Floor.looks_like(self, other: Floor) -> Bool {
  claim result == every a: Square {
    @spaces.has(a) == other.spaces.has(a) and every b: Square {
      if a.is_above(b) or a.is_left_of(b) {
        @has_wall_between(a, b) == other.has_wall_between(a, b)
      }
    }
  }

  other.spaces.all((square, _) => @spaces.has(square)) and @spaces.all((square, _) => {
    other.spaces.has(square) and [square.moved(1, 0), square.moved(0, 1)].all(next => {
      @has_wall_between(square, next) == other.has_wall_between(square, next)
    })
  })
}

pub fn Floor.lay(edit self, block: Block, space: Int) {
  claim every square: Square {
    @spaces.get(square)
      == if block.covers(square) { some(space) } else { (old @spaces).get(square) }
  }

  squares = block.squares()
  for at, square in squares {
    invariant every other: Square {
      @spaces.get(other)
        == if squares[..at].has(other) { some(space) } else { (old @spaces).get(other) }
    }

    @spaces[square] = space
  }
}
