// The outline of the remembered room, once it's fit to be copied.
import ./grid { Block, Grid, Square, in_reading_order }
import ./placement { Placement, Turn, is_in_reach }

// A bedroom has at least 2 m², which is the floor of a single bed.
pub table least_squares(grid: Grid) -> Int {
  :half_meter => 8
  :one_foot   => 22
}

// No room has fewer squares than this, even of the larger size.
const least_area = least_squares(:half_meter)

pub type Flaw = too_small | in_pieces

// The squares are in reading order, and their bounds begin at (0, 0). So two sketches of the same
// outline give the same Room, wherever on the paper they were drawn.
pub type Room { pub readonly squares: List<Square> }
  claim @squares.size >= least_area
  claim @squares.all_distinct(square => square)
  claim every square in @squares { is_in_reach(square) }

spec fn is_moved(original: Square, corner: Block, moved: Square) -> Bool {
  moved.x == original.x - corner.x and moved.y == original.y - corner.y
}

pub fn Room.new(sketched: [Square]) -> Room fails Flaw {
  // The room is the sketch, only moved.
  spec corner = Block.around(sketched)
  claim if succeeds {
    every square in sketched { result.squares.any(it => is_moved(square, corner, it)) }
  }

  claim if succeeds {
    every square in result.squares { sketched.any(it => is_moved(it, corner, square)) }
  }

  bounds = Block.around(sketched)
  in_order = in_reading_order(sketched)
  var squares = List<Square>()
  for at, original in in_order {
    invariant every done in in_order[..at] { squares.any(it => is_moved(done, bounds, it)) }

    square = original.moved(-bounds.x, -bounds.y)
    if not is_in_reach(square) { panic("a room is larger than any paper") }
    if not squares.has(square) { squares.push(square) }
  }

  if squares.size < least_area { fail Flaw.too_small }
  if not is_one_piece(squares) { fail Flaw.in_pieces }
  Room { squares }
}

pub fn Room.area(self) -> Int { @squares.size }

pub fn Room.turned(self, turn: Turn) -> Room {
  Room(@squares.map(square => Placement(0, 0, turn).carry(square))) catch _ {
    panic("a turn leaves a room whole")
  }
}

// Squares that only meet at a corner aren't joined, since nobody could walk between them.
fn is_one_piece(squares: [Square]) -> Bool {
  var unreached = Set.of(squares[1..])
  var frontier: List<Square> = [squares[0]]
  while frontier.pop() is some(square) {
    for neighbor in square.neighbors() {
      if unreached.has(neighbor) {
        unreached.swap_remove(neighbor)
        frontier.push(neighbor)
      }
    }
  }

  unreached.is_empty()
}
