// How a copy of something is laid on the grid. It may be turned, but never mirrored or stretched.
import ./grid { Block, Square }

// Turns are clockwise.
pub table Turn | degrees: Int {
  upright      | 0
  right        | 90
  about        | 180
  left         | -90
}

// This turn, and then the other.
pub fn Turn.plus(self, other: Turn) -> Turn { Turn.all[(Int(self) + Int(other)) % 4] }

// No drawing comes near this limit. It only keeps sums from overflowing, whatever was saved.
const reach = 10_000

pub type Offset = Int where -reach <= it <= reach

// The thing is turned about its own origin, which is then moved to (x, y). That's exactly SVG's
// `translate(x y) rotate(degrees)`, so the page draws a placement with no sums of its own.
pub data Placement { x: Offset, y: Offset, turn: Turn }

pub fn Placement.new(x: Offset, y: Offset, turn: Turn) -> Placement { Placement { x, y, turn } }

// Turns whatever is in the box, and lays it so that the box's top left corner is then `corner`.
pub fn Placement.of_box(box: Block, turn: Turn, corner: Square) -> Placement {
  match turn {
    :upright => Placement(corner.x - box.x, corner.y - box.y, turn)
    :right => Placement(corner.x + box.bottom(), corner.y - box.x, turn)
    :about => Placement(corner.x + box.right(), corner.y + box.bottom(), turn)
    :left => Placement(corner.x - box.y, corner.y + box.right(), turn)
  }
}

// Thousands of these are saved, so each is written without its fields' names.
pub Placement is StandIn {
  fn stand_in(self) -> (Offset, Offset, Turn) { (@x, @y, @turn) }

  fn from_stand_in(take parts: (Offset, Offset, Turn)) -> Placement? {
    Placement(parts.0, parts.1, parts.2)
  }
}

pub fn is_in_reach(square: Square) -> Bool {
  -reach <= square.x <= reach and -reach <= square.y <= reach
}

// Where one of the thing's own squares lands.
pub fn Placement.carry(self, square: Square) -> Square {
  match @turn {
    :upright => Square(@x + square.x, @y + square.y)
    :right => Square(@x - 1 - square.y, @y + square.x)
    :about => Square(@x - 1 - square.x, @y - 1 - square.y)
    :left => Square(@x + square.y, @y - 1 - square.x)
  }
}

// Lays a part of the thing just where it lies now, given how the part lies in the thing. Returns
// none if that's out of reach.
pub fn Placement.of_part(self, part: Placement) -> Placement? {
  claim if result is some(laid) {
    every square: Square {
      if is_in_reach(square) { laid.carry(square) == @carry(part.carry(square)) }
    }
  }

  (x, y) = match @turn {
    :upright => (@x + part.x, @y + part.y)
    :right => (@x - part.y, @y + part.x)
    :about => (@x - part.x, @y - part.y)
    :left => (@x + part.y, @y - part.x)
  }

  Placement(try Offset.of(x), try Offset.of(y), @turn.plus(part.turn))
}

spec fn distance_squared(a: Square, b: Square) -> Int {
  (a.x - b.x) * (a.x - b.x) + (a.y - b.y) * (a.y - b.y)
}

// Its sign says whether a walk from a through b to c bends left or right.
spec fn bend(a: Square, b: Square, c: Square) -> Int {
  (b.x - a.x) * (c.y - a.y) - (b.y - a.y) * (c.x - a.x)
}

pub proof fn keeps_its_shape(placement: Placement, a: Square, b: Square, c: Square) {
  require is_in_reach(a), is_in_reach(b), is_in_reach(c)
  claim distance_squared(placement.carry(a), placement.carry(b)) == distance_squared(a, b)
  claim bend(placement.carry(a), placement.carry(b), placement.carry(c)) == bend(a, b, c)
}

expect Turn.all.map(turn => Placement(10, 20, turn).carry(Square(2, 0)))
  == [Square(12, 20), Square(9, 22), Square(7, 19), Square(10, 17)]
