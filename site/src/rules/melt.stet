// Melts a packing. The copies' squares sink to the bottom of the floor, and the leftover ones rise.
import ./grid { Square }
import ./packing { Packing }

// Both lists run from the bottom up.
pub data Melt { pool: List<Square>, spare: List<Square> }

pub fn Melt.new(packing: Packing) -> Melt {
  claim result.pool.size == packing.copies.size * packing.room.squares.size
  claim result.spare.size == packing.leftover.size
  claim is_permutation(result.pool + result.spare, packing.floor.spaces.keys())

  squares = from_bottom(packing.floor.spaces.keys())
  level = packing.covered.size
  Melt { pool: squares[..level], spare: squares[level..] }
}

fn from_bottom(squares: [Square]) -> List<Square> { squares.sorted_by(it => (-it.y, it.x)) }

// Every second room's worth of the squares. Shading these makes the rooms countable.
pub fn every_other_room(squares: [Square], room_area: Int) -> List<Square> {
  var shaded = List<Square>()
  for index, square in squares {
    if index / room_area % 2 == 1 { shaded.push(square) }
  }

  shaded
}

// One square's journey, from where it was packed to where it settles.
pub data Grain { from: Square, to: Square }

// Each row of `settled` takes the lowest squares that are left, and keeps them in their order from
// left to right. So they pour, and don't cross the floor.
pub fn grains(packed: [Square], settled: [Square]) -> List<Grain> {
  require packed.size == settled.size

  sources = from_bottom(packed)
  bound_for = List.filled_by(sources.size, index => (settled[index].y, sources[index]))
  in_order = bound_for.sorted_by(((row, source)) => (-row, source.x))
  List.filled_by(in_order.size, index => Grain { from: in_order[index].1, to: settled[index] })
}
