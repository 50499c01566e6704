// Shapes for tests, drawn as text. Rows are separated by spaces. A dot is no floor, and any other
// character names a space.
import ./floor { Floor }
import ./grid { Block, Square }
import ./room { Room }

pub fn floor_of(picture: Str) -> Floor {
  var floor = Floor {}
  for y, row in picture.split(' ').list() {
    for x, mark in row.bytes {
      if mark != '.' { floor.spaces[Square(x, y)] = mark }
    }
  }

  floor
}

pub fn room_of(picture: Str) -> Room { Room(floor_of(picture).spaces.keys()) }

pub fn open_floor(width: Int, height: Int) -> Floor {
  var floor = Floor {}
  floor.lay(Block(0, 0, width, height), 0)
  floor
}

pub fn plain_room(width: Int, height: Int) -> Room { Room(Block(0, 0, width, height).squares()) }

// Whether the squares are all on the floor, and in one space.
pub fn fits(squares: [Square], floor: Floor) -> Bool {
  spaces = Set.of(squares.map(square => floor.spaces.get(square)))
  spaces.size == 1 and not spaces.has(none)
}

// The tests' own reading order, so that they don't share a slip in `in_reading_order`.
pub fn by_rows(squares: [Square]) -> List<Square> { squares.sorted_by(it => (it.y, it.x)) }
