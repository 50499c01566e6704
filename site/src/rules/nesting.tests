import ./grid { Block, Square }
import ./packing { footprint }
import ./pictures { floor_of }

fn sketch_of(block: Block) -> Bedroom { Bedroom { squares: block.squares() } }

const plain = sketch_of(Block(3, 2, 5, 4))

test "each square that's left of a copy stays just where it stood" {
  smaller = sketch_of(Block(each(3, 5), each(2, 3), 3, 3))
  nesting = Nesting.between(plain, smaller) else panic("it has only lost squares")
  stood = Placement(20, 30, each(Turn.upright, :right, :about, :left))
  expect nesting.carry([stood]).map(placement => footprint(nesting.after, placement))
    == [smaller.squares.map(square => stood.carry(square.moved(-3, -2)))]
}

// One of the columns of each is new, and only the first would fit inside if it were moved.
expect Nesting.between(plain, sketch_of(Block(2, 2, 3, 3))) is not none
expect Nesting.between(plain, sketch_of(Block(2, 2, 6, 2))) is none

// These squares have the same numbers, but they aren't the same floor.
expect Nesting.between(Bedroom { squares: Block(0, 0, 9, 9).squares(), grid: :one_foot }, plain)
  is none

test "a saved copy that can't be carried is left out" {
  nesting =
    Nesting.between(plain, sketch_of(Block(4, 2, 4, 4))) else panic("it has only lost squares")
  expect nesting.carry([Placement(10_000, 0, :upright), Placement(0, 0, :upright)])
    == [Placement(1, 0, :upright)]
}

fn pictured(picture: Str) -> Bedroom { Bedroom { squares: floor_of(picture).spaces.keys() } }

const hooked = pictured("##... ##### #####")

test "a copy of a turned room lies on just the squares that it did, square for square" {
  var later = hooked, squares = hooked.squares
  for _ in 0..each(1..4) {
    squares = squares.map(it => Square(later.bounds().height - 1 - it.y, it.x))
    later = later.turned() else panic("it's short enough to turn")
  }

  nesting = Nesting.between(hooked, later) else panic("it has only turned")
  stood = Placement(20, 30, Turn.all[each(0..4)])
  [carried] = nesting.carry([stood]) else panic("it's in reach")
  expect squares.map(square => carried.carry(square)) == footprint(nesting.before, stood)
}

// A mirror image is no turn.
expect Nesting.between(hooked, pictured("...## ##### #####")) is none

test "a copy of a room that's both turned and smaller lies inside the one that it was" {
  nesting = Nesting.between(hooked, pictured("### ##. ##. ##. ##.")) else panic("it fits inside")
  stood = Placement(20, 30, Turn.all[each(0..4)])
  [carried] = nesting.carry([stood]) else panic("it's in reach")
  expect footprint(nesting.after, carried)
    .all(square => footprint(nesting.before, stood).has(square))
}
