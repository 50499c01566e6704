test "furniture waits while there's no floor, and comes back with it" {
  var bedroom = Bedroom.example()
  bedroom.cut_floor(bedroom.paper())
  expect (bedroom.squares.size, bedroom.furniture.size, bedroom.waiting.size) == (0, 0, 7)
  bedroom.add_floor(Block(-5, -5, 12, 12))
  expect (bedroom.squares.size, bedroom.furniture.size, bedroom.waiting.size) == (49, 7, 0)
}

test "cutting a corner moves only what stood on it" {
  var bedroom = Bedroom.example()
  bedroom.cut_floor(Block(10, 8, 1, 1))
  moved = bedroom.furniture.filter(piece => not Bedroom.example().furniture.has(piece))
  expect moved.map(piece => piece.item) == [:plant]
}

test "on one-foot squares, the paper is 23 by 20, and a whole bedroom needs 22" {
  var bedroom = Bedroom { grid: :one_foot }
  bedroom.add_floor(Block(-5, -5, 50, 50))
  expect bedroom.bounds() == Block(0, 0, 23, 20)
  bedroom.cut_floor(Block(0, 1, 23, 19))
  bedroom.cut_floor(Block(0, 0, 1, 1))
  expect bedroom.room().area() == 22
  bedroom.cut_floor(Block(1, 0, 1, 1))
  expect bedroom.room() fails Flaw.too_small
}

fn tap(x: Int, y: Int) -> Stroke { Stroke.tap(Square(x, y)) }

test "a bed that can't go sideways is turned right round" {
  var bedroom = Bedroom {
    squares: Block(0, 0, 2, 4).squares(),
    furniture: [Piece { item: :bed, x: 0, y: 0 }],
  }

  bedroom.arrange(tap(1, 1))
  expect bedroom.furniture == [Piece { item: :bed, x: 0, y: 0, turn: :about }]
}

type Spot = Int where 2 <= it <= 11

type Change =
  | add(Spot, Spot, Spot, Spot)
  | cut(Spot, Spot, Spot, Spot)
  | drag(Spot, Spot, Spot, Spot)
  | turn(Spot, Spot)
  | toggle(Item)

// Each size of square has a test of its own, so that it gets a whole test's runs.
test "furniture stays on the floor and apart, and is never lost" (changes: [Change; 6]) {
  check_furniture(changes, :half_meter)
}

// That test gets 4,000 runs. Stet gives a slower one fewer, down to 200, so each run here tries a
// batch. That's twice the 20 that it would take, since Stet repeats some of a batch's items.
test "so does furniture on one-foot squares" (batch: [[Change; 6]; 40]) {
  set_time_limit(120s)
  for changes in batch { check_furniture(changes, :one_foot) }
}

fn check_furniture(changes: [Change], grid: Grid) {
  var bedroom = Bedroom { ..Bedroom.example(), grid }, count = 7

  // The example's pieces are too large for their spots on one-foot squares.
  bedroom.refurnish()
  for change in changes {
    match change {
      :add(x, y, width, height) => bedroom.add_floor(Block(x, y, width / 2, height / 2))
      :cut(x, y, width, height) => bedroom.cut_floor(Block(x, y, width, height))
      :drag(x, y, to_x, to_y) =>
        bedroom.arrange(Stroke { from: Square(x, y), to: Square(to_x, to_y) })
      :turn(x, y) => bedroom.arrange(tap(x, y))
      :toggle(item) => {
        count += if bedroom.has(item) { -1 } else { 1 }
        bedroom.toggle(item)
      }
    }

    solid = bedroom.furniture.filter(piece => piece.item != :rug and piece.item != :cat)
    under_solid = solid.flat_map(piece => piece.block(grid).squares())
    expect Set.of(under_solid).size == under_solid.size
    expect bedroom.furniture
      .flat_map(piece => piece.block(grid).squares())
      .all(it => bedroom.squares.has(it))
    expect bedroom.furniture.size + bedroom.waiting.size == count
  }
}

fn turned(bedroom: Bedroom) -> Bedroom { bedroom.turned() else panic("it's short enough to turn") }

test "the example's furniture turns with its floor, and four turns give it back" {
  once = turned(Bedroom.example())
  expect once.squares == Block(4, 2, 7, 4).squares() + Block(4, 6, 5, 3).squares()
  expect once.furniture == [
    Piece { item: :rug, x: 5, y: 4, turn: :right },
    Piece { item: :bed, x: 7, y: 2, turn: :right },
    Piece { item: :desk, x: 7, y: 7, turn: :about },
    Piece { item: :wardrobe, x: 4, y: 2, turn: :upright },
    Piece { item: :books, x: 10, y: 4, turn: :right },
    Piece { item: :plant, x: 4, y: 8, turn: :right },
    Piece { item: :cat, x: 6, y: 5, turn: :right },
  ]
  expect turned(turned(turned(once))) == Bedroom.example()
}

test "a sketch turns if it's as long as the paper is tall, but not if it's longer" {
  (grid, most) = each((Grid.half_meter, 12), (Grid.one_foot, 20))
  expect turned(Bedroom { squares: Block(1, 5, most, 1).squares(), grid }).bounds()
    == Block(1, 0, 1, most)
  expect Bedroom { squares: Block(1, 5, most + 1, 1).squares(), grid }.turned() is none
}

expect turned(Bedroom { squares: Block(12, 3, 2, 5).squares() }).bounds() == Block(9, 3, 5, 2)
expect turned(Bedroom { waiting: [:cat] }) == Bedroom { waiting: [:cat] }

// The box around the sketch, row by row. Each square lists its floor, and the part of each piece
// that's on it.
fn picture_of(bedroom: Bedroom) -> List<List<Text>> {
  var marks = Map.of(bedroom.squares, square => (square, Text("floor")))
  for piece in bedroom.furniture {
    (width, height) = piece.item.size_on(bedroom.grid)
    for own in Block(0, 0, width, height).squares() {
      marks[piece.placement(bedroom.grid).carry(own)].add(", {piece.item.name} {own.x} {own.y}")
    }
  }

  box = bedroom.bounds()
  List.filled_by(box.height, y => {
    List.filled_by(box.width, x => marks.get(Square(box.x + x, box.y + y)) else "")
  })
}

type Patch = (Spot, Spot, Spot, Spot)

test "a turn makes each column of the picture, read upward, into a row" (
  patches: [Patch; 3],
  items: [Item; 4],
) {
  for grid in Grid.all {
    var bedroom = Bedroom { grid }
    for (x, y, width, height) in patches {
      bedroom.add_floor(Block(grid.converted(x - 2, :half_meter), y - 2, width, height))
    }

    for item in items { bedroom.toggle(item) }
    (box, paper, before) = (bedroom.bounds(), bedroom.paper(), picture_of(bedroom))
    expect (bedroom.turned() is none) == (box.width > paper.height)
    after = bedroom.turned() else continue

    expect picture_of(after) == List.filled_by(box.width, x => before.reversed().map(row => row[x]))
    expect after.waiting == bedroom.waiting and after.grid == grid

    var corner = Square(box.x, box.y)
    while corner.x + box.height > paper.width { corner.x -= 1 }
    while corner.y + box.width > paper.height { corner.y -= 1 }
    expect after.bounds() == Block(corner.x, corner.y, box.height, box.width)
  }
}
