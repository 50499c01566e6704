// Turns loose squares into the few rectangles and lines that it takes to save or draw them.
import ./floor { Floor }
import ./grid { Block, Square, in_reading_order }

pub spec fn is_in_any(square: Square, blocks: [Block]) -> Bool {
  any block in blocks { block.covers(square) }
}

// The unbroken stretches in each row, in reading order.
pub fn runs_of(squares: [Square]) -> List<Block> {
  claim every run in result { run.height == 1 and run.width >= 1 }
  claim every square: Square { is_in_any(square, result) == squares.has(square) }

  in_order = in_reading_order(squares)
  var runs = List<Block>()
  for at, square in in_order {
    invariant every run in runs { run.height == 1 and run.width >= 1 }
    invariant every other: Square { is_in_any(other, runs) == in_order[..at].has(other) }

    if runs.last() is some(run) and run.y == square.y and run.right() == square.x {
      runs[runs.size - 1].width += 1
    } else {
      runs.push(Block(square.x, square.y, 1, 1))
    }
  }

  runs
}

spec fn carries_on(run: Block, block: Block) -> Bool {
  block.height >= 1
    and (run.x, run.width, run.height) == (block.x, block.width, 1)
    and run.y == block.y + block.height
}

// Blocks that hold each of the squares once, and nothing else.
pub fn blocks_of(squares: [Square]) -> List<Block> {
  claim every square: Square { is_in_any(square, result) == squares.has(square) }

  runs = runs_of(squares)
  var blocks = List<Block>()

  // For each block, this has the run that would carry it on into the next row.
  var awaited = Map<Block, Int>()
  for at, run in runs {
    invariant every next, index in awaited {
      0 <= index < blocks.size and carries_on(next, blocks[index])
    }

    invariant every square: Square { is_in_any(square, blocks) == is_in_any(square, runs[..at]) }

    index = awaited.swap_remove(run) else blocks.size
    if index == blocks.size { blocks.push(run) } else { blocks[index].height += 1 }
    awaited[Block { ..run, y: run.y + 1 }] = index
  }

  blocks
}

pub spec fn has_wall_above(square: Square, walls: [Block]) -> Bool {
  any wall in walls { wall.y == square.y and 0 <= square.x - wall.x < wall.width }
}

pub spec fn has_wall_left_of(square: Square, walls: [Block]) -> Bool {
  any wall in walls { wall.x == square.x and 0 <= square.y - wall.y < wall.height }
}

// Whether the walls run between just those neighbors that aren't in the same space.
pub spec fn are_walls_of(walls: [Block], floor: Floor) -> Bool {
  every a: Square {
    every b: Square {
      are_apart = floor.spaces.get(a) != floor.spaces.get(b)
      (if a.is_above(b) { has_wall_above(b, walls) == are_apart })
        and if a.is_left_of(b) { has_wall_left_of(b, walls) == are_apart }
    }
  }
}

// Each straight wall, as a block that has no width or no height.
pub fn walls_of(floor: Floor) -> List<Block> {
  claim every wall in result {
    (wall.width == 0 and wall.height > 0) or (wall.height == 0 and wall.width > 0)
  }

  claim are_walls_of(result, floor)

  below = squares_past_walls(floor, 0, 1)

  // These have x and y swapped, so that their walls run along rows too.
  beside = squares_past_walls(floor, 1, 0)
  swapped = beside.map(square => Square(square.y, square.x))
  (rows, columns) = (runs_of(below), runs_of(swapped))
  across = rows.map(run => Block { ..run, height: 0 })
  down = columns.map(run => Block(run.y, run.x, 0, run.width))

  prove every square: Square {
    has_wall_left_of(square, across + down) == is_in_any(Square(square.y, square.x), columns)
  }

  across + down
}

// The squares that are reached by crossing a wall, in one step of this direction.
fn squares_past_walls(floor: Floor, right: Int, down: Int) -> List<Square> {
  claim every from: Square {
    every to: Square {
      if to.x == from.x + right and to.y == from.y + down {
        result.has(to) == (floor.spaces.get(from) != floor.spaces.get(to))
      }
    }
  }

  var reached = Set<Square>()
  for square, _ in floor.spaces {
    invariant every from: Square {
      every to: Square {
        is_from_done = floor.spaces.has(from) and not _rest.has(from)
        is_to_done = floor.spaces.has(to) and not _rest.has(to)
        if to.x == from.x + right and to.y == from.y + down {
          reached.has(to)
            == ((is_from_done or is_to_done) and floor.spaces.get(from) != floor.spaces.get(to))
        }
      }
    }

    (behind, ahead) = (square.moved(-right, -down), square.moved(right, down))
    if floor.has_wall_between(behind, square) { reached.add(square) }
    if floor.has_wall_between(square, ahead) { reached.add(ahead) }
  }

  reached.keys()
}
