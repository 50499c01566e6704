// Turns loose squares into the few rectangles and lines that it takes to save or draw them.
import ./floor { Floor }
import ./grid { Block, Square }

pub spec fn is_in_any(square: Square, blocks: [Block]) -> Bool {
  any block in blocks { block.covers(square) }
}

// The unbroken stretches in each row, in reading order.
fn runs_of(squares: [Square]) -> List<Block> {
  claim every run in result { run.height == 1 and run.width >= 1 }
  claim every square: Square { is_in_any(square, result) == squares.has(square) }

  in_order = squares.sorted_by(it => (it.y, it.x))
  var runs = List<Block>()
  for at, square in in_order {
    invariant every run in runs { run.height == 1 and run.width >= 1 }
    invariant every other: Square { is_in_any(other, runs) == in_order[..at].has(other) }

    if runs.last() is some(run) and run.y == square.y and run.right() == square.x {
      runs[runs.size - 1].width += 1
    } else {
      runs.push(Block(square.x, square.y, 1, 1))
    }
  }

  runs
}

spec fn carries_on(run: Block, block: Block) -> Bool {
  block.height >= 1
    and (run.x, run.width, run.height) == (block.x, block.width, 1)
    and run.y == block.y + block.height
}

// Blocks that hold each of the squares once, and nothing else.
pub fn blocks_of(squares: [Square]) -> List<Block> {
  claim every square: Square { is_in_any(square, result) == squares.has(square) }

  runs = runs_of(squares)
  var blocks = List<Block>()

  // For each block, this has the run that would carry it on into the next row.
  var awaited = Map<Block, Int>()
  for at, run in runs {
    invariant every next, index in awaited {
      0 <= index < blocks.size and carries_on(next, blocks[index])
    }

    invariant every square: Square { is_in_any(square, blocks) == is_in_any(square, runs[..at]) }

    index = awaited.swap_remove(run) else blocks.size
    if index == blocks.size { blocks.push(run) } else { blocks[index].height += 1 }
    awaited[Block { ..run, y: run.y + 1 }] = index
  }

  blocks
}

// Each straight wall, as a block that has no width or no height.
pub fn walls_of(floor: Floor) -> List<Block> {
  // The second set has x and y swapped, so that its walls run along rows too.
  var across = Set<Square>(), down = Set<Square>()
  for square, _ in floor.spaces {
    for neighbor in square.neighbors() {
      if not floor.has_wall_between(square, neighbor) { continue }
      if neighbor.x == square.x {
        across.add(Square(square.x, max(square.y, neighbor.y)))
      } else {
        down.add(Square(square.y, max(square.x, neighbor.x)))
      }
    }
  }

  runs_of(across.keys()).map(run => Block { ..run, height: 0 })
    + runs_of(down.keys()).map(run => Block(run.y, run.x, 0, run.width))
}
