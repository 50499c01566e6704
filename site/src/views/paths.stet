// SVG path data, in which one unit is one square.
import ../rules/floor { Floor }
import ../rules/grid { Block, Square }
import ../rules/outline { blocks_of, walls_of }

pub fn of_blocks(blocks: [Block]) -> Text {
  blocks.map(it => "M{it.x} {it.y}h{it.width}v{it.height}h{-it.width}z").join("")
}

pub fn of_squares(squares: [Square]) -> Text { of_blocks(blocks_of(squares)) }

pub fn of_walls(floor: Floor) -> Text {
  walls_of(floor).map(it => "M{it.x} {it.y}l{it.width} {it.height}").join("")
}

// Lines across the block, at each multiple of `step`.
pub fn of_grid(block: Block, step: Int) -> Text {
  var path = ""
  for x in block.x..=block.right() {
    if x % step == 0 { path.add("M{x} {block.y}v{block.height}") }
  }

  for y in block.y..=block.bottom() {
    if y % step == 0 { path.add("M{block.x} {y}h{block.width}") }
  }

  path
}

expect of_blocks([Block(1, -2, 3, 4)]) == "M1 -2h3v4h-3z"
expect of_grid(Block(-1, 1, 3, 2), 2) == "M0 1v2M2 1v2M-1 2h3"
