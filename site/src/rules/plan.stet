// A floor in the short form in which it's saved and compared.
import ./floor { Floor }
import ./grid { Block, Square, squares_per_meter }
import ./outline { blocks_of }

// The longest side that a new place may have, in squares.
pub const longest_side = 120 * squares_per_meter

// Every place is inside this, which leaves some room to build on round the largest.
pub const site = Block(0, 0, longest_side, longest_side).grown(10)

pub data Patch { block: Block, space: Int } where site.holds(block)

pub data Plan { patches: List<Patch> }

// Two floors that are divided into the same spaces get the same plan, however they were drawn.
pub fn Plan.new(floor: Floor) -> Plan {
  var by_space = Map<Int, List<Square>>()
  for square, space in floor.spaces { by_space.get_or_insert(space, []).push(square) }

  var patches = List<Patch>()
  outlines = by_space.map((_, squares) => blocks_of(squares))
  for space, blocks in outlines.sorted_by(it => (it[0].y, it[0].x)) {
    for block in blocks { patches.push(Patch { block, space }) }
  }

  Plan { patches }
}

pub fn Plan.floor(self) -> Floor {
  var floor = Floor {}
  for patch in @patches { floor.lay(patch.block, patch.space) }
  floor
}

pub fn Plan.blocks(self) -> List<Block> { @patches.map(patch => patch.block) }

pub fn Plan.area(self) -> Int {
  @patches.sum(patch => patch.block.width * patch.block.height)
}

pub fn Plan.bounds(self) -> Block {
  Block.around(@blocks()
    .flat_map(it => [Square(it.x, it.y), Square(it.right() - 1, it.bottom() - 1)]))
}
