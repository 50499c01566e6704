// A floor in the short form in which it's saved and compared.
import ./floor { Floor }
import ./grid { Block, Grid, Square, meter }
import ./outline { blocks_of, is_in_any }
import ./overlay { Overlay, comes_back }

// The longest side that a new place may have, in squares.
pub fn longest_side(grid: Grid) -> Int { grid.squares_in(120 * meter) }

// Every place is inside this, which leaves some room to build on round the largest. Each site has
// room for all of the other, when that's redrawn.
pub table site_of(grid: Grid) -> Block {
  :half_meter => Block(-10, -10, 260, 260)
  :one_foot   => Block(-16, -16, 427, 427)
}

pub const widest_site = site_of(:one_foot)

pub data Patch { block: Block, space: Int } where widest_site.holds(block)

pub data Plan { patches: List<Patch> }

// Two floors that are divided into the same spaces get the same plan, however they were drawn.
pub fn Plan.new(floor: Floor) -> Plan {
  claim result.describes(floor)

  outlines = outlines_of(floor)
  var patches = List<Patch>()
  for space, outline in outlines {
    invariant every patch in patches {
      0 <= patch.space < space and outlines[patch.space].blocks.has(patch.block)
    }

    invariant every done in outlines[..space] {
      every block in done.blocks {
        any patch in patches { patch.block == block }
      }
    }

    patches.append(outline.blocks.map(block => Patch { block, space }))
  }

  prove every patch in patches {
    every square: Square {
      if patch.block.covers(square) { floor.spaces.get(square) == outlines[patch.space].space }
    }
  }

  Plan { patches }
}

// The patches cover just the floor, and two have the same number just where it has one space.
pub spec fn Plan.describes(self, floor: Floor) -> Bool {
  (every square: Square { floor.spaces.has(square) == @covers(square) }) and every one in @patches {
    every other in @patches {
      every a: Square {
        every b: Square {
          if one.block.covers(a) and other.block.covers(b) {
            (one.space == other.space) == (floor.spaces.get(a) == floor.spaces.get(b))
          }
        }
      }
    }
  }
}

spec fn Plan.covers(self, square: Square) -> Bool {
  any patch in @patches { patch.block.covers(square) }
}

data Outline { space: Int, blocks: List<Block> }

// One for each of the floor's spaces, in reading order.
fn outlines_of(floor: Floor) -> List<Outline> {
  claim result.all_distinct(outline => outline.space)
  claim every _, space in floor.spaces {
    any outline in result { outline.space == space }
  }

  claim every outline in result {
    every square: Square {
      is_in_any(square, outline.blocks) == (floor.spaces.get(square) == outline.space)
    }
  }

  outlines =
    squares_by_space(floor).map((space, squares) => Outline { space, blocks: blocks_of(squares) })
  outlines.sorted_by(it => (it.blocks[0].y, it.blocks[0].x))
}

fn squares_by_space(floor: Floor) -> Map<Int, List<Square>> {
  claim every _, space in floor.spaces { result.has(space) }
  claim every space, squares in result {
    every square: Square { squares.has(square) == (floor.spaces.get(square) == space) }
  }

  var by_space = Map<Int, List<Square>>()
  for square, space in floor.spaces {
    invariant every other: Square {
      every number: Int {
        (by_space.has(number) and by_space[number].has(other))
          == (floor.spaces.get(other) == number and not _rest.has(other))
      }
    }

    by_space.get_or_insert(space, []).push(square)
  }

  by_space
}

pub fn Plan.floor(self) -> Floor {
  claim every square: Square { result.spaces.has(square) == @covers(square) }
  claim every square, space in result.spaces {
    any patch in @patches { patch.block.covers(square) and patch.space == space }
  }

  var floor = Floor {}
  for patch in @patches { floor.lay(patch.block, patch.space) }
  floor
}

// Saving a floor as a plan neither adds nor loses a square or a wall.
pub proof fn reads_back(floor: Floor) {
  claim if Plan(floor) returns plan {
    if plan.floor() returns restored { restored.matches(floor) }
  }
}

// The same place at its real size, on other squares.
pub fn Plan.redrawn(self, from: Grid, to: Grid) -> Plan {
  claim if @floor() returns floor {
    if Overlay(floor.bounds(), from, to, site_of(to)).redraw(floor) returns redrawn {
      result.describes(redrawn)
    }
  }

  floor = @floor()
  Plan(Overlay(floor.bounds(), from, to, site_of(to)).redraw(floor))
}

// Going to one-foot squares and straight back changes none of a place's floor or walls, and doesn't
// move them.
pub proof fn place_comes_back(plan: Plan) {
  require plan.is_on(site_of(:half_meter))
  claim if plan.redrawn(:half_meter, :one_foot) returns in_feet {
    if in_feet.redrawn(:one_foot, :half_meter) returns again {
      if plan.floor() returns before {
        if again.floor() returns after { after.matches(before) }
      }
    }
  }

  if plan.redrawn(:half_meter, :one_foot) returns in_feet {
    if in_feet.redrawn(:one_foot, :half_meter) returns again {
      (floor, saved) = (plan.floor(), in_feet.floor())
      there = Overlay(floor.bounds(), :half_meter, :one_foot, site_of(:one_foot))
      back = Overlay(saved.bounds(), :one_foot, :half_meter, site_of(:half_meter))
      (between, last) = (there.redraw(floor), back.redraw(saved))
      prove saved.matches(between)
      prove again.floor().matches(last)
      comes_back(there, back, site_of(:half_meter), site_of(:one_foot), floor, between, saved, last)
    }
  }
}

pub fn Plan.blocks(self) -> List<Block> { @patches.map(patch => patch.block) }

pub fn Plan.is_on(self, site: Block) -> Bool { @patches.all(patch => site.holds(patch.block)) }

pub fn Plan.area(self) -> Int {
  @patches.sum(patch => patch.block.width * patch.block.height)
}

pub fn Plan.bounds(self) -> Block {
  Block.around(@blocks()
    .flat_map(it => [Square(it.x, it.y), Square(it.right() - 1, it.bottom() - 1)]))
}
