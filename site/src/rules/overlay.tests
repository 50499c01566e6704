// Switching the size of the squares, for the bedroom and for places.
import ./bedroom { Bedroom, paper_of }
import ./catalog { Kind, rectangle }
import ./furniture { Piece }
import ./plan { Plan, site_of }

fn other_than(grid: Grid) -> Grid {
  if grid == :half_meter { :one_foot } else { :half_meter }
}

fn space_sizes(plan: Plan) -> List<Int> {
  var sizes = Map<Int, Int>()
  for _, space in plan.floor().spaces { sizes.get_or_insert(space, 0) += 1 }
  sizes.values().sorted().reversed()
}

test "the examples are redrawn at their real sizes" {
  bedroom = Bedroom.example().redrawn(:one_foot)
  expect (bedroom.bounds(), bedroom.squares.size) == (Block(7, 3, 11, 11), 109)
  gym = Kind.gym.plan(:half_meter).redrawn(:half_meter, :one_foot)
  expect (gym.bounds(), gym.area()) == (Block(0, -7, 102, 62), 5862)
  expect space_sizes(Kind.apartment.plan(:half_meter).redrawn(:half_meter, :one_foot))
    == [458, 195, 182, 170, 156, 120]
  expect rectangle(94, 50).redrawn(:one_foot, :half_meter) == rectangle(57, 30)
}

test "the example's furniture stays where it was, there and back" {
  in_feet = Bedroom.example().redrawn(:one_foot)
  expect in_feet.furniture == [
    Piece { item: :rug, x: 10, y: 8 },
    Piece { item: :bed, x: 7, y: 3 },
    Piece { item: :desk, x: 15, y: 6, turn: :right },
    Piece { item: :wardrobe, x: 7, y: 11, turn: :left },
    Piece { item: :books, x: 10, y: 3 },
    Piece { item: :plant, x: 16, y: 12 },
    Piece { item: :cat, x: 12, y: 9 },
  ]
  expect in_feet.redrawn(:half_meter) == Bedroom.example()
}

test "furniture that has no room on the new squares waits for some" {
  // This is just a bed's floor, and it comes out a square short of that.
  bedroom = Bedroom {
    squares: Block(0, 0, 1, 1).squares() + Block(0, 1, 2, 4).squares(),
    furniture: [Piece { item: :bed, x: 0, y: 1 }],
    waiting: [:desk],
  }

  in_feet = bedroom.redrawn(:one_foot)
  expect in_feet.waiting == [:bed] and in_feet.furniture.map(piece => piece.item) == [:desk]
}

test "a whole paper or site becomes the whole of the other" {
  set_time_limit(120s)
  from = each(Grid.half_meter, :one_foot)
  to = other_than(from)
  expect Bedroom { squares: paper_of(from).squares(), grid: from }.redrawn(to).squares
    == paper_of(to).squares()
  expect Plan(Floor.open(site_of(from).squares())).redrawn(from, to).blocks() == [site_of(to)]
}

// Its top would go to 1, and its height to all of the paper's 12.
test "a bedroom that would hang over the edge is moved back" {
  bedroom = Bedroom { squares: Block(1, 1, 22, 19).squares(), grid: :one_foot }
  expect bedroom.redrawn(:half_meter).squares == Block(1, 0, 13, 12).squares()
}

test "nothing is left of an outline that's empty, or misses every middle" {
  expect Bedroom {}.redrawn(:one_foot) == Bedroom { grid: :one_foot }
  specks = Floor.open([Square(0, 1), Square(1, 0)])
  expect Plan(specks).redrawn(:one_foot, :half_meter).area() == 0
}

// Blocks near one corner of the sheet, which is where an outline could be clipped.
type Near = Int where 0 <= it <= 11

data Sketched {
  blocks: List<(Near, Near, Near, Near, Bool)>,
  is_at_right: Bool,
  is_at_bottom: Bool,
}

fn Sketched.on(self, sheet: Block) -> Floor {
  var floor = Floor {}
  for (x, y, other_x, other_y, is_walled) in @blocks {
    corners = [(x, y), (other_x, other_y)].map(
      ((right, down)) => Square(
        if @is_at_right { sheet.right() - 1 - right } else { sheet.x + right },
        if @is_at_bottom { sheet.bottom() - 1 - down } else { sheet.y + down },
      )
    )
    floor.lay(Block.around(corners), if is_walled { floor.area() } else { 0 })
  }

  floor
}

fn meters_across(grid: Grid) -> F64 {
  if grid == :half_meter { 0.5 } else { 0.3048 }
}

// Each old square hands its space to the new ones whose middles it has. They're counted from the
// box's corner.
fn slowly_redrawn(floor: Floor, from: Grid) -> Floor {
  (box, old_side, side) = (floor.bounds(), meters_across(from), meters_across(other_than(from)))
  var redrawn = Floor {}
  for square, space in floor.spaces {
    (left, top) = (F64(square.x - box.x) * old_side, F64(square.y - box.y) * old_side)
    for it in Block(0, 0, 21, 21).squares() {
      (x, y) = ((F64(it.x) + 0.5) * side, (F64(it.y) + 0.5) * side)
      if left < x < left + old_side and top < y < top + old_side { redrawn.spaces[it] = space }
    }
  }

  redrawn
}

// It has to be the slow model's floor, with its corner within a square of where it really was.
fn check_redrawn(redrawn: Floor, floor: Floor, from: Grid) {
  model = slowly_redrawn(floor, from)
  right = redrawn.bounds().x - model.bounds().x
  down = redrawn.bounds().y - model.bounds().y
  moved = Floor {
    spaces: Map.of(model.spaces.keys(), it => (it.moved(right, down), model.spaces[it])),
  }

  expect Plan(redrawn) == Plan(moved)
  if model.area() == 0 { return }
  scale = meters_across(from) / meters_across(other_than(from))
  expect (F64(right) - F64(floor.bounds().x) * scale).abs() < 1.0
  expect (F64(down) - F64(floor.bounds().y) * scale).abs() < 1.0
}

test "a place is redrawn by its squares' middles, and comes back from feet as it was" (
  sketched: Sketched,
  from: Grid,
) {
  plan = Plan(sketched.on(site_of(from)))
  redrawn = plan.redrawn(from, other_than(from))
  check_redrawn(redrawn.floor(), plan.floor(), from)
  expect redrawn.is_on(site_of(other_than(from)))
  if from == :half_meter { expect redrawn.redrawn(:one_foot, from) == plan }
}

test "so is a bedroom, whose furniture is never lost" (sketched: Sketched, from: Grid) {
  var bedroom = Bedroom { grid: from, waiting: [:bed, :desk, :toys, :cat] }
  for block in Plan(sketched.on(paper_of(from))).blocks() { bedroom.add_floor(block) }
  redrawn = bedroom.redrawn(other_than(from))
  check_redrawn(Floor.open(redrawn.squares), Floor.open(bedroom.squares), from)
  if from == :half_meter { expect redrawn.redrawn(from).squares == bedroom.squares }

  expect redrawn.furniture.size + redrawn.waiting.size == 4
  under = redrawn.furniture.map(piece => (piece.item, piece.block(redrawn.grid).squares()))
  solid = under.filter(it => it.0 != :cat).flat_map(it => it.1)
  expect under.all(it => it.1.all(square => redrawn.squares.has(square)))
  expect Set.of(solid).size == solid.size
}
