// Reads the picture of any bedroom, floor and packing back, square by square and wall by wall.
import json
import random { Rng }
import test_tabs { BrowserTab, css }
import ../helpers/opening { open_project }
import ../helpers/reading { Side, drawn_squares, drawn_walls, numbers_in, squares_of_copy }
import ../rules/bedroom { Bedroom, paper_of }
import ../rules/floor { Floor }
import ../rules/grid { Block, Grid, Square }
import ../rules/logbook { Entry, Logbook }
import ../rules/packing { Packing, footprint }
import ../rules/pictures { by_rows }
import ../rules/placement { Placement, Turn }
import ../rules/plan { Plan }
import ../rules/project { Project }
import ../rules/puzzle { puzzle_name }
import ../rules/room { least_squares }

with test_tabs

// It has the origin inside, since a place can be extended to the left of that and above it.
const plot = Block(-4, -3, 13, 10)

fn any_square(block: Block, edit rng: Rng) -> Square {
  Square(block.x + rng.below(block.width), block.y + rng.below(block.height))
}

// It grows a square at a time, so it's in one piece.
fn any_bedroom(grid: Grid, edit rng: Rng) -> Bedroom {
  paper = paper_of(grid)
  var squares: List<Square> = [any_square(paper, edit rng)]
  for _ in 1..least_squares(grid) + rng.below(4) {
    edge =
      squares.flat_map(it => it.neighbors()).filter(it => paper.has(it) and not squares.has(it))
    squares.push(edge[rng.below(edge.size)])
  }

  Bedroom { squares, grid }
}

fn any_floor(edit rng: Rng) -> Floor {
  var floor = Floor.open(plot.squares())
  for _ in 0..rng.below(4) {
    corners = [any_square(plot, edit rng), any_square(plot, edit rng)]
    floor.lay(Block.around(corners), rng.below(3))
  }

  for _ in 0..rng.below(6) { floor.spaces.swap_remove(any_square(plot, edit rng)) }
  floor
}

// Most of these overlap or cross a wall, and mustn't be drawn.
fn any_copies(edit rng: Rng) -> List<Placement> {
  List.filled_by(80, _ => {
    at = any_square(plot, edit rng)
    Placement(at.x, at.y, Turn.all[rng.below(4)])
  })
}

// The page takes the search to be over, and so draws what fits of these copies.
fn open_packed(bedroom: Bedroom, floor: Floor, copies: [Placement]) -> BrowserTab {
  var project = Project { bedroom }
  project.add("Hall", :custom, Plan(floor))
  entry = Entry { puzzle: puzzle_name(bedroom.room(), Plan(floor)), copies, rounds: 2 }
  open_project(project, json.encode(Logbook { entries: [entry] }))
}

fn sides_between_spaces(floor: Floor) -> Set<Side> {
  var sides = Set<Side>()
  for before in Block(-5, -5, 30, 30).squares() {
    for after in [before.moved(1, 0), before.moved(0, 1)] {
      if floor.spaces.get(before) != floor.spaces.get(after) { sides.add(Side { before, after }) }
    }
  }

  sides
}

// Each size of square has a test of its own, so that it gets a whole test's runs.
test "the picture has just the floor, the walls and the copies that were counted" (seed: u32) {
  check_picture(seed, :half_meter)
}

test "so does the picture on one-foot squares" (seed: u32) { check_picture(seed, :one_foot) }

fn check_picture(seed: u32, grid: Grid) {
  var rng = random.new(seed)
  (bedroom, floor, proposed) =
    (any_bedroom(grid, edit rng), any_floor(edit rng), any_copies(edit rng))
  (room, all_squares) = (bedroom.room(), by_rows(floor.spaces.keys()))
  tab = open_packed(bedroom, floor, proposed)

  for picture in [".sketch", "#bedroom"] {
    expect drawn_squares(tab, "{picture} .carpet") == by_rows(bedroom.squares)
    expect drawn_walls(tab, "{picture} .room-walls")
      == sides_between_spaces(Floor.open(bedroom.squares))
  }

  walls = drawn_walls(tab, ".picture .walls")
  expect walls == sides_between_spaces(floor)
  expect drawn_squares(tab, ".picture .surface") == all_squares

  copies =
    List.filled_by(tab.count(css(".copy")), index => by_rows(squares_of_copy(tab, index + 1)))
  expect copies == Packing(room, floor, proposed).copies.map(at => by_rows(footprint(room, at)))
  expect not copies.any(it => walls.keys().any(side => it.has(side.before) and it.has(side.after)))

  (covered, hatched) = (copies.flat_map(squares => squares), drawn_squares(tab, ".leftover"))
  expect by_rows(covered + hatched) == all_squares
  expect numbers_in(tab.texts(css(".ledger b, tbody b")).join(" "))
    == [covered.size, hatched.size, all_squares.size, copies.size]

  tab.click("Melt")
  (pool, spare) = (drawn_squares(tab, ".pool .squares"), drawn_squares(tab, ".spare .squares"))
  expect pool.size == covered.size and by_rows(pool + spare) == all_squares
  expect pool.all(lower => spare.all(upper => upper.y <= lower.y))

  tab.click("Reshape")
  expect drawn_walls(tab, ".reshape .walls") == walls
  expect drawn_squares(tab, ".reshape .surface") == all_squares
}
