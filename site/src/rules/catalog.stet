// The ready-made places. Those with rule books have their real sizes, to the nearest square.
import ./floor { Floor }
import ./grid { Block, Grid, foot, meter }
import ./plan { Plan }

pub type Surface = tile | wood | clay | water | ice | grass

pub table Kind | label: Str         | surface: Surface {
  studio       | "Studio apartment" | :tile
  apartment    | "Family apartment" | :tile
  circus       | "Circus ring"      | :clay
  tennis       | "Tennis court"     | :clay
  gym          | "School gym"       | :wood
  pool         | "Olympic pool"     | :water
  rink         | "Ice rink"         | :ice
  soccer       | "Soccer field"     | :grass
  baseball     | "Baseball field"   | :grass
  custom       | "My place"         | :tile
}

// The blocks here are in half meters. A custom place has no floor until it's given one.
pub fn Kind.plan(self, grid: Grid) -> Plan {
  match self {
    :studio => divided([[Block(0, 0, 15, 7), Block(0, 7, 10, 4)], [Block(10, 7, 5, 4)]], grid)
    :apartment => apartment(grid)
    :circus => rounded(13 * meter, 13 * meter, 13 * meter / 2, grid)
    :tennis => measured(78 * foot, 36 * foot, grid)
    :gym => divided([[Block(0, 0, 62, 34), Block(20, -4, 22, 4)]], grid)
    :pool => measured(50 * meter, 25 * meter, grid)
    :rink => rounded(60 * meter, 30 * meter, 17 * meter / 2, grid)
    :soccer => measured(105 * meter, 68 * meter, grid)
    :baseball => quarter_circle(100 * meter, grid)
    :custom => Plan { patches: [] }
  }
}

pub fn rectangle(width: Int, height: Int) -> Plan {
  var floor = Floor {}
  floor.lay(Block(0, 0, width, height), 0)
  Plan(floor)
}

fn measured(width: Int, height: Int, grid: Grid) -> Plan {
  rectangle(grid.squares_in(width), grid.squares_in(height))
}

fn apartment(grid: Grid) -> Plan {
  living_room: List<Block> = [Block(0, 2, 15, 10), Block(4, 0, 7, 2)]
  kitchen: List<Block> = [Block(15, 2, 8, 7)]
  hall: List<Block> = [Block(15, 9, 12, 3), Block(9, 12, 9, 3)]
  divided(
    [living_room, kitchen, hall, [Block(0, 12, 9, 8)], [Block(9, 15, 9, 5)], [Block(18, 12, 9, 8)]],
    grid,
  )
}

fn divided(spaces: [List<Block>], grid: Grid) -> Plan {
  var floor = Floor {}
  for space, blocks in spaces {
    for block in blocks { floor.lay(block, space) }
  }

  if grid == :half_meter { Plan(floor) } else { Plan(floor).redrawn(:half_meter, grid) }
}

fn rounded(width: Int, height: Int, radius: Int, grid: Grid) -> Plan {
  shaped(width, height, grid, (x, y) => {
    past_side = max(0, x.abs() - (width / 2 - radius))
    past_end = max(0, y.abs() - (height / 2 - radius))
    is_within(past_side, past_end, radius)
  })
}

// Its point is at the bottom left.
fn quarter_circle(radius: Int, grid: Grid) -> Plan {
  shaped(radius, radius, grid, (x, y) => is_within(radius / 2 + x, radius / 2 - y, radius))
}

fn is_within(x: Int, y: Int, radius: Int) -> Bool { x * x + y * y <= radius * radius }

// A curved floor has each square whose middle is inside the curve. `is_inside` gets that in ticks
// from the middle of the floor's box.
fn shaped(width: Int, height: Int, grid: Grid, is_inside: fn(Int, Int) -> Bool) -> Plan {
  box = Block(0, 0, grid.squares_in(width), grid.squares_in(height))
  squares = box.squares().filter(it => {
    is_inside(
      (2 * it.x + 1 - box.width) * grid.side / 2,
      (2 * it.y + 1 - box.height) * grid.side / 2,
    )
  })

  Plan(Floor.open(squares))
}

expect Kind.soccer.plan(:half_meter).area() == 105 * 68 * 4
expect Kind.apartment.plan(:half_meter).area() == 164 + 56 + 63 + 72 + 45 + 72

// A ring of 13 m has 530.9 squares, and a quarter circle of 100 m has 31,416.
expect (Kind.circus.plan(:half_meter).area() - 531).abs() < 10
expect (Kind.baseball.plan(:half_meter).area() - 31_416).abs() < 20

// In square feet, those are 1,428.7 and 84,540.
expect (Kind.circus.plan(:one_foot).area() - 1429).abs() < 15
expect (Kind.baseball.plan(:one_foot).area() - 84_540).abs() < 40

test "each place has its real size to the nearest square" {
  (kind, in_half_meters, in_feet) = each(
    (Kind.studio, (15, 11), (25, 18)),
    (Kind.apartment, (27, 20), (44, 33)),
    (Kind.circus, (26, 26), (43, 43)),
    (Kind.tennis, (48, 22), (78, 36)),
    (Kind.gym, (62, 38), (102, 62)),
    (Kind.pool, (100, 50), (164, 82)),
    (Kind.rink, (120, 60), (197, 98)),
    (Kind.soccer, (210, 136), (344, 223)),
    (Kind.baseball, (200, 200), (328, 328)),
  )
  boxes = Grid.all.map(grid => kind.plan(grid).bounds())
  expect boxes.map(box => (box.width, box.height)) == [in_half_meters, in_feet]
}
