// The ready-made places. Those with rule books have their real sizes, to the nearest square.
import ./floor { Floor }
import ./grid { Block }
import ./plan { Plan }

pub type Surface = tile | wood | clay | water | ice | grass

pub table Kind | label: Str         | surface: Surface {
  studio       | "Studio apartment" | :tile
  apartment    | "Family apartment" | :tile
  circus       | "Circus ring"      | :clay
  tennis       | "Tennis court"     | :clay
  gym          | "School gym"       | :wood
  pool         | "Olympic pool"     | :water
  rink         | "Ice rink"         | :ice
  soccer       | "Soccer field"     | :grass
  baseball     | "Baseball field"   | :grass
  custom       | "My place"         | :tile
}

// The sizes here are in squares. A custom place has no floor until it's given one.
pub fn Kind.plan(self) -> Plan {
  match self {
    :studio => divided([[Block(0, 0, 15, 7), Block(0, 7, 10, 4)], [Block(10, 7, 5, 4)]])
    :apartment => apartment()
    :circus => rounded(26, 26, 13)
    :tennis => rectangle(48, 22)
    :gym => divided([[Block(0, 0, 62, 34), Block(20, -4, 22, 4)]])
    :pool => rectangle(100, 50)
    :rink => rounded(120, 60, 17)
    :soccer => rectangle(210, 136)
    :baseball => shaped(200, 200, (x, y) => x.hypot(200.0 - y) <= 200.0)
    :custom => Plan { patches: [] }
  }
}

pub fn rectangle(width: Int, height: Int) -> Plan { divided([[Block(0, 0, width, height)]]) }

fn apartment() -> Plan {
  living_room: List<Block> = [Block(0, 2, 15, 10), Block(4, 0, 7, 2)]
  kitchen: List<Block> = [Block(15, 2, 8, 7)]
  hall: List<Block> = [Block(15, 9, 12, 3), Block(9, 12, 9, 3)]
  divided([
    living_room,
    kitchen,
    hall,
    [Block(0, 12, 9, 8)],
    [Block(9, 15, 9, 5)],
    [Block(18, 12, 9, 8)],
  ])
}

fn divided(spaces: [List<Block>]) -> Plan {
  var floor = Floor {}
  for space, blocks in spaces {
    for block in blocks { floor.lay(block, space) }
  }

  Plan(floor)
}

fn rounded(width: Int, height: Int, corner: Int) -> Plan {
  radius = F64(corner)
  shaped(width, height, (x, y) => {
    past_side = x - x.clamp(radius, F64(width) - radius)
    past_end = y - y.clamp(radius, F64(height) - radius)
    past_side.hypot(past_end) <= radius
  })
}

// A curved floor has each square whose middle is inside the curve.
fn shaped(width: Int, height: Int, is_inside: fn(F64, F64) -> Bool) -> Plan {
  squares = Block(0, 0, width, height).squares()
  Plan(Floor.open(squares.filter(square => is_inside(F64(square.x) + 0.5, F64(square.y) + 0.5))))
}

expect Kind.soccer.plan().area() == 105 * 68 * 4
expect Kind.apartment.plan().area() == 164 + 56 + 63 + 72 + 45 + 72

// A ring of 13 m has 530.9 squares, and a quarter circle of 100 m has 31,416.
expect (Kind.circus.plan().area() - 531).abs() < 10
expect (Kind.baseball.plan().area() - 31_416).abs() < 20
