// The measured grid that every room and floor is drawn on. x runs right and y runs down, as in SVG.

// Real lengths are counted in ticks of a tenth of a millimeter. Every unit is a whole number of
// those, and so is half of either square.
pub const meter = 10_000
pub const foot = 3048

pub table Grid | label: Str           | side: Int {
  half_meter   | "Half-meter squares" | meter / 2
  one_foot     | "One-foot squares"   | foot
}

// The nearest whole number of squares. Exactly half goes up.
pub fn Grid.squares_in(self, ticks: Int) -> Int {
  claim -@side < 2 * (result * @side - ticks) <= @side

  (ticks + @side / 2).floor_div(@side)
}

// The nearest whole number of these squares to so many of the other's.
pub fn Grid.converted(self, squares: Int, from: Grid) -> Int { @squares_in(squares * from.side) }

// A square is named by its top left corner.
pub data Square { x: Int, y: Int }

pub fn Square.new(x: Int, y: Int) -> Square { Square { x, y } }

pub fn Square.moved(self, right: Int, down: Int) -> Square { Square(@x + right, @y + down) }

pub fn Square.neighbors(self) -> List<Square> {
  [@moved(1, 0), @moved(0, 1), @moved(-1, 0), @moved(0, -1)]
}

// Row by row from the top, and each row from the left.
pub fn in_reading_order(squares: [Square]) -> List<Square> {
  claim is_permutation(result, squares)

  squares.sorted_by(it => (it.y, it.x))
}

pub spec fn Square.is_above(self, next: Square) -> Bool { next.x == @x and next.y == @y + 1 }
pub spec fn Square.is_left_of(self, next: Square) -> Bool { next.x == @x + 1 and next.y == @y }

// A rectangle of whole squares.
pub data Block { x: Int, y: Int, width: Int, height: Int }

pub fn Block.new(x: Int, y: Int, width: Int, height: Int) -> Block { Block { x, y, width, height } }

// What claims mean by a block's squares.
pub spec fn Block.covers(self, square: Square) -> Bool {
  0 <= square.x - @x < @width and 0 <= square.y - @y < @height
}

// The smallest block that holds all of the squares.
pub fn Block.around(squares: [Square]) -> Block {
  claim every square in squares { result.covers(square) }
  claim if not squares.is_empty() {
    squares.any(it => it.x == result.x) and squares.any(it => it.x == result.x + result.width - 1)
  }

  claim if not squares.is_empty() {
    squares.any(it => it.y == result.y) and squares.any(it => it.y == result.y + result.height - 1)
  }

  first = squares.first() else return Block(0, 0, 0, 0)
  var left = first.x, top = first.y, right = first.x, bottom = first.y
  for square in squares {
    (left, right) = (min(left, square.x), max(right, square.x))
    (top, bottom) = (min(top, square.y), max(bottom, square.y))
  }

  Block(left, top, right - left + 1, bottom - top + 1)
}

pub fn Block.right(self) -> Int { @x + @width }
pub fn Block.bottom(self) -> Int { @y + @height }

pub fn Block.has(self, square: Square) -> Bool {
  @x <= square.x < @right() and @y <= square.y < @bottom()
}

// This is safe to ask of a saved block, whose numbers might be anything.
pub fn Block.holds(self, other: Block) -> Bool {
  @has(Square(other.x, other.y))
    and 1 <= other.width <= @right() - other.x
    and 1 <= other.height <= @bottom() - other.y
}

pub fn Block.overlaps(self, other: Block) -> Bool {
  @x < other.right() and other.x < @right() and @y < other.bottom() and other.y < @bottom()
}

pub fn Block.grown(self, margin: Int) -> Block {
  Block(@x - margin, @y - margin, @width + 2 * margin, @height + 2 * margin)
}

// The part of this block that's inside the other.
pub fn Block.within(self, other: Block) -> Block {
  claim every square: Square {
    result.covers(square) == (@covers(square) and other.covers(square))
  }

  (left, top) = (max(@x, other.x), max(@y, other.y))
  (right, bottom) = (min(@right(), other.right()), min(@bottom(), other.bottom()))
  Block(left, top, max(0, right - left), max(0, bottom - top))
}

// Moves it left and up, just as far as it takes not to hang over the sheet's right or bottom edge.
pub fn Block.pushed_back_onto(self, sheet: Block) -> Block {
  Block(min(@x, sheet.right() - @width), min(@y, sheet.bottom() - @height), @width, @height)
}

pub fn Block.nearest(self, square: Square) -> Square {
  Square(square.x.clamp(@x, @right() - 1), square.y.clamp(@y, @bottom() - 1))
}

// How far it is from this block's middle to the other's, along the grid, in half squares.
pub fn Block.distance_to(self, other: Block) -> Int {
  across = @x + @right() - other.x - other.right()
  down = @y + @bottom() - other.y - other.bottom()
  across.abs() + down.abs()
}

// Its squares, in reading order.
pub fn Block.squares(self) -> List<Square> {
  claim every square: Square { result.has(square) == @covers(square) }

  var squares = List<Square>()
  for y in @y..@bottom() {
    for x in @x..@right() { squares.push(Square(x, y)) }
  }

  squares
}
