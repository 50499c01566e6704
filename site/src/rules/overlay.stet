// Squares of another size, laid over an outline from the top left corner of the box around it.
import ./floor { Floor }
import ./grid { Block, Grid, Square }

// `before` is the box on the old paper, and `after` is the squares that cover it on the new one.
pub type Overlay { from: Grid, to: Grid, before: Block, after: Block }
  claim @after.width == @to.converted(@before.width, @from)
  claim @after.height == @to.converted(@before.height, @from)

// The box stays as near to where it was as it can, without hanging over the new sheet's edge.
pub fn Overlay.new(box: Block, from: Grid, to: Grid, sheet: Block) -> Overlay {
  scaled = Block(
    to.converted(box.x, from),
    to.converted(box.y, from),
    to.converted(box.width, from),
    to.converted(box.height, from),
  )
  Overlay { from, to, before: box, after: scaled.pushed_back_onto(sheet) }
}

// The old square that has this new one's middle. No middle is ever on a line between two.
fn Overlay.under(self, square: Square) -> Square {
  right = (2 * (square.x - @after.x) + 1) * @to.side
  down = (2 * (square.y - @after.y) + 1) * @to.side
  Square(@before.x + right.floor_div(2 * @from.side), @before.y + down.floor_div(2 * @from.side))
}

// A new square is floor if its middle was on floor, and belongs to the space that was there. They
// come in reading order.
pub fn Overlay.redraw(self, floor: Floor) -> Floor {
  var redrawn = Floor {}
  for square in @after.squares() {
    if floor.spaces.get(@under(square)) is some(space) { redrawn.spaces[square] = space }
  }

  redrawn
}

// How far the middle of a block of new squares is from that of a block of old ones, in ticks along
// the grid.
pub fn Overlay.drift(self, earlier: Block, later: Block) -> Int {
  right = (2 * (later.x - @after.x) + later.width) * @to.side
    - (2 * (earlier.x - @before.x) + earlier.width) * @from.side
  down = (2 * (later.y - @after.y) + later.height) * @to.side
    - (2 * (earlier.y - @before.y) + earlier.height) * @from.side
  (right.abs() + down.abs()) / 2
}
