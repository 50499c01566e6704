// Squares of another size, laid over an outline from the top left corner of the box around it.
import ./bedroom { paper_of }
import ./floor { Floor }
import ./grid { Block, Grid, Square }
import ./plan { site_of }

part overlay_lemmas

// `before` is the box on the old paper, and `after` is the squares that cover it on the new one.
pub type Overlay {
  pub readonly from: Grid,
  pub readonly to: Grid,
  pub readonly before: Block,
  pub readonly after: Block,
}
  claim is_nearest(@after.width, @to, @before.width, @from)
  claim is_nearest(@after.height, @to, @before.height, @from)

spec fn is_nearest(new: Int, to: Grid, original: Int, from: Grid) -> Bool {
  -to.side < 2 * (new * to.side - original * from.side) <= to.side
}

// Along one side, whether the middle of the new square is on the old one. Both count from the
// corner.
spec fn Overlay.lines_up(self, new: Int, original: Int) -> Bool {
  2 * original * @from.side <= (2 * new + 1) * @to.side < 2 * (original + 1) * @from.side
}

pub spec fn Overlay.has_middle_on(self, new: Square, original: Square) -> Bool {
  @lines_up(new.x - @after.x, original.x - @before.x)
    and @lines_up(new.y - @after.y, original.y - @before.y)
}

// This is about every new square there is, on the paper or off it, so none has been clipped.
pub spec fn Overlay.redraws(self, floor: Floor, redrawn: Floor) -> Bool {
  (every new, _ in redrawn.spaces {
    @after.covers(new) and any original, _ in floor.spaces { @has_middle_on(new, original) }
  })
    and every new: Square {
      every original: Square {
        if @has_middle_on(new, original) { redrawn.spaces.get(new) == floor.spaces.get(original) }
      }
    }
}

pub spec fn Overlay.is_placed_on(self, sheet: Block) -> Bool {
  x = (@before.x * @from.side + @to.side / 2).floor_div(@to.side)
  y = (@before.y * @from.side + @to.side / 2).floor_div(@to.side)
  @after.x == min(x, sheet.x + sheet.width - @after.width)
    and @after.y == min(y, sheet.y + sheet.height - @after.height)
}

// The box stays as near to where it was as it can, without hanging over the new sheet's edge.
pub fn Overlay.new(box: Block, from: Grid, to: Grid, sheet: Block) -> Overlay {
  claim (result.before, result.from, result.to) == (box, from, to) and result.is_placed_on(sheet)

  scaled = Block(
    to.converted(box.x, from),
    to.converted(box.y, from),
    to.converted(box.width, from),
    to.converted(box.height, from),
  )
  Overlay { from, to, before: box, after: scaled.pushed_back_onto(sheet) }
}

// The old square that has this new one's middle. No middle is ever on a line between two.
fn Overlay.under(self, square: Square) -> Square {
  claim @has_middle_on(square, result)

  right = (2 * (square.x - @after.x) + 1) * @to.side
  down = (2 * (square.y - @after.y) + 1) * @to.side
  Square(@before.x + right.floor_div(2 * @from.side), @before.y + down.floor_div(2 * @from.side))
}

// A new square is floor if its middle was on floor, and belongs to the space that was there. They
// come in reading order.
pub fn Overlay.redraw(self, floor: Floor) -> Floor {
  proved require every square, _ in floor.spaces { @before.covers(square) }
  claim @redraws(floor, result)

  squares = @after.squares()
  var redrawn = Floor {}
  for at, square in squares {
    invariant every new: Square {
      if redrawn.spaces.has(new) {
        squares[..at].has(new) and any original, _ in floor.spaces { @has_middle_on(new, original) }
      }
    }

    invariant every new in squares[..at] {
      every original: Square {
        if @has_middle_on(new, original) { redrawn.spaces.get(new) == floor.spaces.get(original) }
      }
    }

    if floor.spaces.get(@under(square)) is some(space) { redrawn.spaces[square] = space }
  }

  redrawn
}

// How far the middle of a block of new squares is from that of a block of old ones, in ticks along
// the grid.
pub fn Overlay.drift(self, earlier: Block, later: Block) -> Int {
  right = (2 * (later.x - @after.x) + later.width) * @to.side
    - (2 * (earlier.x - @before.x) + earlier.width) * @from.side
  down = (2 * (later.y - @after.y) + later.height) * @to.side
    - (2 * (earlier.y - @before.y) + earlier.height) * @from.side
  (right.abs() + down.abs()) / 2
}
