// One drag across the grid, which may go in any direction.
import ./grid { Block, Square }

// It stops being a tap once it has moved, even if it comes back to where it began.
pub data Stroke { from: Square, to: Square, is_tap: Bool = false }

pub fn Stroke.tap(at: Square) -> Stroke { Stroke { from: at, to: at, is_tap: true } }

pub fn Stroke.extend(edit self, to: Square) {
  if to != @to { self = Stroke { from: @from, to } }
}

// Whether the square is in the rectangle that has the stroke's two ends at opposite corners.
pub spec fn Stroke.spans(self, square: Square) -> Bool {
  min(@from.x, @to.x) <= square.x <= max(@from.x, @to.x)
    and min(@from.y, @to.y) <= square.y <= max(@from.y, @to.y)
}

pub fn Stroke.block(self) -> Block {
  claim every square: Square { result.covers(square) == @spans(square) }

  Block.around([@from, @to])
}
