// One drag across the grid, which may go in any direction.
import ./grid { Block, Square }

// It stops being a tap once it has moved, even if it comes back to where it began.
pub data Stroke { from: Square, to: Square, is_tap: Bool = false }

pub fn Stroke.tap(at: Square) -> Stroke { Stroke { from: at, to: at, is_tap: true } }

pub fn Stroke.extend(edit self, to: Square) {
  if to != @to { self = Stroke { from: @from, to } }
}

pub fn Stroke.block(self) -> Block { Block.around([@from, @to]) }
