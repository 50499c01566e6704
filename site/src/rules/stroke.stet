// One drag across the grid, which may go in any direction.
import ./grid { Block, Square }

pub data Stroke { from: Square, to: Square }

pub fn Stroke.block(self) -> Block { Block.around([@from, @to]) }
