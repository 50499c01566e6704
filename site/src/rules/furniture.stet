// The things in a bedroom. They make its copies recognizable, and have no effect on the packing.
import ./grid { Block }
import ./placement { Offset, Placement, Turn }

// The sizes are in squares. Things are drawn in this order, so the rug is under the rest.
pub table Item | label: Str | width: Int | height: Int | is_solid: Bool {
  rug          | "Rug"      | 3          | 3           | false
  bed          | "Bed"      | 2          | 4           | true
  big_bed      | "Big bed"  | 3          | 4           | true
  desk         | "Desk"     | 2          | 2           | true
  wardrobe     | "Wardrobe" | 2          | 1           | true
  books        | "Books"    | 2          | 1           | true
  toys         | "Toys"     | 1          | 1           | true
  plant        | "Plant"    | 1          | 1           | true
  cat          | "Cat"      | 1          | 1           | false
}

// x and y are the top left corner of the floor that it stands on, however it's turned.
pub data Piece { key item: Item, x: Offset, y: Offset, turn: Turn = :upright }

pub fn Piece.block(self) -> Block {
  match @turn {
    :upright | :about => Block(@x, @y, @item.width, @item.height)
    :right | :left => Block(@x, @y, @item.height, @item.width)
  }
}

// Anything can stand on the rug, and the cat can lie on anything.
pub fn Piece.bumps(self, other: Piece) -> Bool {
  @item.is_solid and other.item.is_solid and @block().overlaps(other.block())
}

// This carries the upright item onto its block.
pub fn Piece.placement(self) -> Placement {
  block = @block()
  x = if @turn is :right | :about { block.right() } else { block.x }
  y = if @turn is :about | :left { block.bottom() } else { block.y }
  Placement(x, y, @turn)
}

test "a piece is drawn on the floor that it takes up" {
  piece = Piece { item: :bed, x: 3, y: 5, turn: Turn.all[each(0..4)] }
  drawn = Block(0, 0, 2, 4).squares().map(square => piece.placement().carry(square))
  expect Block.around(drawn) == piece.block()
}
