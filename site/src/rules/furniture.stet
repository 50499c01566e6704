// The things in a bedroom. They make its copies recognizable, and have no effect on the packing.
import ./grid { Block, Grid, Square }
import ./placement { Offset, Placement, Turn, is_in_reach }

// The sizes are in half meters. Things are drawn in this order, so the rug is under the rest.
pub table Item | label: Str | width: Int | height: Int | is_solid: Bool {
  rug          | "Rug"      | 3          | 3           | false
  bed          | "Bed"      | 2          | 4           | true
  big_bed      | "Big bed"  | 3          | 4           | true
  desk         | "Desk"     | 2          | 2           | true
  wardrobe     | "Wardrobe" | 2          | 1           | true
  books        | "Books"    | 2          | 1           | true
  toys         | "Toys"     | 1          | 1           | true
  plant        | "Plant"    | 1          | 1           | true
  cat          | "Cat"      | 1          | 1           | false
}

// Its width and height, to the nearest square.
pub fn Item.size_on(self, grid: Grid) -> (Int, Int) {
  (grid.converted(@width, :half_meter), grid.converted(@height, :half_meter))
}

// x and y are the top left corner of the floor that it stands on, however it's turned.
pub data Piece { key item: Item, x: Offset, y: Offset, turn: Turn = :upright }

pub fn Piece.block(self, grid: Grid) -> Block {
  (width, height) = @item.size_on(grid)
  match @turn {
    :upright | :about => Block(@x, @y, width, height)
    :right | :left => Block(@x, @y, height, width)
  }
}

// Anything can stand on the rug, and the cat can lie on anything.
pub fn Piece.bumps(self, other: Piece, grid: Grid) -> Bool {
  @item.is_solid and other.item.is_solid and @block(grid).overlaps(other.block(grid))
}

// This carries the upright item onto its block.
pub fn Piece.placement(self, grid: Grid) -> Placement {
  block = @block(grid)
  x = if @turn is :right | :about { block.right() } else { block.x }
  y = if @turn is :about | :left { block.bottom() } else { block.y }
  Placement(x, y, @turn)
}

// Where it stands once its floor has been laid like this.
pub fn Piece.carried(self, floor: Placement, grid: Grid) -> Piece {
  claim result.item == @item and Int(result.turn) == (Int(@turn) + Int(floor.turn)) % 4

  // Each square of the item is drawn just where the floor that was under it has gone.
  claim if @placement(grid) returns before {
    if result.placement(grid) returns after {
      every own: Square {
        if is_in_reach(own) { after.carry(own) == floor.carry(before.carry(own)) }
      }
    }
  }

  block = @block(grid)
  corners = [Square(block.x, block.y), Square(block.right() - 1, block.bottom() - 1)]
  landed = Block.around(corners.map(square => floor.carry(square)))
  Piece { item: @item, x: landed.x, y: landed.y, turn: @turn.plus(floor.turn) }
}

test "a piece is drawn on the floor that it takes up" {
  piece = Piece { item: :bed, x: 3, y: 5, turn: Turn.all[each(0..4)] }
  (grid, width, height) = each((Grid.half_meter, 2, 4), (Grid.one_foot, 3, 7))
  drawn = Block(0, 0, width, height).squares().map(square => piece.placement(grid).carry(square))
  expect Block.around(drawn) == piece.block(grid)
}
