// The sketch of the remembered room. It may be unfinished, so `room` can fail.
import ./furniture { Piece }
import ./grid { Block, Square }
import ./room { Room }

// The paper is 7 m by 6 m.
pub const paper = Block(0, 0, 14, 12)

pub data Bedroom { squares: List<Square> = [], furniture: List<Piece> = [] }
  where squares.all(square => paper.has(square))

pub fn Bedroom.example() -> Bedroom {
  Bedroom {
    squares: Block(4, 2, 4, 2).squares() + Block(4, 4, 7, 5).squares(),
    furniture: [
      Piece { item: :rug, x: 6, y: 5 },
      Piece { item: :bed, x: 4, y: 2 },
      Piece { item: :desk, x: 9, y: 4, turn: :right },
      Piece { item: :wardrobe, x: 4, y: 7, turn: :left },
      Piece { item: :books, x: 6, y: 2 },
      Piece { item: :plant, x: 10, y: 8 },
      Piece { item: :cat, x: 7, y: 6 },
    ],
  }
}

pub fn Bedroom.room(self) -> Room { Room(@squares) }

pub fn Bedroom.bounds(self) -> Block { Block.around(@squares) }
