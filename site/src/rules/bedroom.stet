// The sketch of the remembered room. It may be unfinished, so `room` can fail.
import ./floor { Floor }
import ./furniture { Item, Piece }
import ./grid { Block, Grid, Square, in_reading_order, meter }
import ./overlay { Overlay, comes_back }
import ./placement { Placement, Turn }
import ./room { Flaw, Room, least_squares }
import ./stroke { Stroke }

// The paper is 7 m by 6 m, to the nearest square.
pub table paper_of(grid: Grid) -> Block {
  :half_meter => Block(0, 0, 14, 12)
  :one_foot   => Block(0, 0, 23, 20)
}

pub const widest_paper = paper_of(:one_foot)

// `waiting` has the items that belong in the room, but have nowhere to stand just now.
pub data Bedroom {
  squares: List<Square> = [],
  furniture: List<Piece> = [],
  waiting: List<Item> = [],
  grid: Grid = :half_meter,
}
  where squares.all(square => paper_of(grid).has(square))
    and Set.of(squares).size == squares.size
    and Set.of(furniture.map(piece => piece.item)).size == furniture.size

pub fn Bedroom.example() -> Bedroom {
  Bedroom {
    squares: Block(4, 2, 4, 2).squares() + Block(4, 4, 7, 5).squares(),
    furniture: [
      Piece { item: :rug, x: 6, y: 5 },
      Piece { item: :bed, x: 4, y: 2 },
      Piece { item: :desk, x: 9, y: 4, turn: :right },
      Piece { item: :wardrobe, x: 4, y: 7, turn: :left },
      Piece { item: :books, x: 6, y: 2 },
      Piece { item: :plant, x: 10, y: 8 },
      Piece { item: :cat, x: 7, y: 6 },
    ],
  }
}

pub fn Bedroom.paper(self) -> Block { paper_of(@grid) }

pub fn Bedroom.room(self) -> Room {
  if @squares.size < least_squares(@grid) { fail Flaw.too_small }
  Room(@squares)
}

pub fn Bedroom.whole_room(self) -> Room? {
  some(@room()) catch _ { none }
}

pub fn Bedroom.flaw(self) -> Flaw? {
  _ = @room() catch found { return found }
  none
}

pub fn Bedroom.bounds(self) -> Block { Block.around(@squares) }

pub fn Bedroom.add_floor(edit self, block: Block) {
  claim every square: Square {
    @squares.has(square)
      == ((old @squares).has(square) or (block.covers(square) and @paper().covers(square)))
  }

  @squares = @paper().squares().filter(square => @squares.has(square) or block.has(square))
  @refurnish()
}

pub fn Bedroom.cut_floor(edit self, block: Block) {
  claim every square: Square {
    @squares.has(square) == ((old @squares).has(square) and not block.covers(square))
  }

  @squares.retain(square => not block.has(square))
  @refurnish()
}

// Replaces the floor. The corner stays where it was if it can, and empty paper has it in the
// middle.
pub fn Bedroom.make_rectangle(edit self, width: Int, height: Int) {
  require 1 <= width <= @paper().width, 1 <= height <= @paper().height

  // The floor is a whole rectangle of just that size, wherever it's put.
  claim any corner: Square {
    every square: Square {
      @squares.has(square)
        == (0 <= square.x - corner.x < width and 0 <= square.y - corner.y < height)
    }
  }

  (paper, box) = (@paper(), @bounds())
  block = if @squares.is_empty() {
    Block((paper.width - width) / 2, (paper.height - height) / 2, width, height)
  } else {
    Block { ..box, width, height }.pushed_back_onto(paper)
  }

  @squares = block.squares()
  @refurnish()
  prove every square: Square { @squares.has(square) == block.covers(square) }
}

// Whether the later sketch's rows, from the top, are the earlier one's columns, read upward.
spec fn is_turned_right(earlier: Bedroom, later: Bedroom) -> Bool {
  (from, to) = (earlier.bounds(), later.bounds())
  later.squares.size == earlier.squares.size and every square in later.squares {
    any other in earlier.squares {
      other.x - from.x == square.y - to.y and other.y - from.y == to.x + to.width - 1 - square.x
    }
  }
}

// A quarter turn clockwise, or none if that would be too tall for the paper. The corner stays where
// it was if it can.
pub fn Bedroom.turned(self) -> Bedroom? {
  claim (result is none) == (@bounds().width > @paper().height)
  claim if result is some(after) {
    after.grid == @grid and after.waiting == @waiting and after.squares.size == @squares.size
  }

  claim if result is some(after) { is_turned_right(self, after) }
  claim if result is some(after) and not @squares.is_empty() {
    (box, paper) = (@bounds(), @paper())
    after.bounds().x == min(box.x, paper.width - box.height)
      and after.bounds().y == min(box.y, paper.height - box.width)
  }

  // One placement carries the whole floor, and `keeps_its_shape` says that none stretches or
  // mirrors.
  claim if result is some(after) {
    @turning().turn == :right
      and is_permutation(after.squares, @squares.map(square => @turning().carry(square)))
  }

  // The same one carries every piece, whose own claims say that it stays on its part of the floor.
  claim if result is some(after) {
    after.furniture == @furniture.map(piece => piece.carried(@turning(), @grid))
  }

  if @bounds().width > @paper().height { return none }
  turning = @turning()

  // The other edits leave the squares in reading order, and a new order would count as a change.
  squares = in_reading_order(@squares.map(square => turning.carry(square)))
  proof box_turns_too(@squares, turning, squares)
  Bedroom { ..self, squares, furniture: @furniture.map(piece => piece.carried(turning, @grid)) }
}

fn Bedroom.turning(self) -> Placement {
  // Nothing is turned off the paper.
  claim if @bounds().width <= @paper().height {
    every square in @squares { @paper().covers(result.carry(square)) }
  }

  box = @bounds()
  landing = Block { ..box, width: box.height, height: box.width }.pushed_back_onto(@paper())
  Placement.of_box(box, :right, Square(landing.x, landing.y))
}

proof fn box_turns_too(before: [Square], turning: Placement, after: [Square]) {
  require turning.turn == :right
  require every square in before { after.has(turning.carry(square)) }
  require every square in after {
    any other in before { turning.carry(other) == square }
  }

  spec from = Block.around(before)
  spec to = Block.around(after)
  claim if not before.is_empty() { to.y == turning.y + from.x }
  claim if not before.is_empty() { to.x == turning.x - from.y - from.height }
  claim if not before.is_empty() { to.x + to.width == turning.x - from.y }
}

// The same bedroom at its real size, on other squares.
pub fn Bedroom.redrawn(self, grid: Grid) -> Bedroom {
  claim result.grid == grid

  // The first claim lets a proof use the second, which would say nothing if those calls panicked.
  claim Floor.open(@squares) returns _ and Overlay(@bounds(), @grid, grid, paper_of(grid)) returns _
  claim if Overlay(@bounds(), @grid, grid, paper_of(grid)) returns overlay {
    if Floor.open(@squares) returns floor {
      if Floor.open(result.squares) returns redrawn { overlay.redraws(floor, redrawn) }
    }
  }

  overlay = Overlay(@bounds(), @grid, grid, paper_of(grid))
  squares = overlay.redraw(Floor.open(@squares)).spaces.keys()
  var bedroom = Bedroom { squares, waiting: @waiting, grid }

  // The large things are first in this order, so it's the small ones that make way. Anything would
  // sooner move a meter than turn.
  for piece in @furniture.sorted_by(it => Int(it.item)) {
    nearest = bedroom.spots_for(piece.item).min_by(spot => {
      drift = overlay.drift(piece.block(@grid), spot.block(grid))
      if spot.turn == piece.turn { drift } else { drift + meter }
    })

    match nearest {
      some(spot) => bedroom.furniture.push(spot)
      none => bedroom.waiting.push(piece.item)
    }
  }

  bedroom.refurnish()
  bedroom
}

// Going to one-foot squares and straight back neither changes the bedroom's outline nor moves it.
pub proof fn bedroom_comes_back(bedroom: Bedroom) {
  require bedroom.grid == :half_meter
  claim if bedroom.redrawn(:one_foot) returns in_feet {
    if in_feet.redrawn(:half_meter) returns again {
      if Floor.open(bedroom.squares) returns before {
        if Floor.open(again.squares) returns after { after.matches(before) }
      }
    }
  }

  if bedroom.redrawn(:one_foot) returns in_feet {
    if in_feet.redrawn(:half_meter) returns again {
      (paper, paper_in_feet) = (paper_of(:half_meter), paper_of(:one_foot))
      there = Overlay(bedroom.bounds(), :half_meter, :one_foot, paper_in_feet)
      back = Overlay(in_feet.bounds(), :one_foot, :half_meter, paper)
      (floor, between) = (Floor.open(bedroom.squares), Floor.open(in_feet.squares))
      comes_back(
        there,
        back,
        paper,
        paper_in_feet,
        floor,
        between,
        between,
        Floor.open(again.squares),
      )
    }
  }
}

pub fn Bedroom.has(self, item: Item) -> Bool {
  @waiting.has(item) or @furniture.any(piece => piece.item == item)
}

// Brings the item in, or takes it out if it's there.
pub fn Bedroom.toggle(edit self, item: Item) {
  claim @squares == old @squares

  if @has(item) {
    @furniture.retain(piece => piece.item != item)
    @waiting.retain(other => other != item)
  } else {
    @waiting.push(item)
  }

  @refurnish()
}

// A drag moves the topmost piece where it began, and a tap turns it. Either way the piece ends up
// on the nearest spot where it can stand.
pub fn Bedroom.arrange(edit self, stroke: Stroke) {
  claim @squares == old @squares

  under = @furniture.filter(piece => piece.block(@grid).has(stroke.from))
  held = copy under.max_by(piece => Int(piece.item)) else return
  aim = Square(held.x + stroke.to.x - stroke.from.x, held.y + stroke.to.y - stroke.from.y)
  quarter_turns = Int(held.turn) + if stroke.is_tap { 1 } else { 0 }
  nearest = @spots_for(held.item).min_by(
    spot => (
      (Int(spot.turn) - quarter_turns).floor_mod(4),
      (spot.x - aim.x).abs() + (spot.y - aim.y).abs(),
    )
  )
  moved = nearest else return
  @furniture = @furniture.map(piece => if piece.item == held.item { moved } else { piece })
  @refurnish()
}

// Takes up whatever has lost its floor, and then finds a spot for all that's waiting, if it can.
fn Bedroom.refurnish(edit self) {
  claim @squares == old @squares

  floor = Set.of(@squares)
  stranded = @furniture.filter(piece => not @can_stand(piece, floor))
  @furniture.retain(piece => not stranded.has(piece))
  for item in replace(edit @waiting, []) + stranded.map(piece => piece.item) {
    if @furniture.any(piece => piece.item == item) { continue }
    match @spots_for(item).min_by(piece => @awkwardness(piece)) {
      some(piece) => @furniture.push(piece)
      none => @waiting.push(item)
    }
  }
}

// `floor` has the bedroom's squares, as a set that's quick to search.
fn Bedroom.can_stand(self, piece: Piece, floor: Set<Square>) -> Bool {
  piece.block(@grid).squares().all(square => floor.has(square))
    and not @furniture.any(other => other.item != piece.item and other.bumps(piece, @grid))
}

fn Bedroom.spots_for(self, item: Item) -> List<Piece> {
  pieces = @squares.flat_map(at => Turn.all.map(turn => Piece { item, x: at.x, y: at.y, turn }))
  floor = Set.of(@squares)
  pieces.filter(piece => @can_stand(piece, floor))
}

// Solid things like to have their backs to a wall and to keep their distance, and the rest like the
// middle of the room.
fn Bedroom.awkwardness(self, piece: Piece) -> (Int, Int) {
  if not piece.item.is_solid { return (0, piece.block(@grid).distance_to(@bounds())) }
  behind = Block(0, -1, piece.item.size_on(@grid).0, 1).squares()
  distances = @furniture
    .filter(other => other.item.is_solid)
    .map(other => other.block(@grid).distance_to(piece.block(@grid)))
  (
    behind.count(square => @squares.has(piece.placement(@grid).carry(square))),
    -(distances.min() else 0),
  )
}
