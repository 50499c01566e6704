// The search's scratch copy of a floor, in a flat list that's quick to test and change. Nothing
// here is trusted, since all that it finds has to pass through `Packing`.
import ./floor { Floor }
import ./grid { Block, Square }
import ./packing { footprint }
import ./placement { Placement, Turn }
import ./room { Room }

// The room, turned one way about its origin.
pub type Stamp {
  pub readonly turn: Turn,
  pub readonly squares: List<Square>,
  bounds: Block,
  // How far along the board's cells each square is from the origin.
  steps: List<Int>,
}

// What a cell holds if it isn't free floor. A free one holds its space's number, from 1.
const blocked = 0

pub type Board {
  pub readonly bounds: Block,
  pub readonly room_span: Int,
  pub readonly copies: List<Placement>,
  // The turns that give different outlines. A square room has only one, since turning can't help.
  pub readonly useful_turns: List<Turn>,
  // The frame leaves a margin round the floor, so a copy near the edge needs no special case.
  frame: Block,
  stamps: List<Stamp>,
  bare_cells: List<Int>,
  cells: List<Int>,
}

pub fn Board.new(room: Room, floor: Floor) -> Board {
  (bounds, room_bounds) = (floor.bounds(), Block.around(room.squares))
  room_span = max(room_bounds.width, room_bounds.height)
  frame = bounds.grown(2 * room_span + 1)

  var cells = List.filled(frame.width * frame.height, blocked), numbers = Map<Int, Int>()
  for square, space in floor.spaces {
    next_number = numbers.size + 1
    cells[cell_at(frame, square.x, square.y)] = numbers.get_or_insert(space, next_number)
  }

  Board {
    bounds,
    room_span,
    copies: [],
    useful_turns: distinct_turns(room),
    frame,
    stamps: Turn.all.map(turn => stamp_of(room, turn, frame)),
    bare_cells: cells,
    cells,
  }
}

fn cell_at(frame: Block, x: Int, y: Int) -> Int { (y - frame.y) * frame.width + x - frame.x }

fn stamp_of(room: Room, turn: Turn, frame: Block) -> Stamp {
  squares = footprint(room, Placement(0, 0, turn))
  steps = squares.map(square => square.y * frame.width + square.x)
  Stamp { turn, bounds: Block.around(squares), squares, steps }
}

fn distinct_turns(room: Room) -> List<Turn> {
  var outlines = List<Room>(), turns = List<Turn>()
  for turn in Turn.all {
    outline = room.turned(turn)
    if outlines.has(outline) { continue }
    outlines.push(outline)
    turns.push(turn)
  }

  turns
}

pub fn Board.stamp(self, turn: Turn) -> read Stamp { @stamps[Int(turn)] }

pub fn Board.is_free(self, x: Int, y: Int) -> Bool { @cells[cell_at(@frame, x, y)] != blocked }

// Adds the copy if it fits. Its origin has to be within a room's span of the floor's bounds.
pub fn Board.add(edit self, placement: Placement) -> ignorable Bool {
  origin = cell_at(@frame, placement.x, placement.y)
  steps = @stamps[Int(placement.turn)].steps
  space = @cells[origin + steps[steps.size - 1]]
  if space == blocked or steps.any(step => @cells[origin + step] != space) { return false }
  for step in steps { @cells[origin + step] = blocked }
  @copies.push(placement)
  true
}

fn Board.free(edit self, placement: Placement) {
  origin = cell_at(@frame, placement.x, placement.y)
  for step in @stamps[Int(placement.turn)].steps {
    @cells[origin + step] = @bare_cells[origin + step]
  }
}

// Takes up the latest copies, until only `count` are left.
pub fn Board.truncate(edit self, count: Int) {
  while @copies.size > count and @copies.pop() is some(placement) { @free(placement) }
}

// Takes up every copy whose bounds reach into the window, and returns them.
pub fn Board.lift(edit self, window: Block) -> List<Placement> {
  var lifted = List<Placement>()
  for index in reverse 0..@copies.size {
    placement = @copies[index]
    bounds = @stamp(placement.turn).bounds
    if Block { ..bounds, x: bounds.x + placement.x, y: bounds.y + placement.y }.overlaps(window) {
      lifted.push(@copies.swap_remove(index))
    }
  }

  for placement in lifted { @free(placement) }
  lifted
}
