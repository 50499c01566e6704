// The simplest way to pack: go over the floor a line at a time, and put a copy on each free square
// that will take one.
import random { Rng }
import ./board { Board }
import ./grid { Block, Square }
import ./placement { Placement, Turn }

pub data Sweep {
  // The turns to try on each square, in order.
  turns: List<Turn>,
  is_by_columns: Bool = false,
  is_leftward: Bool = false,
  is_upward: Bool = false,
}

pub fn Sweep.at_random(board: Board, edit rng: Rng) -> Sweep {
  var turns = board.useful_turns
  rng.shuffle(edit turns)
  Sweep {
    turns,
    is_by_columns: rng.chance(0.5),
    is_leftward: rng.chance(0.5),
    is_upward: rng.chance(0.5),
  }
}

// Which of these squares the sweep comes to first.
fn Sweep.first_of(self, squares: [Square]) -> Square {
  first = squares.min_by(square => {
    x = if @is_leftward { -square.x } else { square.x }
    y = if @is_upward { -square.y } else { square.y }
    if @is_by_columns { (x, y) } else { (y, x) }
  })

  first else panic("a room has squares")
}

// Each new copy starts in the window, and may reach out of it.
pub fn Sweep.fill(self, edit board: Board, wanted: Block) {
  window = wanted.within(board.bounds)
  leads = @turns.map(turn => @first_of(board.stamp(turn).squares))
  (lines, length) = if @is_by_columns {
    (window.width, window.height)
  } else {
    (window.height, window.width)
  }

  for line in 0..lines {
    for along in 0..length {
      (across, down) = if @is_by_columns { (line, along) } else { (along, line) }
      x = if @is_leftward { window.right() - 1 - across } else { window.x + across }
      y = if @is_upward { window.bottom() - 1 - down } else { window.y + down }
      if not board.is_free(x, y) { continue }
      for index, lead in leads {
        if board.add(Placement(x - lead.x, y - lead.y, @turns[index])) { break }
      }
    }
  }
}
