// Patterns in which two copies of a room repeat without end. A sweep only sees the next square, so
// on a big field it misses ways that an odd outline could interlock. These find them.
import ./board { Board, Stamp }
import ./grid { Square }
import ./placement { Placement, Turn }

// How many of the tightest patterns to find for each pair of turns.
const patterns_wanted = 6

// The pattern repeats like a brick wall, with each course shifted along from the one above.
data Brick { width: Int, height: Int, shift: Int }

// Which square of its brick this one is. If two squares have the same answer, their repeats
// collide.
fn Brick.spot(self, x: Int, y: Int) -> Int {
  course = y.floor_div(@height)
  (y - course * @height) * @width + (x - course * @shift).floor_mod(@width)
}

fn bricks_of_area(area: Int) -> List<Brick> {
  var bricks = List<Brick>()
  for width in 1..=area {
    if area % width != 0 { continue }
    for shift in 0..width { bricks.push(Brick { width, height: area / width, shift }) }
  }

  bricks
}

pub type Wallpaper { brick: Brick, copies: List<Placement> }

// The squares that each pair of copies uses up.
pub fn Wallpaper.area(self) -> Int { @brick.width * @brick.height }

// Adds every copy of the pattern that fits, with a brick's corner at `start`.
pub fn Wallpaper.hang(self, edit board: Board, start: Square) {
  reach = board.bounds.grown(board.room_span)
  for member in @copies {
    (origin_x, origin_y) = (start.x + member.x, start.y + member.y)
    top = reach.y + (origin_y - reach.y).floor_mod(@brick.height)
    for y in top..reach.bottom() by @brick.height {
      shift = (y - origin_y) / @brick.height * @brick.shift
      left = reach.x + (origin_x + shift - reach.x).floor_mod(@brick.width)
      for x in left..reach.right() by @brick.width { board.add(Placement(x, y, member.turn)) }
    }
  }
}

// The tightest patterns come first.
pub fn wallpapers_for(board: Board) -> List<Wallpaper> {
  pairs: List<(Turn, Turn)> = [
    (:upright, :upright), (:upright, :about), (:right, :right), (:right, :left),
  ]
  found = pairs.flat_map(((first, second)) => tightest(board.stamp(first), board.stamp(second)))
  found.sorted_by(wallpaper => wallpaper.area())
}

// It gives up on patterns that waste over a third of the floor, which take seconds to find.
fn tightest(first: Stamp, second: Stamp) -> List<Wallpaper> {
  covered = first.squares.size + second.squares.size
  var found = List<Wallpaper>()
  for area in covered..=covered * 3 / 2 {
    for brick in bricks_of_area(area) {
      if found.size < patterns_wanted and pair_up(brick, first, second) is some(partner) {
        found.push(Wallpaper { brick, copies: [Placement(0, 0, first.turn), partner] })
      }
    }

    if not found.is_empty() { break }
  }

  found
}

// Where the second copy can go in this brick, if the first is at its corner. The second is the
// first again or its half turn, so it clears its own repeats whenever the first does.
fn pair_up(brick: Brick, first: Stamp, second: Stamp) -> Placement? {
  var is_taken = List.filled(brick.width * brick.height, false)
  for square in first.squares {
    if replace(edit is_taken[brick.spot(square.x, square.y)], true) { return none }
  }

  for y in 0..brick.height {
    for x in 0..brick.width {
      if second.squares.all(square => not is_taken[brick.spot(square.x + x, square.y + y)]) {
        return Placement(x, y, second.turn)
      }
    }
  }

  none
}
