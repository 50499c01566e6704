// Patterns in which two copies of a room repeat without end. A sweep only sees the next square, so
// on a big field it misses ways that an odd outline could interlock. These find them.
import ./board { Board, Stamp }
import ./grid { Block, Square }
import ./outline { blocks_of, runs_of }
import ./placement { Placement, Turn }

// How many of the tightest patterns to find for each pair of turns.
const patterns_wanted = 6

// The pattern repeats like a brick wall, with each course shifted along from the one above.
data Brick { width: Int, height: Int, shift: Int }

// Which square of its brick this one is. If two squares have the same answer, their repeats
// collide.
fn Brick.spot(self, x: Int, y: Int) -> Int {
  course = y.floor_div(@height)
  (y - course * @height) * @width + (x - course * @shift).floor_mod(@width)
}

fn bricks_of_area(area: Int) -> List<Brick> {
  var bricks = List<Brick>()
  for width in 1..=area {
    if area % width != 0 { continue }
    for shift in 0..width { bricks.push(Brick { width, height: area / width, shift }) }
  }

  bricks
}

pub type Wallpaper { brick: Brick, copies: List<Placement> }

// The squares that each pair of copies uses up.
pub fn Wallpaper.area(self) -> Int { @brick.width * @brick.height }

// Adds every copy of the pattern that fits, with a brick's corner at `start`.
pub fn Wallpaper.hang(self, edit board: Board, start: Square) {
  reach = board.bounds.grown(board.room_span)
  for member in @copies {
    (origin_x, origin_y) = (start.x + member.x, start.y + member.y)
    top = reach.y + (origin_y - reach.y).floor_mod(@brick.height)
    for y in top..reach.bottom() by @brick.height {
      shift = (y - origin_y) / @brick.height * @brick.shift
      left = reach.x + (origin_x + shift - reach.x).floor_mod(@brick.width)
      for x in left..reach.right() by @brick.width { board.add(Placement(x, y, member.turn)) }
    }
  }
}

// The tightest patterns come first.
pub fn wallpapers_for(board: Board) -> List<Wallpaper> {
  covered = 2 * board.stamp(:upright).squares.size

  // It gives up on patterns that waste over a third of the floor, which take seconds to find.
  (upright, right) = (board.stamp(:upright), board.stamp(:right))
  same = tightest(upright, upright, covered, covered * 3 / 2)
  opposed = tightest(upright, board.stamp(:about), covered, covered * 3 / 2)
  var found = same + opposed

  // A pattern is just as tight on its side, so only that one area has to be tried.
  for (best, second) in [(same.first(), Turn.right), (opposed.first(), Turn.left)] {
    area = best?.area() else continue
    found.append(tightest(right, board.stamp(second), area, area))
  }

  found.sorted_by(wallpaper => wallpaper.area())
}

// The second is the first again or its half turn, so it clears its own repeats whenever the first
// does.
fn tightest(first: Stamp, second: Stamp, least_area: Int, most_area: Int) -> List<Wallpaper> {
  // A move and its opposite both collide or both don't, so those that go forward are enough.
  with_itself = runs_of(collisions(first, first).filter(it => (it.y, it.x) > (0, 0)))
  with_second = runs_of(collisions(first, second))

  var found = List<Wallpaper>()
  for area in least_area..=most_area {
    for brick in bricks_of_area(area) {
      if found.size == patterns_wanted { break }
      if with_itself.any(run => brick.has_corner_in(run)) { continue }
      if brick.first_gap(with_second) is some(gap) {
        copies: List<Placement> = [
          Placement(0, 0, first.turn),
          Placement(gap.x, gap.y, second.turn),
        ]
        found.push(Wallpaper { brick, copies })
      }
    }

    if not found.is_empty() { break }
  }

  found
}

// Every move that would put part of `moved` on `fixed`. These make only a few runs, so a brick is
// far quicker to try against them than against the room's squares.
fn collisions(fixed: Stamp, moved: Stamp) -> List<Square> {
  var moves = Set<Square>()
  moved_blocks = blocks_of(moved.squares)
  for a in blocks_of(fixed.squares) {
    for b in moved_blocks {
      corners = [
        Square(a.x - b.right() + 1, a.y - b.bottom() + 1),
        Square(a.right() - 1 - b.x, a.bottom() - 1 - b.y),
      ]
      for square in Block.around(corners).squares() { moves.add(square) }
    }
  }

  moves.keys()
}

// Whether the top left corner of one of the wall's bricks is in this run.
fn Brick.has_corner_in(self, run: Block) -> Bool {
  run.y % @height == 0 and (run.y / @height * @shift - run.x).floor_mod(@width) < run.width
}

// The brick's first square that no repeat of these runs covers.
fn Brick.first_gap(self, runs: [Block]) -> Square? {
  // These are spots, from the first to just past the last. A run that leaves the brick on the right
  // comes back in on the left.
  var stretches = List<(Int, Int)>()
  for run in runs {
    start = @spot(run.x, run.y)
    (end, row_end) = (start + min(run.width, @width), start - start % @width + @width)
    stretches.push((start, min(end, row_end)))
    if end > row_end { stretches.push((row_end - @width, end - @width)) }
  }

  stretches.sort_by(stretch => stretch.0)
  var gap = 0
  for (start, end) in stretches {
    if start > gap { break }
    gap = max(gap, end)
  }

  if gap < @width * @height { Square(gap % @width, gap / @width) } else { none }
}
