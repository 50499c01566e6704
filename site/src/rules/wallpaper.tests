import random
import ./pictures { open_floor, room_of }
import ./room { Room }

test "an outline that can tile leaves no gap, away from the walls" {
  room = room_of(
    each(
      "..##.. ..##.. ###### ###### ..##.. ..##..",
      "##### ####. ##... #....",
      "####.. ####.. ###### ###### ######",
    )
  )
  var board = Board(room, open_floor(40, 40))
  best = wallpapers_for(board)[0]
  expect best.area() == 2 * room.area()
  best.hang(edit board, Square(3, 5))
  expect not Block(6, 6, 28, 28).squares().any(square => board.is_free(square.x, square.y))
}

test "a ring can't fill its own hole" {
  expect wallpapers_for(Board(room_of("### #.# ###"), open_floor(9, 9)))[0].area() == 18
}

// Tries each square of the brick for the second copy, and looks at every square of both.
fn slowly_paired(brick: Brick, first: Stamp, second: Stamp) -> Wallpaper? {
  for at in Block(0, 0, brick.width, brick.height).squares() {
    squares = first.squares + second.squares.map(square => square.moved(at.x, at.y))
    if Set.of(squares.map(square => brick.spot(square.x, square.y))).size == squares.size {
      copies: List<Placement> = [Placement(0, 0, first.turn), Placement(at.x, at.y, second.turn)]
      return Wallpaper { brick, copies }
    }
  }

  none
}

fn slow_wallpapers_for(board: Board, room_area: Int) -> List<Wallpaper> {
  pairs: List<(Turn, Turn)> = [
    (:upright, :upright), (:upright, :about), (:right, :right), (:right, :left),
  ]
  var found = List<Wallpaper>()
  for (first, second) in pairs {
    for area in 2 * room_area..=3 * room_area {
      all = bricks_of_area(area)
        .filter_map(brick => slowly_paired(brick, board.stamp(first), board.stamp(second)))
      found.extend(all[..min(all.size, patterns_wanted)])
      if not all.is_empty() { break }
    }
  }

  found.sorted_by(wallpaper => wallpaper.area())
}

test "it finds the same patterns as trying every square would" (seed: u32) {
  var rng = random.new(seed), squares: List<Square> = [Square(0, 0)]
  for _ in 0..7 + rng.below(6) {
    edge = squares.flat_map(it => it.neighbors()).filter(it => not squares.has(it))
    squares.push(edge[rng.below(edge.size)])
  }

  board = Board(Room(squares), open_floor(1, 1))
  expect wallpapers_for(board) == slow_wallpapers_for(board, squares.size)
}
