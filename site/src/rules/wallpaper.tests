import ./grid { Block }
import ./pictures { open_floor, room_of }

test "an outline that can tile leaves no gap, away from the walls" {
  room = room_of(
    each(
      "..##.. ..##.. ###### ###### ..##.. ..##..",
      "##### ####. ##... #....",
      "####.. ####.. ###### ###### ######",
    )
  )
  var board = Board(room, open_floor(40, 40))
  best = wallpapers_for(board)[0]
  expect best.area() == 2 * room.area()
  best.hang(edit board, Square(3, 5))
  expect not Block(6, 6, 28, 28).squares().any(square => board.is_free(square.x, square.y))
}

test "a ring can't fill its own hole" {
  expect wallpapers_for(Board(room_of("### #.# ###"), open_floor(9, 9)))[0].area() == 18
}
