import ./pictures { floor_of, open_floor, plain_room, room_of }

fn upright(x: Int, y: Int) -> Placement { Placement(x, y, :upright) }

test "a copy that overlaps another or leaves the floor is left out" {
  proposed = [upright(0, 0), upright(3, 1), upright(5, 0), upright(4, 0), upright(0, -1)]
  packing = Packing(plain_room(4, 2), open_floor(8, 3), proposed)
  expect packing.copies == [upright(0, 0), upright(4, 0)]
  expect (packing.covered.size, packing.leftover.size) == (16, 8)
}

test "a copy can't straddle an inside wall" {
  floor = floor_of("aaabbbb aaabbbb")
  expect Packing(plain_room(4, 2), floor, [upright(0, 0), upright(3, 0)]).copies == [upright(3, 0)]
}

test "outlines may nest, though their bounds overlap" {
  proposed = [upright(0, 0), Placement(4, 4, :about)]
  packing = Packing(room_of("###. ###. #... #..."), open_floor(4, 4), proposed)
  expect packing.copies.size == 2 and packing.leftover.is_empty()
}

test "it's the maximum only when less than a room is left" {
  room = plain_room(4, 2)
  expect Packing(room, open_floor(5, 3), [upright(0, 0)]).is_maximum()

  // No second copy fits here either, but the area doesn't show that.
  expect not Packing(room, floor_of("aaaaaaaaaaaa aaaa"), [upright(0, 0)]).is_maximum()
}

test "only a proposal in which more copies fit replaces a packing" {
  var packing = Packing(plain_room(4, 2), open_floor(8, 3), [upright(2, 0)])
  packing.keep_better([upright(0, 0)])
  packing.keep_better([upright(0, 0), upright(1, 0), upright(9, 9)])
  expect packing.copies == [upright(2, 0)]
  packing.keep_better([upright(0, 1), upright(4, 0)])
  expect packing.copies == [upright(0, 1), upright(4, 0)]
}
