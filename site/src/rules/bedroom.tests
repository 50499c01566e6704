test "furniture waits while there's no floor, and comes back with it" {
  var bedroom = Bedroom.example()
  bedroom.cut_floor(paper)
  expect (bedroom.squares.size, bedroom.furniture.size, bedroom.waiting.size) == (0, 0, 7)
  bedroom.add_floor(Block(-5, -5, 12, 12))
  expect (bedroom.squares.size, bedroom.furniture.size, bedroom.waiting.size) == (49, 7, 0)
}

test "cutting a corner moves only what stood on it" {
  var bedroom = Bedroom.example()
  bedroom.cut_floor(Block(10, 8, 1, 1))
  moved = bedroom.furniture.filter(piece => not Bedroom.example().furniture.has(piece))
  expect moved.map(piece => piece.item) == [:plant]
}
