import ./pictures { by_rows, floor_of }

expect blocks_of(floor_of("##. ##. ###").spaces.keys()) == [Block(0, 0, 2, 2), Block(0, 2, 3, 1)]

test "blocks hold each square once, and nothing else" (spots: Set<u8>) {
  squares = spots.keys().sorted().map(spot => Square(spot % 4, spot / 4))
  held = blocks_of(squares.reversed()).flat_map(block => block.squares())
  expect by_rows(held) == squares
}

test "walls go round the floor and between its spaces" {
  expect walls_of(floor_of("aab aab")) == [
    Block(0, 0, 3, 0), Block(0, 2, 3, 0), Block(0, 0, 0, 2), Block(2, 0, 0, 2), Block(3, 0, 0, 2),
  ]
}
