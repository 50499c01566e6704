expect Block.around([Square(4, -1), Square(2, 3)]) == Block(2, -1, 3, 5)
expect Block.around([]).squares().is_empty()
expect Block(1, 5, 2, 2).squares() == [Square(1, 5), Square(2, 5), Square(1, 6), Square(2, 6)]
expect Block(0, 0, 2, 3).grown(1) == Block(-1, -1, 4, 5)

test "two blocks share just the squares that are in both" {
  fixed = Block(0, 0, 3, 2)
  other = Block(each(-3..5), each(-3..4), 2, 2)
  shared = other.squares().filter(square => fixed.has(square))
  expect other.within(fixed).squares() == shared
  expect other.overlaps(fixed) == not shared.is_empty()
  expect fixed.holds(other) == (shared.size == 4)
}

expect in_reading_order([Square(0, 1), Square(2, 0), Square(-1, 1), Square(1, 0)])
  == [Square(1, 0), Square(2, 0), Square(-1, 1), Square(0, 1)]
