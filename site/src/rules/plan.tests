import ./pictures { floor_of }

expect Plan(floor_of("aab .bb")) == Plan(floor_of("zzc .cc"))
expect Plan(floor_of("aab .bb")) != Plan(floor_of("aaa .aa"))

test "a plan keeps every square and every wall" (marks: List<(u8, u8)>) {
  var floor = Floor {}
  for (spot, space) in marks { floor.spaces[Square(spot % 5, spot / 5 % 4)] = space % 3 }
  plan = Plan(floor)
  restored = plan.floor()
  expect (plan.area(), plan.bounds()) == (floor.area(), floor.bounds())
  for square in Block(0, 0, 5, 4).squares() {
    expect restored.spaces.has(square) == floor.spaces.has(square)
    for next in square.neighbors() {
      expect restored.has_wall_between(square, next) == floor.has_wall_between(square, next)
    }
  }
}

// Packings are filed by their plan, so a floor with two plans would lose its packing.
test "a floor has one plan, in whatever order it was laid and numbered" (marks: List<(u8, u8)>) {
  var floor = Floor {}, twin = Floor {}
  for (spot, space) in marks { floor.spaces[Square(spot % 5, spot / 5 % 4)] = space % 3 }
  for square in floor.spaces.keys().reversed() { twin.spaces[square] = 7 - floor.spaces[square] }
  expect Plan(twin) == Plan(floor)
}
