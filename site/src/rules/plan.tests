import ./pictures { floor_of }

expect Plan(floor_of("aab .bb")) == Plan(floor_of("zzc .cc"))
expect Plan(floor_of("aab .bb")) != Plan(floor_of("aaa .aa"))

test "a plan keeps every square and every wall" (marks: List<(u8, u8)>) {
  var floor = Floor {}
  for (spot, space) in marks { floor.spaces[Square(spot % 5, spot / 5 % 4)] = space % 3 }
  plan = Plan(floor)
  restored = plan.floor()
  expect (plan.area(), plan.bounds()) == (floor.area(), floor.bounds())
  for square in Block(0, 0, 5, 4).squares() {
    expect restored.spaces.has(square) == floor.spaces.has(square)
    for next in square.neighbors() {
      expect restored.has_wall_between(square, next) == floor.has_wall_between(square, next)
    }
  }
}
