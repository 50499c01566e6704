import ./pictures { floor_of }
import ./plan { Patch }

fn gives(work: Work, before: Str, from: (Int, Int), to: (Int, Int), after: Str) -> Bool {
  stroke = Stroke { from: Square(from.0, from.1), to: Square(to.0, to.1) }
  work.done_on(Plan(floor_of(before)), stroke, :half_meter) == Plan(floor_of(after))
}

expect gives(:add, "aab aab", (4, 0), (3, 0), "aabbb aab")
expect gives(:add, "aab aab", (2, 1), (0, 1), "aab bbb")
expect gives(:add, "aab aab", (2, 2), (2, 1), "aab aab ..b")
expect gives(:add, "aa", (3, 0), (4, 0), "aa.bb")
expect gives(:add, "aabb aabb aabb", (1, 1), (2, 1), "aabb aaab aabb")
expect gives(:wall_off, "aaa aaa", (1, 1), (3, 1), "aaa abbb")
expect gives(:cut, "aab aab", (2, 0), (1, 0), "a.. aab")

test "walling off makes a wall, whatever number a saved space has" {
  saved = Plan { patches: [Patch { block: Block(0, 0, 2, 1), space: each(-1, 0, 1) }] }
  expect Work.wall_off.done_on(saved, Stroke.tap(Square(1, 0)), :half_meter) == Plan(floor_of("ab"))
}

test "nothing is built off the site" {
  (grid, width) = each((Grid.half_meter, 260), (Grid.one_foot, 427))
  stroke = Stroke { from: Square(-50, 0), to: Square(500, 0) }
  expect Work.add.done_on(Plan(floor_of("a")), stroke, grid).area() == width
}
