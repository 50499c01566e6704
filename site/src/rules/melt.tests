import ./grid { Block }
import ./pictures { open_floor, plain_room }
import ./placement { Placement }

test "a room at the top falls straight to the bottom, and the leftover rises" {
  packing = Packing(plain_room(4, 2), open_floor(4, 3), [Placement(0, 0, :upright)])
  melt = Melt(packing)
  expect melt.spare == Block(0, 0, 4, 1).squares()
  expect grains(packing.covered, melt.pool).count(it => it.to == it.from.moved(0, 1)) == 8
  expect grains(packing.leftover, melt.spare).count(it => it.to == it.from.moved(0, -2)) == 4
}

expect every_other_room(Block(0, 0, 7, 1).squares(), 2).map(square => square.x) == [2, 3, 6]
