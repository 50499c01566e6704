import ./floor { Floor }
import ./grid { Square }
import ./pictures { floor_of, open_floor, plain_room, room_of }
import ./room { Room }

fn packed(room: Room, floor: Floor) -> Packing {
  proposal = propose(Packing(room, floor, []), 0)
  packing = Packing(room, floor, proposal.copies)
  expect packing.copies == proposal.copies
  packing
}

fn turned(packing: Packing) -> Int { packing.copies.count(it => it.turn != :upright) }

test "no copy is turned if upright rows do as well" {
  packing = packed(plain_room(4, 2), open_floor(9, 9))
  expect (packing.copies.size, turned(packing)) == (8, 0)
}

test "a room that only fits sideways is turned" {
  packing = packed(plain_room(4, 2), open_floor(2, 9))
  expect (packing.copies.size, turned(packing)) == (2, 2)
}

test "it finds the pinwheel that rows would miss" {
  expect packed(plain_room(4, 3), open_floor(7, 7)).copies.size == 4
}

test "L-shaped rooms nest" {
  expect packed(room_of("##.. ##.. #### ####"), open_floor(12, 8)).leftover.is_empty()
}

test "crosses interlock on a big floor, where rows of them would cover barely half" {
  cross = room_of("..##.. ..##.. ###### ###### ..##.. ..##..")
  expect packed(cross, open_floor(100, 100)).covered.size >= 9000
}

test "a hollow room, which has no tight pattern, is still packed" {
  hollow = room_of("###### #....# #....# #....# #....# ######")
  expect packed(hollow, open_floor(13, 13)).copies.size == 4
}

test "each space is packed by itself" {
  expect packed(plain_room(4, 2), floor_of("aaaaaabbbbbb aaaaaabbbbbb")).copies.size == 2
}

test "a floor that's too narrow, or isn't there, gets no copies" {
  expect packed(plain_room(3, 3), open_floor(each(0, 2), 20)).copies.is_empty()
}

test "every copy that's proposed fits, on any floor" (seed: u16) {
  var rng = random.new(seed), floor = open_floor(12, 10)
  floor.lay(Block(rng.below(12) - 4, rng.below(10) - 4, 6, 7), 1)
  for _ in 0..4 {
    floor.spaces.swap_remove(Square(rng.below(12), rng.below(10)))
  }

  expect packed(room_of("###. #### .#.."), floor).copies.size > 0
}
