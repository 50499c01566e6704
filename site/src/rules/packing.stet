// Copies of a room on a floor. Every packing that the page draws or counts is a value of this type,
// so whatever proposed its copies, it keeps the claims below.
import ./floor { Floor }
import ./grid { Square }
import ./outline { has_wall_above, has_wall_left_of, walls_of }
import ./placement { Placement }
import ./room { Room }

part packing_lemmas

pub fn footprint(room: Room, placement: Placement) -> List<Square> {
  claim result.all_distinct(square => square)

  room.squares.map(square => placement.carry(square))
}

spec fn is_within_walls(room: Room, placement: Placement, floor: Floor) -> Bool {
  every one in room.squares {
    floor.spaces.has(placement.carry(one)) and every other in room.squares {
      floor.spaces.get(placement.carry(one)) == floor.spaces.get(placement.carry(other))
    }
  }
}

spec fn squares_under(room: Room, copies: [Placement]) -> [Square] {
  copies.flat_map(placement => room.squares.map(square => placement.carry(square)))
}

spec fn are_apart(room: Room, copies: [Placement]) -> Bool {
  squares_under(room, copies).all_distinct(square => square)
}

spec fn those_within_walls(room: Room, copies: [Placement], floor: Floor) -> [Placement] {
  copies.filter(placement => is_within_walls(room, placement, floor))
}

pub spec fn all_fit(room: Room, copies: [Placement], floor: Floor) -> Bool {
  copies.all(placement => is_within_walls(room, placement, floor)) and are_apart(room, copies)
}

// Whether each copy of `part` lies inside the copy of `room` that has the same position in its
// list.
spec fn are_inside(part: Room, parts: [Placement], room: Room, copies: [Placement]) -> Bool {
  parts.size == copies.size and every at in 0..copies.size {
    every square in part.squares {
      any other in room.squares { parts[at].carry(square) == copies[at].carry(other) }
    }
  }
}

pub type Packing {
  pub readonly room: Room,
  pub readonly floor: Floor,
  pub readonly copies: List<Placement>,
  pub readonly covered: List<Square>,
  pub readonly leftover: List<Square>,
}
  // No copy crosses a wall.
  claim every placement in @copies { is_within_walls(@room, placement, @floor) }
  // No square is under two copies.
  claim @covered == squares_under(@room, @copies)
  claim @covered.all_distinct(square => square)
  // The leftover squares are the rest of the floor, and the sums come out exactly.
  claim @leftover == @floor.spaces.keys().filter(square => not @covered.has(square))
  claim @covered.size == @copies.size * @room.squares.size
  claim @covered.size + @leftover.size == @floor.spaces.size

// Lays the proposed copies in order, and leaves out any that doesn't fit.
pub fn Packing.new(take room: Room, take floor: Floor, proposed: [Placement]) -> Packing {
  claim identical(result.room, room) and identical(result.floor, floor)
  claim result.copies.size <= proposed.size
  claim result.copies.size <= those_within_walls(room, proposed, floor).size
  claim if result.copies.size == proposed.size { result.copies == proposed }
  claim if all_fit(room, proposed, floor) { result.copies == proposed }
  claim if are_apart(room, proposed) { result.copies == those_within_walls(room, proposed, floor) }

  var copies = List<Placement>(), cover = Cover {}
  for at, placement in proposed {
    invariant cover.squares == squares_under(room, copies)
    invariant every square in cover.squares { floor.spaces.has(square) }
    invariant copies.size <= those_within_walls(room, proposed[..at], floor).size
    invariant if copies.size == at { copies == proposed[..at] }
    invariant if all_fit(room, proposed, floor) { copies == proposed[..at] }
    invariant every square in cover.squares { squares_under(room, proposed[..at]).has(square) }
    invariant if are_apart(room, proposed) {
      copies == those_within_walls(room, proposed[..at], floor)
    }

    proof is_apart_from_earlier(room, proposed, at)
    if is_in_one_space(room, placement, floor) and cover.add(footprint(room, placement)) {
      copies.push(placement)
    }
  }

  leftover = floor.spaces.keys().filter(square => not cover.taken.has(square))
  proof splits_exactly(floor.spaces.keys(), cover.squares)
  Packing { room, floor, copies, covered: cover.squares, leftover }
}

// The squares that are covered so far, both in order and as a set that's quick to search.
type Cover { squares: List<Square> = [], taken: Set<Square> = Set() }
  claim @squares.all_distinct(square => square)
  claim every square: Square { @taken.has(square) == @squares.has(square) }

// Adds the squares, unless one of them is covered already.
fn Cover.add(edit self, more: [Square]) -> Bool {
  proved require more.all_distinct(square => square)
  claim result == (old @squares + more).all_distinct(square => square)
  claim @squares == if result { old @squares + more } else { old @squares }

  if more.any(square => @taken.has(square)) { return false }
  for square in more {
    @squares.push(square)
    @taken.add(square)
  }

  true
}

fn is_in_one_space(room: Room, placement: Placement, floor: Floor) -> Bool {
  claim result == is_within_walls(room, placement, floor)

  space = floor.spaces.get(placement.carry(room.squares[0])) else return false
  room.squares.all(square => floor.spaces.get(placement.carry(square)) == space)
}

// Takes the proposal if more of its copies fit than this packing has. A tie changes nothing.
pub fn Packing.keep_better(edit self, proposed: [Placement]) {
  claim @room == old @room and @floor == old @floor
  claim @copies.size > old @copies.size or identical(self, old self)
  claim if all_fit(old @room, proposed, old @floor) { @copies.size >= proposed.size }

  // So copies from another floor cost no more than those that this floor's walls run into.
  claim if are_apart(old @room, proposed) {
    @copies.size >= those_within_walls(old @room, proposed, old @floor).size
  }

  if proposed.size <= @copies.size { return }
  rival = Packing(@room, @floor, proposed)
  if rival.copies.size > @copies.size { self = rival }
}

// How many of these copies would stay, if they were laid on this packing's floor instead.
pub fn Packing.count_fitting(self, proposed: [Placement]) -> Int {
  claim result <= proposed.size
  claim (result == proposed.size) == all_fit(@room, proposed, @floor)
  claim result <= those_within_walls(@room, proposed, @floor).size
  claim result * @room.squares.size <= @floor.spaces.size
  claim if are_apart(@room, proposed) { result == those_within_walls(@room, proposed, @floor).size }

  Packing(@room, @floor, proposed).copies.size
}

// How many whole rooms the floor's area would hold, if their shape didn't matter.
pub fn Packing.ceiling(self) -> Int { @floor.area() / @room.area() }

// Whether the area proves that no packing has more copies.
pub fn Packing.is_maximum(self) -> Bool {
  claim result == (@copies.size == @ceiling())

  @leftover.size < @room.area()
}

// None of the walls that are drawn runs between two squares of a copy.
pub proof fn no_wall_runs_through(
  packing: Packing,
  placement: Placement,
  one: Square,
  other: Square,
) {
  require packing.copies.has(placement)
  require packing.room.squares.has(one), packing.room.squares.has(other)

  spec a = placement.carry(one)
  spec b = placement.carry(other)
  claim if walls_of(packing.floor) returns walls {
    not (a.is_above(b) and has_wall_above(b, walls))
      and not (a.is_left_of(b) and has_wall_left_of(b, walls))
  }
}

// Whatever lies inside a packing's copies, one to each, fits its floor too.
pub proof fn fits_inside(packing: Packing, part: Room, parts: [Placement]) {
  require are_inside(part, parts, packing.room, packing.copies)
  claim all_fit(part, parts, packing.floor)

  stays_apart(part, parts, packing.room, packing.copies)
}

pub proof fn nothing_beats_the_ceiling(packing: Packing, rival: Packing) {
  require rival.room == packing.room, rival.floor == packing.floor
  claim rival.copies.size <= packing.ceiling()
}
