// How a bedroom lies inside the one before it, as it does after any cuts, turns and moves. Each
// copy can then stay put.
import ./bedroom { Bedroom, widest_paper }
import ./packing { Packing, all_fit, fits_inside }
import ./placement { Placement, Turn }
import ./plan { widest_site }
import ./room { Room }

// A room's squares are counted from its own corner, which a cut from the left or the top moves.
// `inside` is how the new room lies in the room as it was. It may fill all of it.
pub type Nesting { pub readonly before: Room, pub readonly after: Room, inside: Placement }
  claim every square in @after.squares { @before.squares.has(@inside.carry(square)) }
  claim every square in @after.squares { widest_paper.covers(square) }
  claim every square in @before.squares { widest_paper.covers(square) }

spec fn lies_in(part: Room, placement: Placement, room: Room) -> Bool {
  every square in part.squares { room.squares.has(placement.carry(square)) }
}

// Returns none unless both are whole and on one grid, and the second fits inside the first.
pub fn Nesting.between(earlier: Bedroom, later: Bedroom) -> Nesting? {
  claim if earlier.room() returns before {
    if later.room() returns after {
      match result {
        some(nesting) =>
          earlier.grid == later.grid and nesting.before == before and nesting.after == after
        none => earlier.grid != later.grid
          or every placement: Placement { not lies_in(after, placement, before) }
      }
    }
  }

  if earlier.grid != later.grid { return none }
  before = earlier.room() catch _ { return none }
  after = later.room() catch _ { return none }
  if not later.squares.all(square => earlier.squares.has(square)) {
    return Nesting.of_rooms(before, after)
  }

  // Where the paper shows which squares were cut, each copy loses just those.
  (from, to) = (earlier.bounds(), later.bounds())
  Nesting { before, after, inside: Placement(to.x - from.x, to.y - from.y, :upright) }
}

fn is_on_paper(room: Room) -> Bool { room.squares.all(square => widest_paper.has(square)) }

// Returns none unless both can be drawn on a paper, and the second fits inside the first.
pub fn Nesting.of_rooms(before: Room, after: Room) -> Nesting? {
  claim match result {
    some(nesting) => nesting.before == before and nesting.after == after
    none => not is_on_paper(before)
      or not is_on_paper(after)
      or every placement: Placement { not lies_in(after, placement, before) }
  }

  if not is_on_paper(before) or not is_on_paper(after) { return none }

  // Left goes before right since it undoes Turn it, so a rectangle's furniture stays put in each
  // copy too.
  turns = [Turn.upright, :left, :right, :about]
  for at, turn in turns {
    invariant every placement: Placement {
      if turns[..at].has(placement.turn) { not lies_in(after, placement, before) }
    }

    if lay_inside(after, turn, before) is some(inside) { return Nesting { before, after, inside } }
  }

  none
}

// Tries the part's first square on each of the room's.
fn lay_inside(part: Room, turn: Turn, room: Room) -> Placement? {
  claim match result {
    some(placement) => lies_in(part, placement, room)
    none => every placement: Placement {
      placement.turn != turn or not lies_in(part, placement, room)
    }
  }

  // The part's last squares are the furthest from its first, so they show a misfit soonest.
  (floor, from_last) = (Set.of(room.squares), part.squares.reversed())
  first = Placement(0, 0, turn).carry(part.squares[0])
  for at, landing in room.squares {
    invariant every placement: Placement {
      if placement.turn == turn and room.squares[..at].has(placement.carry(part.squares[0])) {
        not lies_in(part, placement, room)
      }
    }

    placement = Placement(landing.x - first.x, landing.y - first.y, turn)
    if from_last.all(square => floor.has(placement.carry(square))) { return placement }
  }

  none
}

pub fn Nesting.is_same_room(self) -> Bool { @after.area() == @before.area() }
pub fn Nesting.only_turns(self) -> Bool { @is_same_room() and @after != @before }

// Copies of the new room, each standing where one of these copies of the old one did.
pub fn Nesting.carry(self, copies: [Placement]) -> List<Placement> {
  claim if copies.all(placement => placement.of_part(@inside) is not none) {
    result.size == copies.size
      and every at in 0..copies.size { copies[at].of_part(@inside) == result[at] }
  }

  copies.filter_map(placement => placement.of_part(@inside))
}

// Turn it always gives a nesting, so the lemma below covers it.
pub proof fn a_turn_is_a_nesting(earlier: Bedroom) {
  claim if earlier.turned() returns some(later) {
    if earlier.room() returns _ {
      if later.room() returns _ {
        if Nesting.between(earlier, later) returns found { found is not none }
      }
    }
  }

  if earlier.turned() returns some(later) {
    if earlier.room() returns before {
      if later.room() returns after {
        prove lies_in(after, Placement(0, later.bounds().width, :left), before)
      }
    }
  }
}

// Turning the bedroom or making it smaller never makes fewer of it fit. Every copy is carried, and
// they all still fit, so `Packing.keep_better` ends up with at least as many.
pub proof fn never_fits_fewer(nesting: Nesting, packing: Packing) {
  require packing.room == nesting.before
  require every square, _ in packing.floor.spaces { widest_site.covers(square) }

  claim if nesting.carry(packing.copies) returns carried {
    carried.size == packing.copies.size and all_fit(nesting.after, carried, packing.floor)
  }

  // Each copy has a square on the site, so none is anywhere near out of reach.
  prove every placement in packing.copies {
    widest_site.covers(placement.carry(nesting.inside.carry(nesting.after.squares[0])))
  }

  if nesting.carry(packing.copies) returns carried { fits_inside(packing, nesting.after, carried) }
}
