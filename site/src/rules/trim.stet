// A change that takes squares from the bedroom and adds none, so that each copy can stay put.
import ./bedroom { Bedroom, paper_of }
import ./grid { Square }
import ./packing { Packing, all_fit, fits_inside }
import ./placement { Placement }
import ./plan { widest_site }
import ./room { Room }

const widest_paper = paper_of(:one_foot)

// A room's squares are counted from its own corner, which a cut from the left or the top moves.
// `corner` is where the new one is, in the room as it was. A trim may take nothing at all.
pub type Trim { pub readonly before: Room, pub readonly after: Room, corner: Square }
  claim every square in @after.squares { @before.squares.has(square.moved(@corner.x, @corner.y)) }
  claim every square in @after.squares { widest_paper.covers(square) }
  claim widest_paper.covers(@corner)

// Returns none unless both are whole and on one grid, and the second has no square that the first
// hasn't.
pub fn Trim.between(earlier: Bedroom, later: Bedroom) -> Trim? {
  claim if earlier.room() returns before {
    if later.room() returns after {
      match result {
        some(trim) => earlier.grid == later.grid and trim.before == before and trim.after == after
        none => earlier.grid != later.grid
          or any square in later.squares { not earlier.squares.has(square) }
      }
    }
  }

  if earlier.grid != later.grid { return none }
  before = earlier.room() catch _ { return none }
  after = later.room() catch _ { return none }
  if not later.squares.all(square => earlier.squares.has(square)) { return none }
  (from, to) = (earlier.bounds(), later.bounds())
  Trim { before, after, corner: Square(to.x - from.x, to.y - from.y) }
}

// Copies of the room after the trim, each standing where one of these did before it.
pub fn Trim.carry(self, copies: [Placement]) -> List<Placement> {
  claim if copies.all(placement => placement.of_part_at(@corner) is not none) {
    result.size == copies.size
      and every at in 0..copies.size { copies[at].of_part_at(@corner) == result[at] }
  }

  copies.filter_map(placement => placement.of_part_at(@corner))
}

// Making the bedroom smaller never makes fewer of it fit. Every copy is carried, and they all still
// fit, so `Packing.keep_better` ends up with at least as many.
pub proof fn never_fits_fewer(trim: Trim, packing: Packing) {
  require packing.room == trim.before
  require every square, _ in packing.floor.spaces { widest_site.covers(square) }

  claim if trim.carry(packing.copies) returns carried {
    carried.size == packing.copies.size and all_fit(trim.after, carried, packing.floor)
  }

  // Each copy has a square on the site, so none is anywhere near out of reach.
  prove every placement in packing.copies {
    widest_site.covers(placement.carry(trim.after.squares[0].moved(trim.corner.x, trim.corner.y)))
  }

  if trim.carry(packing.copies) returns carried { fits_inside(packing, trim.after, carried) }
}
