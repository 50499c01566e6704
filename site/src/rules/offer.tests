import ./catalog { rectangle }
import ./logbook { Entry, Label }
import ./pictures { plain_room }

const hall = Puzzle(plain_room(4, 2), rectangle(13, 3))

// Copies side by side, of which the hall holds three.
fn row_of(count: Int, y: Int = 0) -> List<Placement> {
  List.filled_by(count, index => Placement(4 * index, y, :upright))
}

test "an offer's best packing is taken, and the first of two that tie" {
  packings = [row_of(1), row_of(9, y: 5), row_of(2, y: 1), row_of(2)]
  offer = Offer { puzzle: hall, packings, earlier_packings: [row_of(1), row_of(1)], rounds: 2 }
  outcome = offer.added_to(Outcome { ..Logbook {}.outcome_for(hall), tries: 7 })
  expect outcome.packing.copies == row_of(2, y: 1)
  expect outcome.earlier_packings == [[], row_of(1)]
  expect (outcome.rounds, outcome.tries) == (2, 7)
}

fn logged(width: Int, height: Int, floor_width: Int) -> Entry {
  puzzle = Puzzle(plain_room(width, height), rectangle(floor_width, 3))
  Entry { puzzle: puzzle.name, copies: row_of(1), rounds: 5, label: Label(puzzle) }
}

test "a logbook offers its floor's packings of a larger or a turned room, with a turned one's rounds" {
  (larger, turned) = (logged(5, 2, 13), logged(2, 4, 13))
  (too_narrow, elsewhere) = (logged(3, 3, 13), logged(5, 2, 14))
  logbook = Logbook { entries: [larger, too_narrow, turned, elsewhere] }
  expect offers_in(logbook, hall).map(offer => offer.rounds) == [0, 5]
}
