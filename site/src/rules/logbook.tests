import json
import ./catalog { rectangle }
import ./pictures { open_floor, plain_room, room_of }

// Copies side by side, of which the hall holds three.
fn row_of(count: Int, from: Int = 0) -> List<Placement> {
  List.filled_by(count, index => Placement(from + 4 * index, 0, :upright))
}

// The hall's puzzle, under a name that's easy to read.
fn named(name: Str) -> Puzzle {
  Puzzle { ..Puzzle(plain_room(4, 2), rectangle(12, 2)), name }
}

fn hall_with(count: Int) -> Outcome {
  Outcome { packing: Frozen.of(Packing(plain_room(4, 2), open_floor(12, 2), row_of(count))) }
}

test "when it's full, the oldest entry that isn't in use goes" {
  var logbook = Logbook {}
  for puzzle in ["field", "gym", "pool", "gym", "rink"] {
    logbook.write(named(puzzle), hall_with(1), ["field"], limit: 6)
  }

  expect logbook.entries.map(entry => entry.puzzle) == ["field", "gym", "rink"]
  expect logbook.look_up("pool").copies.is_empty()
}

test "an entry that's set aside outlasts those that were written after it" {
  var logbook = Logbook {}
  for puzzle in ["field", "gym"] {
    logbook.write(named(puzzle), hall_with(1), ["field"], limit: 6)
  }

  logbook.move_to_back(["field", "never packed"])
  logbook.write(named("rink"), hall_with(1), [], limit: 6)
  expect logbook.entries.map(entry => entry.puzzle) == ["field", "rink"]
}

test "entries that are set aside together keep their order" {
  var logbook = Logbook { entries: ["field", "gym", "pool"].map(puzzle => Entry { puzzle }) }
  logbook.move_to_back(["gym", "field"])
  expect logbook.entries.map(entry => entry.puzzle) == ["pool", "field", "gym"]
  logbook.move_to_front(["gym", "field"])
  expect logbook.entries.map(entry => entry.puzzle) == ["field", "gym", "pool"]
}

test "earlier copies take up space only while their outline is in use" {
  var logbook = Logbook {}
  for puzzle in ["gym", "pool"] {
    logbook.write(named(puzzle), Outcome { ..hall_with(0), earlier_packings: [row_of(1)] }, [
      puzzle,
    ])
  }

  expect logbook.entries.map(entry => entry.earlier_packings.size) == [0, 1]
}

test "an entry from before `earlier_packings` keeps its copies" {
  saved = `{"puzzle": "gym", "copies": [[0, 0, "upright"]], "earlier_copies": [[4, 0, "left"]]}`
  expect json.decode<Entry>(saved) == Entry { puzzle: "gym", copies: row_of(1) }
}

fn after_writing_two(logged: [Placement]) -> List<Placement> {
  var logbook = Logbook { entries: [Entry { puzzle: "hall", copies: logged }] }
  logbook.write(named("hall"), hall_with(2), [], limit: 0)
  logbook.look_up("hall").copies
}

expect after_writing_two(row_of(1)) == row_of(2)
expect after_writing_two(row_of(3)) == row_of(3)

// A tie goes to the copies that are on show, so that a reload doesn't move them.
expect after_writing_two(row_of(2, from: 1)) == row_of(2)

// A damaged entry can't keep a real packing out, however many copies it lists.
expect after_writing_two(row_of(9, from: 8)) == row_of(2)

type Name = gym | pool | rink | field
type Count = Int where 0 <= it <= 3
type Limit = Int where 0 <= it <= 24

test "it keeps the best of each puzzle in use, and of the latest others that there's room for" (
  writes: List<(Name, Count, Set<Name>)>,
  limit: Limit,
) {
  var logbook = Logbook {}, model = List<(Name, Int)>()
  for (name, count, in_use) in writes {
    names: List<Text> = in_use.keys().map(it => "{it.name}")
    logbook.write(named(name.name), hall_with(count), names, limit)

    best = max(count, model.first_where(it => it.0 == name)?.1 else 0)
    var latest_first: List<(Name, Int)> = [(name, best)], spent = 0
    for (other, copies) in model.reversed().filter(it => it.0 != name) {
      if not in_use.has(other) { spent += copies + 5 }
      if in_use.has(other) or spent <= limit { latest_first.push((other, copies)) }
    }

    model = latest_first.reversed()
    expect logbook.entries.map(it => "{it.puzzle} {it.copies.size}")
      == model.map(it => "{it.0.name} {it.1}")
  }
}

test "a label gives its room back, up to the size of the paper" {
  room = each(room_of("..#.. ##### #..## ...#."), plain_room(23, 20))
  label = Label(Puzzle(room, rectangle(12, 2)))
  expect label.room() == room
  expect label.area() == room.area()
}

test "no damaged label gives a room that's larger than the paper" (rows: List<u32>) {
  room = Label { rows, floor: "gym" }.room() else return
  expect widest_paper.holds(Block.around(room.squares))
}
