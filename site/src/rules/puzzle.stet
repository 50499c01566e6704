// One room to be packed into one floor, and the names that its packings are saved under.
import codec
import json { Json }
import sha256
import ./grid { Square }
import ./plan { Plan }
import ./project { Place }
import ./room { Room }

// Its name comes from the two outlines alone, so a result can't be shown for the wrong ones, and
// moving the furniture doesn't lose it. All the puzzles on one floor have the same `floor_name`.
pub data Puzzle { name: Text, floor_name: Text, room: Room, plan: Plan }

pub fn Puzzle.new(take room: Room, take plan: Plan) -> Puzzle {
  Puzzle { name: puzzle_name(room, plan), floor_name: floor_name(plan), room, plan }
}

// Each place's puzzle, by the place's id. There are none without a room.
pub fn puzzles_for(whole_room: Room?, places: [Place]) -> Map<Int, Puzzle> {
  room = whole_room else return Map()
  Map.of(places, place => (place.id, Puzzle(room, place.plan)))
}

pub fn puzzle_name(room: Room, plan: Plan) -> Text { digest(Outlines { room: room.squares, plan }) }

// The room is left empty, so that the name depends on the floor alone.
fn floor_name(plan: Plan) -> Text { digest(Outlines { room: [], plan }) }

// People's saved packings are found by these digests, so neither this nor its JSON may change.
data Outlines { room: List<Square>, plan: Plan }
Outlines is Json

fn digest(outlines: Outlines) -> Text { codec.hex(sha256.sha256(json.encode(outlines))[..12]) }
