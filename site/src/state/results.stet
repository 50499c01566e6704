// Searches each place in the background, and keeps the best packing that has been found for it.
import codec
import json { Json }
import sha256
import storage
import worker
import ../rules/grid { Square }
import ../rules/logbook { Entry, Logbook }
import ../rules/packing { Packing }
import ../rules/placement { Placement }
import ../rules/plan { Plan }
import ../rules/room { Room }
import ../rules/search
import ./desk

const first_rounds = 2
const harder_rounds = 20

// Its name comes from the two outlines alone, so a result can't be shown for the wrong ones, and
// moving the furniture doesn't lose it.
data Puzzle { name: Text, room: Room, plan: Plan }

data Outlines { room: List<Square>, plan: Plan }
Outlines is Json

fn Puzzle.new(take room: Room, take plan: Plan) -> Puzzle {
  digest = sha256.sha256(json.encode(Outlines { room: room.squares, plan }))
  Puzzle { name: codec.hex(digest[..12]), room, plan }
}

pub data Outcome {
  packing: Frozen<Packing>,
  rounds: Int,
  tries: Int,
  rounds_wanted: Int = first_rounds,
  // How many copies it had when the person last asked for a harder try.
  count_before: Int? = none,
}

pub fn Outcome.is_searching(self) -> Bool { @rounds < @rounds_wanted and not @packing.is_maximum() }

live logbook = storage.slot("packings", Logbook {})
var outcomes = Map<Text, Outcome>()

// Each place's puzzle, by the place's id.
live puzzles: Map<Int, Puzzle> = match desk.room {
  some(room) => Map.of(desk.places, place => (place.id, Puzzle(room, place.plan)))
  none => Map()
}

live names_in_use = @puzzles.map((_, puzzle) => puzzle.name)

// The place that's on show goes first.
live next_id =
  @puzzles.keys().filter(id => needs_search(@puzzles[id].name)).min_by(id => id != desk.chosen?.id)

live next_puzzle = @next_id.map(id => @puzzles[id])

fn needs_search(name: Str) -> Bool { @outcomes.get(name)?.is_searching() else true }

// This is none until the first rounds are over, so that the copies only fly in once.
pub fn outcome_for(place_id: Int) -> Outcome? {
  outcome = try @outcomes.get((try @puzzles.get(place_id)).name)
  if outcome.rounds < first_rounds and outcome.is_searching() { none } else { outcome }
}

pub fn try_harder(place_id: Int) {
  puzzle = @puzzles.get(place_id) else return
  if edit @outcomes.get(puzzle.name) is some(outcome) {
    outcome.rounds_wanted = outcome.rounds + harder_rounds
    outcome.count_before = outcome.packing.copies.size
  }
}

task keep_searching {
  restart on @next_puzzle

  puzzle = copy @next_puzzle else return
  if not @outcomes.has(puzzle.name) { begin(puzzle) }
  while needs_search(puzzle.name) {
    (best, round) = (copy @outcomes[puzzle.name].packing.copies, @outcomes[puzzle.name].rounds)
    proposal = await worker.run(() => run_round(puzzle, best, round))

    // If this browser couldn't start a worker, the round is run here instead.
    finish_round(puzzle.name, proposal else run_round(puzzle, best, round))
  }
}

fn run_round(puzzle: Puzzle, best: [Placement], round: Int) -> search.Proposal {
  search.propose(Packing(puzzle.room, puzzle.plan.floor(), best), round)
}

// Takes up a puzzle from wherever the logbook left it.
fn begin(puzzle: Puzzle) {
  @outcomes.retain((name, _) => @names_in_use.has(name))

  entry = @logbook.value.look_up(puzzle.name)
  packing = Frozen.of(Packing(puzzle.room, puzzle.plan.floor(), entry.copies))
  @outcomes[puzzle.name] = Outcome { packing, rounds: entry.rounds, tries: entry.tries }
}

fn finish_round(name: Str, proposal: search.Proposal) {
  // Another tab may have done better meanwhile, and its work mustn't be written over.
  @logbook.read_again()
  logged = @logbook.value.look_up(name)

  var outcome = @outcomes[name]
  for copies in [logged.copies, proposal.copies] {
    if copies.size <= outcome.packing.copies.size { continue }
    outcome.packing.edit_value(packing => packing.keep_better(copies))
  }

  outcome.rounds += 1
  outcome.tries += proposal.tries
  entry = Entry {
    puzzle: name,
    copies: outcome.packing.copies,
    rounds: u32(outcome.rounds),
    tries: u32(outcome.tries),
  }

  in_use = @names_in_use
  @logbook.change(it => it.write(entry, in_use))
  @outcomes[name] = outcome
}
