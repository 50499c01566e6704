// Searches each place in the background, one round at a time.
import worker
import ../rules/packing { Packing }
import ../rules/placement { Placement }
import ../rules/puzzle { Puzzle }
import ../rules/search
import ./archive
import ./desk
import ./results

// The place that's on show goes first.
live next_id = results.puzzles.keys()
  .filter(id => needs_search(results.puzzles[id].name))
  .min_by(id => id != desk.chosen?.id)

live next_puzzle = if desk.room is none { none } else { @next_id.map(id => results.puzzles[id]) }

fn needs_search(name: Str) -> Bool { results.outcomes.get(name)?.is_searching() else true }

pub fn try_harder(place_id: Int) {
  name = copy results.puzzles.get(place_id)?.name else return
  var outcome = copy results.outcomes.get(name) else return
  outcome.try_harder()
  results.remember(name, outcome)
}

// This file starts after those that it imports, and so after carrying.stet. A saved packing is
// therefore recalled before a search for it can begin.
task keep_searching {
  restart on @next_puzzle

  puzzle = copy @next_puzzle else return
  results.forget_all_but(copy results.names_in_use)
  if not results.outcomes.has(puzzle.name) {
    archive.read_again()
    results.remember(puzzle.name, results.best_known(puzzle))
  }

  while needs_search(puzzle.name) {
    best = copy results.outcomes[puzzle.name].packing.copies
    round = results.outcomes[puzzle.name].rounds
    proposal = await worker.run(() => run_round(puzzle, best, round))

    // If this browser couldn't start a worker, the round is run here instead.
    finish_round(puzzle, proposal else run_round(puzzle, best, round))
  }
}

fn run_round(puzzle: Puzzle, best: [Placement], round: Int) -> search.Proposal {
  search.propose(Packing(puzzle.room, puzzle.plan.floor(), best), round)
}

fn finish_round(puzzle: Puzzle, proposal: search.Proposal) {
  // Another tab may have done better meanwhile, and its work mustn't be written over.
  archive.read_again()
  logged = archive.logbook.look_up(puzzle.name)

  var outcome = results.outcomes[puzzle.name]
  for copies in [logged.copies, proposal.copies] { outcome.keep_better(copies) }
  outcome.rounds += 1
  outcome.tries += proposal.tries
  results.record(puzzle, outcome, copy results.names_in_use)
}
