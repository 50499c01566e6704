// Searches each place in the background, and keeps the best packing that has been found for it.
import storage
import worker
import ../rules/bedroom { Bedroom }
import ../rules/logbook { Label, Logbook }
import ../rules/nesting { Nesting }
import ../rules/offer { Offer, offers_in }
import ../rules/outcome { Outcome }
import ../rules/packing { Packing }
import ../rules/placement { Placement }
import ../rules/project { Place, Project }
import ../rules/puzzle { Puzzle, puzzle_name, puzzles_for }
import ../rules/search
import ./desk

// These two are kept as the project is, in desk.stet.
live older_builds_logbook = storage.slot("packings", Logbook {})

live logbook = storage.slot(
  "packings",
  @older_builds_logbook.value,
  area: :unsent,
  on.outside_change: follow_logbook(),
)

var outcomes = Map<Text, Outcome>()

// A sketch that isn't whole leaves each place its puzzle, which is then neither searched nor shown.
live last_whole_room = desk.last_whole_on_grid?.whole_room()
live puzzles = puzzles_for(@last_whole_room, desk.places)

live names_in_use = @puzzles.map((_, puzzle) => puzzle.name)

// The place that's on show goes first.
live next_id =
  @puzzles.keys().filter(id => needs_search(@puzzles[id].name)).min_by(id => id != desk.chosen?.id)

live next_puzzle = if desk.room is none { none } else { @next_id.map(id => @puzzles[id]) }

fn needs_search(name: Str) -> Bool { @outcomes.get(name)?.is_searching() else true }

fn can_show(outcome: Outcome) -> Bool { desk.room is not none and outcome.is_ready() }

pub fn outcome_for(place_id: Int) -> Outcome? {
  outcome = try @outcomes.get((try @puzzles.get(place_id)).name)
  if can_show(outcome) { outcome } else { none }
}

pub fn try_harder(place_id: Int) {
  puzzle = @puzzles.get(place_id) else return
  if edit @outcomes.get(puzzle.name) is some(outcome) { outcome.try_harder() }
}

fn nesting_between(earlier: Bedroom?, later: Bedroom?) -> Nesting? {
  Nesting.between(try earlier, try later)
}

// Has to be called while the page still has the project that this one replaces.
pub fn carry_copies_to(project: Project) {
  claim every place in project.places { carry_copies_of(place: place) called }

  bedroom = project.last_whole_on_grid()
  names_to_come = puzzles_for(bedroom?.whole_room(), project.places).map((_, puzzle) => puzzle.name)
  nesting = nesting_between(desk.last_whole_on_grid, bedroom)

  // Until the project is saved, the outlines on both sides of the change are in use. Otherwise one
  // place's copies could push another's out of the logbook.
  in_use = @names_in_use + copy names_to_come
  @outcomes.retain((name, _) => in_use.has(name))
  for place in project.places { carry_copies_of(place, nesting, in_use) }
  set_aside_all_but(names_to_come, are_spare: nesting?.only_turns() else false)
}

// Undo may be about to ask for the outlines that are being left behind. So they have to be the last
// that a full logbook drops, however long ago they were packed. But a turn leaves nothing behind.
fn set_aside_all_but(names_to_come: [Text], are_spare: Bool = false) {
  leaving = @puzzles.values().filter(puzzle => not names_to_come.has(puzzle.name))
  if leaving.is_empty() { return }
  @logbook.change(it => {
    // An older build may have written these, and once they're left only a label can find them.
    for puzzle in leaving { it.relabel(puzzle.name, Label(puzzle)) }
    names = leaving.map(puzzle => puzzle.name)
    if are_spare { it.move_to_front(names) } else { it.move_to_back(names) }
  })
}

// If a place is about to get a different outline, or a smaller or turned bedroom, this starts that
// puzzle off with the copies that still fit, unless it has a better packing already.
fn carry_copies_of(place: Place, bedroom_change: Nesting?, in_use: [Text]) {
  nesting = bedroom_change else return
  before = @puzzles.get(place.id) else return
  puzzle = Puzzle(nesting.after, place.plan)
  if puzzle.name == before.name { return }

  @logbook.read_again()
  record(puzzle, outcome_with(offer_from(before, nesting, puzzle)), in_use)
}

// All that a place brings from one puzzle to its next.
fn offer_from(before: Puzzle, nesting: Nesting, puzzle: Puzzle) -> Offer {
  (current, logged) = (best_known(before), @logbook.value.look_up(before.name))

  // Of several changes with no count between them, one may give back the floor that another took.
  var last_shown = List<List<Placement>>()
  if current.is_ready() { last_shown.push(current.packing.copies) }
  if not can_show(current) {
    last_shown.append(current.earlier_packings + logged.earlier_packings)
  }

  // Another tab may have logged a different packing of the same count.
  packings = Set.of([current.packing.copies] + last_shown + [logged.copies]).keys()

  // The same room on the same floor has had these rounds already, whichever way up it was.
  is_same_puzzle = nesting.is_same_room() and puzzle.plan == before.plan
  (rounds, tries) = if is_same_puzzle { (current.rounds, current.tries) } else { (0, 0) }
  Offer {
    puzzle,
    packings: packings.map(copies => nesting.carry(copies)),
    earlier_packings: last_shown.map(copies => nesting.carry(copies)),
    rounds,
    tries,
  }
}

// Another tab has replaced this project. It carried the copies that it knew of, but it may have
// been too busy to hear of this tab's latest gains, and may have saved over them.
pub fn carry_gains_from(previous: Project) {
  @logbook.read_again()
  nesting = nesting_between(previous.last_whole_on_grid(), desk.last_whole_on_grid)
  var offers = List<Offer>()
  for id, before in puzzles_for(previous.last_whole_on_grid()?.whole_room(), previous.places) {
    copies = @outcomes.get(before.name)?.packing.copies else continue

    // An entry that was dropped for space stays dropped.
    if @logbook.value.has(before.name) { offers.push(Offer(before, copies)) }
    if nesting is some(change) and @puzzles.get(id) is some(puzzle) {
      offers.push(Offer(puzzle, change.carry(copies)))
    }
  }

  for offer in offers { take_if_better(offer) }
}

task recall_for_new_outlines {
  restart on @names_in_use

  recall()
}

// Offers each place what the logbook has for its floor and any room that the bedroom fits inside.
// That includes the same room, another way up.
fn recall() {
  // They're all found first, since saving one may drop another's entry.
  offers = @puzzles.values().flat_map(puzzle => offers_in(@logbook.value, puzzle))
  for offer in offers.sorted_by(it => -it.most_copies()) { take_if_better(offer) }
}

// Saves the copies as the puzzle's own, if more of them fit than it has in the logbook.
fn take_if_better(offer: Offer) {
  if offer.most_copies() <= @logbook.value.count_for(offer.puzzle) { return }
  @logbook.read_again()
  outcome = outcome_with(offer)
  if outcome.packing.copies.size > @logbook.value.count_for(offer.puzzle) {
    record(offer.puzzle, outcome, copy @names_in_use)
  }
}

fn outcome_with(offer: Offer) -> Outcome { offer.added_to(best_known(offer.puzzle)) }

task keep_searching {
  restart on @next_puzzle

  puzzle = copy @next_puzzle else return
  @outcomes.retain((name, _) => @names_in_use.has(name))
  if not @outcomes.has(puzzle.name) {
    @logbook.read_again()
    @outcomes[puzzle.name] = best_known(puzzle)
  }

  while needs_search(puzzle.name) {
    (best, round) = (copy @outcomes[puzzle.name].packing.copies, @outcomes[puzzle.name].rounds)
    proposal = await worker.run(() => run_round(puzzle, best, round))

    // If this browser couldn't start a worker, the round is run here instead.
    finish_round(puzzle, proposal else run_round(puzzle, best, round))
  }
}

fn run_round(puzzle: Puzzle, best: [Placement], round: Int) -> search.Proposal {
  search.propose(Packing(puzzle.room, puzzle.plan.floor(), best), round)
}

// The puzzle as this tab left it, or else as the logbook has it.
fn best_known(puzzle: Puzzle) -> Outcome {
  @outcomes.get(puzzle.name) else @logbook.value.outcome_for(puzzle)
}

fn follow_logbook() {
  for name in @outcomes.keys() {
    // Another tab may be about to reshape a place into an outline that this one has packed less
    // well.
    @outcomes[name].inherit(copy @logbook.value.look_up(name).copies)
  }

  // The browser has no lock, so a tab that saved at the same moment may have written over a gain.
  for puzzle in @puzzles.values() {
    outcome = copy @outcomes.get(puzzle.name) else continue
    if @logbook.value.count_for(puzzle) < outcome.packing.copies.size {
      record(puzzle, outcome, copy @names_in_use)
    }
  }

  // A tab that hasn't yet heard of a turn or a cut saves its gains under the old outlines.
  recall()
}

fn finish_round(puzzle: Puzzle, proposal: search.Proposal) {
  // Another tab may have done better meanwhile, and its work mustn't be written over.
  @logbook.read_again()
  logged = @logbook.value.look_up(puzzle.name)

  var outcome = @outcomes[puzzle.name]
  for copies in [logged.copies, proposal.copies] { outcome.keep_better(copies) }
  outcome.rounds += 1
  outcome.tries += proposal.tries
  record(puzzle, outcome, copy @names_in_use)
}

fn record(puzzle: Puzzle, take outcome: Outcome, in_use: [Text]) {
  if can_show(outcome) { outcome.earlier_packings.clear() }
  @outcomes[puzzle.name] = outcome
  @logbook.change(it => it.write(puzzle, outcome, in_use))
}
