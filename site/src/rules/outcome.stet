// The best packing that a tab knows for a puzzle, and how far its search has gone.
import ./packing { Packing }
import ./placement { Placement }

const first_rounds = 2
const harder_rounds = 20

pub data Outcome {
  packing: Frozen<Packing>,
  rounds: Int = 0,
  tries: Int = 0,
  rounds_wanted: Int = first_rounds,
  // How many copies it had when the person last asked for a harder try.
  count_before: Int? = none,
  // What each place showed before it came to this puzzle, whether or not it fits here.
  earlier_packings: List<List<Placement>> = [],
}

pub fn Outcome.is_searching(self) -> Bool { @rounds < @rounds_wanted and not @packing.is_maximum() }

// It isn't shown until the first rounds are over, so that the copies only fly in once.
pub fn Outcome.is_ready(self) -> Bool { @rounds >= first_rounds or not @is_searching() }

pub fn Outcome.try_harder(edit self) {
  @rounds_wanted = @rounds + harder_rounds
  @count_before = @packing.copies.size
}

pub fn Outcome.keep_better(edit self, copies: [Placement]) {
  if copies.size <= @packing.copies.size { return }
  @packing.edit_value(packing => packing.keep_better(copies))
}

// Tries copies from elsewhere. A harder try that's already over gets no credit for them.
pub fn Outcome.inherit(edit self, copies: [Placement]) {
  count = @packing.copies.size
  @keep_better(copies)
  if @is_searching() { return }
  @count_before = @count_before.map(before => before + @packing.copies.size - count)
}
