// Looks for a good packing. It starts from several whole layouts, and then reworks the best of them
// a patch at a time. It can miss the best packing there is, which is why the page hedges.
import random { Rng }
import ./board { Board }
import ./grid { Block, Square }
import ./packing { Packing }
import ./placement { Placement }
import ./sweep { Sweep }
import ./wallpaper { wallpapers_for }

const sweeps = 30
const wallpaper_hangings = 30
const reworkings = 2000

pub data Proposal { copies: List<Placement>, tries: Int }

type Search { board: Board, rng: Rng, ceiling: Int, best: List<Placement> = [], tries: Int = 0 }

// Runs one round. The same round always gives the same answer, and each tries different layouts.
pub fn propose(packing: Packing, round: Int) -> Proposal {
  var search = Search {
    board: Board(packing.room, packing.floor),
    rng: random.new(round),
    ceiling: packing.ceiling(),
  }

  // Rounds take turns at starting afresh, which gets out of a dead end, and at building on the
  // best.
  if round % 2 == 0 {
    search.try_sweeps()
    search.try_wallpapers()
  } else {
    search.best = packing.copies
  }

  search.rework_best()
  Proposal { copies: search.best.sorted_by(it => (it.y, it.x)), tries: search.tries }
}

fn Search.is_finished(self) -> Bool { @best.size >= @ceiling }

fn Search.count_try(edit self) {
  @tries += 1
  if @board.copies.size > @best.size { @best = @board.copies }
}

fn Search.fill(edit self, window: Block) {
  Sweep.at_random(@board, edit @rng).fill(edit @board, window)
}

fn Search.try_sweeps(edit self) {
  // Upright rows go first and win any tie, so a layout with turns is only kept if it holds more.
  bounds = @board.bounds
  Sweep { turns: [:upright] }.fill(edit @board, bounds)
  @count_try()

  for _ in 0..sweeps {
    if @is_finished() { return }
    @board.truncate(0)

    // A sweep that changes partway can use up a length that neither side of the room divides.
    @fill(@random_band())
    @fill(bounds)
    @count_try()
  }
}

fn Search.try_wallpapers(edit self) {
  if @is_finished() { return }
  wallpapers = wallpapers_for(@board)
  if wallpapers.is_empty() { return }
  for attempt in 0..wallpaper_hangings {
    @board.truncate(0)
    start = @random_square()
    wallpapers[attempt % wallpapers.size].hang(edit @board, start)
    @fill(@board.bounds)
    @count_try()
  }
}

fn Search.random_square(edit self) -> Square {
  bounds = @board.bounds
  Square(bounds.x + @rng.below(bounds.width), bounds.y + @rng.below(bounds.height))
}

// A strip along the top or the left of the floor.
fn Search.random_band(edit self) -> Block {
  bounds = @board.bounds
  if @rng.chance(0.5) {
    Block { ..bounds, height: @rng.below(bounds.height) }
  } else {
    Block { ..bounds, width: @rng.below(bounds.width) }
  }
}

fn Search.rework_best(edit self) {
  @board.truncate(0)
  for placement in @best { @board.add(placement) }
  for _ in 0..reworkings {
    if @is_finished() { return }
    @rework(@random_patch())
    @count_try()
  }
}

// Packs one patch again. A layout that's just as good is kept too, since that moves the gaps about
// until enough of them meet to hold a room.
fn Search.rework(edit self, patch: Block) {
  lifted = @board.lift(patch)
  untouched = @board.copies.size
  @fill(patch.grown(@board.room_span))
  if @board.copies.size >= untouched + lifted.size { return }
  @board.truncate(untouched)
  for placement in lifted { @board.add(placement) }
}

// A patch a few rooms across, on a gap if one turns up.
fn Search.random_patch(edit self) -> Block {
  var middle = @random_square()
  for _ in 0..50 {
    if @board.is_free(middle.x, middle.y) { break }
    middle = @random_square()
  }

  width = 1 + @rng.below(3 * @board.room_span)
  height = 1 + @rng.below(3 * @board.room_span)
  Block(middle.x - width / 2, middle.y - height / 2, width, height)
}
