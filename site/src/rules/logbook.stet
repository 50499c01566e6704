// The best packings that have been found, so that a reload or a change of mind doesn't lose them.
// An entry is only a proposal, and is checked by `Packing` like any other.
import json { Json }
import ./placement { Placement }

// The browser's storage is small, so this limits what's kept for outlines that are no longer drawn.
const history_limit = 20_000

pub data Entry {
  puzzle: Text,
  copies: List<Placement> = [],
  rounds: u32 = 0,
  tries: u32 = 0,
  // While a reshaped place waits for its count, these are the copies that it last showed.
  earlier_copies: List<Placement> = [],
}

// The entries run from the one that was written longest ago to the latest.
pub data Logbook { entries: List<Entry> = [] }
pub Logbook is Json

pub fn Logbook.look_up(self, puzzle: Str) -> Entry {
  @entries.first_where(entry => entry.puzzle == puzzle) else Entry { puzzle }
}

// The space that an entry takes, in copies. Its name and its counts are worth about five.
fn Entry.weight(self) -> Int { @copies.size + 5 }

// The oldest entries make way if they have to, but never one whose puzzle is `in_use`.
pub fn Logbook.write(edit self, take entry: Entry, in_use: [Text], limit: Int = history_limit) {
  @entries.retain(other => other.puzzle != entry.puzzle)
  @entries.push(entry)
  for edit other in @entries {
    if not in_use.has(other.puzzle) { other.earlier_copies.clear() }
  }

  var weight = @entries.sum(it => if in_use.has(it.puzzle) { 0 } else { it.weight() })
  while weight > limit and @entries.find_where(it => not in_use.has(it.puzzle)) is some(oldest) {
    weight -= @entries.remove(oldest).weight()
  }
}

test "when it's full, the oldest entry that isn't in use goes" {
  var logbook = Logbook {}
  for puzzle in ["field", "gym", "pool", "gym", "rink"] {
    logbook.write(Entry { puzzle, copies: [Placement(0, 0, :upright)] }, ["field"], limit: 12)
  }

  expect logbook.entries.map(entry => entry.puzzle) == ["field", "gym", "rink"]
  expect logbook.look_up("pool").copies.is_empty()
}

test "earlier copies take up space only while their outline is in use" {
  var logbook = Logbook {}
  for puzzle in ["gym", "pool"] {
    logbook.write(Entry { puzzle, earlier_copies: [Placement(0, 0, :upright)] }, [puzzle])
  }

  expect logbook.entries.map(entry => entry.earlier_copies.size) == [0, 1]
}
