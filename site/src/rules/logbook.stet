// The best packings that have been found, so that a reload or a change of mind doesn't lose them.
// An entry is only a proposal, and is checked by `Packing` like any other.
import json { Json }
import ./placement { Placement }

// The browser's storage is small. These leave space for a full set of the largest places.
const most_copies = 110_000
const most_entries = 1000

pub data Entry { puzzle: Text, copies: List<Placement> = [], rounds: u32 = 0, tries: u32 = 0 }

// The entries run from the one that was used longest ago to the latest.
pub data Logbook { entries: List<Entry> = [] }
pub Logbook is Json

pub fn Logbook.look_up(self, puzzle: Str) -> Entry {
  @entries.first_where(entry => entry.puzzle == puzzle) else Entry { puzzle }
}

pub fn Logbook.write(edit self, take entry: Entry, copy_limit: Int = most_copies) {
  @entries.retain(other => other.puzzle != entry.puzzle)
  @entries.push(entry)
  while @entries.size > most_entries or @entries.sum(it => it.copies.size) > copy_limit {
    @entries.remove(0)
  }
}

test "when it's full, the entry that was used longest ago goes" {
  var logbook = Logbook {}
  for puzzle in ["gym", "pool", "gym", "rink"] {
    logbook.write(Entry { puzzle, copies: [Placement(0, 0, :upright)] }, copy_limit: 2)
  }

  expect logbook.entries.map(entry => entry.puzzle) == ["gym", "rink"]
  expect logbook.look_up("pool").copies.is_empty()
}
