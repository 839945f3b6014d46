// The numbered changes to what the boards show. All boards share one series of numbers.
import bytes { Bytes }
import json { Json }
import ./boards { all_pairs_in_order, is_in_order }
import ./departures { BoardId, Departure }

// A display drops the `removed` rows, puts in the `added` ones, and sorts. A row that has changed
// is in both lists, as it was and as it is.
pub data BoardChange {
  number: Size,
  board: BoardId,
  removed: List<Departure>,
  added: List<Departure>,
}

pub BoardChange is Bytes { is_saved = true }
pub BoardChange is Json

// A display is never told to drop a row that it lacks or should keep, or to add one that it has.
pub spec fn BoardChange.is_between(self, before: [Departure], after: [Departure]) -> Bool {
  before != after and every row: Departure {
    @removed.has(row) == (before.has(row) and not after.has(row))
      and @added.has(row) == (after.has(row) and not before.has(row))
  }
}

pub type Feed { pub readonly last_number: Size = 0 }

pub Feed is Bytes

pub fn Feed.new() -> Feed { Feed {} }

// Returns the next numbered change, or none if the board shows the same rows as before.
pub fn Feed.record(
  edit self,
  board: BoardId,
  before: [Departure],
  after: [Departure],
) -> BoardChange? {
  claim (result is none) == (before == after)
  claim @last_number == old @last_number + if result is none { 0 } else { 1 }
  claim if result is some(change) { change.number == @last_number and change.board == board }

  // A display that had the old rows ends up with the new ones.
  claim if result is some(change) { change.is_between(before, after) }

  // For rows as a board shows them, no change is empty, and none lists a row twice.
  claim if result is some(change) and is_in_order(before) and is_in_order(after) {
    is_in_order(change.removed)
      and is_in_order(change.added)
      and change.removed.size + change.added.size > 0
  }

  if before == after { return none }
  prove if is_in_order(before) and is_in_order(after) {
    any row: Departure { before.has(row) != after.has(row) }
  } by {
    all_pairs_in_order(before)
    all_pairs_in_order(after)
    if every row: Departure { before.has(row) == after.has(row) } {
      same_members_sorted(before, after, (a, b) => a.rank() < b.rank())
    }
  }

  @last_number += 1
  BoardChange {
    number: @last_number,
    board,
    removed: before.filter(row => not after.has(row)),
    added: after.filter(row => not before.has(row)),
  }
}
