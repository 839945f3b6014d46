// Tells the displays where each board ended up after an update, by numbered changes. The terms
// that the claims use for that are at the end.
part of engine

// Numbers and saves a change for each of these boards whose shown rows differ from before the
// update. A board that's listed twice has nothing more to say the second time.
fn Batch.announce(edit self, edit store: Store, ids: [BoardId]) -> List<BoardChange> {
  // A board has at most one change, which takes its displays from what they had to what it shows.
  claim every j in 0..result.size {
    every i in 0..j { result[i].board != result[j].board }
  }

  claim every made in result {
    (old @boards).get(made.board) is some(entry)
      and made.is_between(entry.announced(), entry.board.shown())
  }

  // Every board that needs one gets one, in the order in which they're first listed.
  claim follow_order(result, ids)
  claim every id in ids {
    if (old @boards).get(id) is some(entry) and entry.announced() != entry.board.shown() {
      result.any(made => made.board == id)
    }
  }

  claim announces(old self, self, ids)
  claim if (old self).is_announced_except(ids) { @is_announced_except([]) }
  claim @summary.feed.last_number == old @summary.feed.last_number + result.size
  claim are_saved(result, old @summary.feed.last_number, store)
  claim keeps_changes(old store, store, old @summary.feed.last_number)
  claim changes_only_counts(old @summary, @summary)
  claim keeps_senders(old store, store)

  var board_changes = List<BoardChange>()
  for at, id in ids {
    invariant announces(old self, self, ids[..at])
    invariant every made in board_changes {
      ids[..at].has(made.board)
        and (old @boards).get(made.board) is some(entry)
        and made.is_between(entry.announced(), entry.board.shown())
    }

    invariant follow_order(board_changes, ids)
    invariant every done in ids[..at] {
      if (old @boards).get(done) is some(entry) and entry.announced() != entry.board.shown() {
        board_changes.any(made => made.board == done)
      }
    }

    board_change = @boards[id].announce(edit @summary.feed, id) else continue
    records.write_board_change(edit store, board_change)
    board_changes.push(board_change)
  }

  board_changes
}

fn OpenBoard.announce(edit self, edit numbers: Feed, id: BoardId) -> BoardChange? {
  // A numbered change is made just when the rows shown differ, and says how they do.
  claim if result is some(made) {
    made.board == id
      and made.number == numbers.last_number
      and made.is_between((old self).announced(), @board.shown())
  } else {
    @board.shown() == (old self).announced()
  }

  claim numbers.last_number == old numbers.last_number + Int(result is not none)
  claim self == OpenBoard { ..old self, shown_before: none }

  shown_before = try @shown_before.take()
  numbers.record(id, shown_before, @board.shown())
}

// The rows that a display has, once it has followed the changes that are numbered so far.
spec fn OpenBoard.announced(self) -> [Departure] {
  if @shown_before is some(rows) { rows } else { @board.shown() }
}

spec fn Batch.is_announced_except(self, ids: [BoardId]) -> Bool {
  every id, entry in @boards { entry.shown_before is none or ids.has(id) }
}

// These boards have nothing left to announce, and nothing else about any board has changed.
spec fn announces(was: Batch, now: Batch, ids: [BoardId]) -> Bool {
  every id: BoardId {
    if ids.has(id) and was.boards.get(id) is some(entry) {
      now.boards.get(id) == OpenBoard { ..entry, shown_before: none }
    } else {
      now.boards.get(id) == was.boards.get(id)
    }
  }
}

spec fn follow_order(changes: [BoardChange], ids: [BoardId]) -> Bool {
  every j in 0..changes.size {
    every i in 0..j {
      ids.find(changes[i].board) is some(first)
        and ids.find(changes[j].board) is some(second)
        and first < second
    }
  }
}
