// Makes an update's changes to the table, and routes each to the boards that it affects.
part of engine

// A board that a batch has read from the store.
type OpenBoard {
  board: Board,
  is_changed: Bool = false,
  shown_before: List<Departure>? = none,  // Kept from an update's first change to it until its end.
}

// Makes one update's changes to rows. The boards follow them one by one, and the displays are only
// told where each board ends up.
fn Batch.change_rows(edit self, edit store: Store, changes: [RowChange]) -> List<BoardChange> {
  // Each change is made once, in order, and all of them before any board change is numbered.
  claim before Batch.change_row(_, _, change) { changes.get(Batch.change_row.calls.size) == change }
  claim before Batch.announce(_, _, ids) {
    Batch.change_row.calls.size == changes.size
      and ids == changes.flat_map(change => boards_reached(change))
  }

  claim if succeeds { Batch.announce returned result }
  claim if succeeds and (old self).is_announced_except([]) { @is_announced_except([]) }
  claim if succeeds {
    @summary.feed.last_number == old @summary.feed.last_number + result.size
      and are_saved(result, old @summary.feed.last_number, store)
      and keeps_changes(old store, store, old @summary.feed.last_number)
  }

  claim changes_only_counts(old @summary, @summary)
  claim keeps_senders(old store, store)

  var reached = List<BoardId>()
  for change in changes { reached.append(@change_row(edit store, change)) }
  @announce(edit store, reached)
}

// Returns the boards that the change reaches.
fn Batch.change_row(edit self, edit store: Store, change: RowChange) -> List<BoardId> {
  // The table is written first, and then every board that's affected gets the change as its group
  // sees it, as `route_change` supposes.
  claim before records.write_row(_, written) { written == change }
  claim before Batch.maintain_board(_, _, id, seen) {
    records.write_row(change: change) returned _ and seen == change.seen_by(id)
  }

  claim if succeeds {
    change.before == change.after
      or every id in change.affected_boards() { Batch.maintain_board(id: id) returned _ }
  }

  claim if succeeds { result == boards_reached(change) }
  claim if succeeds {
    every id: BoardId { result.has(id) or @boards.get(id) == (old @boards).get(id) }
  }

  claim changes_only_counts(old @summary, @summary)
  claim @summary.feed == old @summary.feed and keeps_changes(old store, store, Int.max_value())
  claim keeps_senders(old store, store)

  if change.before == change.after { return [] }

  // The table comes first, since a refill has to find the row as it now is.
  records.write_row(edit store, change)
  @rows_changed += 1
  @summary.departures += Int(change.after is not none) - Int(change.before is not none)

  affected = change.affected_boards()
  for id in affected { @maintain_board(store, id, change.seen_by(id)) }
  affected
}

spec fn boards_reached(change: RowChange) -> [BoardId] {
  if change.before == change.after { [] } else { change.affected_boards() }
}

// Reads a board from the store when the batch first needs it.
fn Batch.maintain_board(edit self, store: Store, id: BoardId, change: RowChange) {
  // The change goes to this board, as the batch left it or else as it's stored, and to no other.
  claim before OpenBoard.follow(entry, _, _, followed_id, followed) {
    followed_id == id
      and followed == change
      and if (old @boards).get(id) is some(earlier) {
        entry == earlier
      } else {
        records.read_board(id: id) returned entry.board and entry.shown_before is none
      }
  }

  claim if succeeds {
    any OpenBoard.follow(entry) returned _ { @boards.get(id) == entry }
  }

  claim every other: BoardId {
    other == id or @boards.get(other) == (old @boards).get(other)
  }

  claim changes_only_counts(old @summary, @summary)
  claim @summary.feed == old @summary.feed

  if not @boards.has(id) {
    @boards[id] = OpenBoard { board: records.read_board(store, @summary, id) }
  }

  @boards[id].follow(edit @summary, store, id, change)
}

fn OpenBoard.follow(
  edit self,
  edit summary: Summary,
  store: Store,
  id: BoardId,
  change: RowChange,
) {
  // The board follows any change that it notices, refills from its own part of the index, and is
  // then marked to be saved.
  claim if succeeds {
    if (old @board).notices(change) {
      Board.follow(change: change) returned _ and @is_changed
    } else {
      self == old self
    }
  }

  claim before records.read_index(_, asked, _, _) { asked == id }

  // It remembers what its displays have, however many changes it follows.
  claim @announced() == (old self).announced() and summary.feed == old summary.feed
  claim changes_only_counts(old summary, summary)

  if not @board.notices(change) { return }
  @is_changed = true

  if @shown_before is none { @shown_before = copy @board.shown() }
  @board.follow(change, plan => {
    found = records.read_index(store, id, plan.from, plan.count)
    summary.refills += 1
    summary.rows_reread += found.size
    found
  })
}
