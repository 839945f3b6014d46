// Applies a batch of updates in one transaction, and skips those that were sent before.
part of engine

pub type Outcome = applied(List<BoardChange>) | repeated | refused(Refusal)

// Applies the updates in order, in one transaction, and returns an outcome for each once it's
// durable. If `pacing.ends_batch` stops it early, it leaves the rest for another call.
pub fn Engine.apply(edit self, updates: [Update]) -> List<Outcome> {
  // The index is only read for a board that can't fill itself, and then only as it planned. The
  // other scans are for journeys.
  claim before records.read_index(_, _, from, count) {
    last Board.plan_refill returned some(plan) and plan.from == from and plan.count == count
  }

  claim never uses Store.scan except [
    records.read_index,
    records.add_missing_stops,
    records.read_earlier_stops,
    records.read_later_stops,
  ]

  // The batch starts from the counts in its own transaction, and is committed just as it ends.
  claim before Batch.run(batch, store, turn, given) {
    given == updates
      and batch.boards.is_empty()
      and batch.rows_changed == 0
      and turn.time_on_journeys < pacing.longest_turn
      and any records.read_summary(source) returned summary {
        identical(source, store) and summary == batch.summary
      }
  }

  claim before Store.commit(store, _) {
    any Batch.run(_, left, _, _) returned _ { identical(left, store) }
  }

  // There's just one commit, and no outcome is returned until it has succeeded.
  claim Store.commit.calls.size <= 1
  claim if succeeds { Store.commit returned _ and Batch.run returned result }

  if @turn.is_over() {
    pacing.let_other_writers_in()
    @turn = Turn {}
  }

  @store.transact(work: (edit store) => {
    records.add_missing_stops(edit store)
    var batch = Batch { summary: records.read_summary(store) }
    batch.run(edit store, edit @turn, updates)
  })
}

// Brings a store from an earlier version up to date, as any batch would.
pub fn Engine.upgrade(edit self) {
  if not @summary().has_stops { _ = @apply([]) }
}

// The records that many updates in a transaction may change, which are read and written just once.
type Batch { summary: Summary, boards: Map<BoardId, OpenBoard> = Map(), rows_changed: Size = 0 }

// Applies the updates, and puts all that they change in the transaction.
fn Batch.run(edit self, edit store: Store, edit turn: Turn, updates: [Update]) -> List<Outcome> {
  // Each update is applied once, in order, until the batch is full or its turn is over.
  claim before Batch.apply(_, _, update) { updates.get(Batch.apply.calls.size) == update }
  claim if succeeds {
    Batch.apply.calls.size == result.size
      and (result.size == updates.size
        or (result.size < updates.size
          and (@rows_changed >= 10_000 or turn.time_on_journeys >= 1s)))
  }

  // No update starts once the turn is over.
  claim before Batch.apply_timed(_, _, so_far, _) { so_far.time_on_journeys < 1s }
  claim never uses Batch.apply except [Batch.apply_timed]

  // Every number that's taken belongs to a change that's both returned and saved. No earlier change
  // is touched.
  claim if succeeds {
    changes = result.flat_map(outcome => outcome.changes())
    @summary.feed.last_number == old @summary.feed.last_number + changes.size
      and are_saved(changes, old @summary.feed.last_number, store)
      and keeps_changes(old store, store, old @summary.feed.last_number)
  }

  // The last number and seq are saved with them, and so is each board that has changed.
  claim if succeeds { @is_saved_in(store) }

  // Each sender's series ends at the last seq that was tried from it, whatever the others sent.
  claim if succeeds {
    taken = updates.first_items(result.size)
    @summary.last_seq == (last_seq_taken(taken, result, none) else old @summary.last_seq)
      and every name: Name {
        saves_seq(old store, store, name, last_seq_taken(taken, result, name))
      }
  }

  // The store doesn't forget how many rows its boards show, or which changes have been trimmed.
  claim changes_only_counts_and_seq(old @summary, @summary)

  // No board is left with rows that its displays haven't been told of.
  claim if succeeds and (old self).is_announced_except([]) { @is_announced_except([]) }

  var outcomes = List<Outcome>()
  for at, update in updates {
    // The transaction has the seqs and the numbered changes of all the updates so far.
    invariant every name: Name {
      saves_seq(old store, store, name, last_seq_taken(updates[..at], outcomes, name))
    }

    invariant @summary.feed.last_number
      == old @summary.feed.last_number + outcomes.flat_map(it => it.changes()).size
    invariant are_saved(outcomes.flat_map(it => it.changes()), old @summary.feed.last_number, store)
    invariant keeps_changes(old store, store, old @summary.feed.last_number)

    if pacing.ends_batch(@rows_changed, turn) { break }
    outcomes.push(@apply_timed(edit store, edit turn, update))
  }

  @write(edit store)
  outcomes
}

inline fn Batch.apply_timed(
  edit self,
  edit store: Store,
  edit turn: Turn,
  update: Update,
) -> Outcome {
  start = Clock.monotonic()
  outcome = @apply(edit store, update)
  if update.action.value.is_along_journey() { turn.time_on_journeys += Clock.monotonic() - start }
  outcome
}

fn Batch.apply(edit self, edit store: Store, update: Update) -> Outcome {
  // An update is skipped just when its seq isn't above its own sender's last.
  claim before records.read_last_seq(source, summary, sender) {
    identical(source, old store) and summary == old @summary and sender == update.sender
  }

  claim if succeeds {
    if update.seq is some(seq) {
      any records.read_last_seq returned last_seq { (result is :repeated) == (seq <= last_seq) }
    } else {
      result is not :repeated
    }
  }

  // Every update that isn't skipped advances its own series, even one that's refused or leaves its
  // row as it was. It advances no other.
  claim if succeeds {
    @summary.last_seq == (seq_taken(update, result, none) else old @summary.last_seq)
      and every name: Name {
        saves_seq(old store, store, name, seq_taken(update, result, name))
      }
  }

  claim changes_only_counts_and_seq(old @summary, @summary)

  // One that's skipped changes nothing, and one that's refused changes nothing but its series.
  claim if succeeds and result is :repeated {
    identical(self, old self) and Store.put never called and Store.remove never called
  }

  claim if succeeds and result is :refused(_) {
    summary = Summary { ..old @summary, last_seq: @summary.last_seq }
    identical(self, Batch { ..old self, summary }) and every key: List<u8> {
      (update.sender is some(name) and key == keys.sender(name))
        or store.pending(key) == (old store).pending(key)
    }
  }

  // Its board changes take the next numbers, and are saved.
  claim if succeeds {
    @summary.feed.last_number == old @summary.feed.last_number + result.changes().size
      and are_saved(result.changes(), old @summary.feed.last_number, store)
      and keeps_changes(old store, store, old @summary.feed.last_number)
  }

  claim if succeeds and (old self).is_announced_except([]) { @is_announced_except([]) }

  // It's planned on the store as it found it, apart from its own seq.
  claim before records.write_last_seq(target, _, sender, seq) {
    identical(target, old store) and sender == update.sender and seq == update.seq
  }

  claim before plan_changes(source, action) {
    action == update.action.value
      and (identical(source, old store)
        or any records.write_last_seq(left) returned _ { identical(source, left) })
  }

  // One that's applied makes all the changes that were planned for it, and no others.
  claim before Batch.change_rows(_, _, changes) { plan_changes returned changes }
  claim if succeeds { (result is :applied(_)) == (plan_changes returned _) }
  claim Batch.change_rows.calls.size <= 1
  claim if succeeds and result is :applied(made) { Batch.change_rows returned made }

  if update.seq is some(seq) {
    if seq <= records.read_last_seq(store, @summary, update.sender) { return :repeated }
    records.write_last_seq(edit store, edit @summary, update.sender, seq)
  }

  changes = plan_changes(store, update.action.value) catch Refusal(why) { return :refused(why) }
  :applied(@change_rows(edit store, changes))
}

fn Batch.write(self, edit store: Store) {
  claim @is_saved_in(store) and keeps_changes(old store, store, Int.max_value())
  claim every name: Name { saves_seq(old store, store, name, none) }

  records.write_summary(edit store, @summary)
  for id, entry in @boards {
    invariant store.pending(keys.summary()) == :put(bytes.encode(@summary))
    invariant keeps_changes(old store, store, Int.max_value())
    invariant every name: Name { saves_seq(old store, store, name, none) }
    invariant every other, done in @boards {
      if done.is_changed and not _rest.has(other) {
        store.pending(keys.board(other)) == :put(bytes.encode(done.board))
      }
    }

    prove every other: BoardId { (keys.board(other) == keys.board(id)) == (other == id) } by {
      keys.boards_have_their_own_keys(other, id)
    }

    if entry.is_changed { records.write_board(edit store, id, entry.board) }
  }
}
