// The terms that the engine's claims use, to say what a transaction will save.
part of engine

spec fn Outcome.changes(self) -> [BoardChange] {
  if self is :applied(changes) { changes } else { [] }
}

// The changes have the numbers that follow `last_number`, and each is in the transaction.
spec fn are_saved(changes: [BoardChange], last_number: Int, store: Store) -> Bool {
  every at, change in changes {
    change.number == last_number + at + 1
      and store.pending(keys.board_change(change.number)) == :put(bytes.encode(change))
  }
}

// No change with a number up to `through` has been replaced or removed.
spec fn keeps_changes(was: Store, now: Store, through: Int) -> Bool {
  every number: Size {
    if number <= through {
      now.pending(keys.board_change(number)) == was.pending(keys.board_change(number))
    }
  }
}

// The seq that an update with this outcome uses up in a sender's series, if it uses one. Any that's
// tried does, or sending it again could find other departures and end differently.
spec fn seq_taken(update: Update, outcome: Outcome, sender: Name?) -> Int? {
  if outcome is not :repeated and update.sender == sender and update.seq is some(seq) {
    seq
  } else {
    none
  }
}

spec fn last_seq_taken(updates: [Update], outcomes: [Outcome], sender: Name?) -> Int? {
  claim if result is some(seq) { 1 <= seq <= Int.max_value() }

  update = try updates.last()
  seq_taken(update, try outcomes.last(), sender)
    else last_seq_taken(updates[..updates.size - 1], outcomes[..outcomes.size - 1], sender)
}

// The transaction now has this seq for a named sender. If there's none, it's left as it was.
spec fn saves_seq(was: Store, now: Store, name: Name, seq: Int?) -> Bool {
  if keys.sender(name) returns key {
    now.pending(key)
      == if seq is some(last_seq) {
        :put(bytes.encode(records.Sender { last_seq }))
      } else {
        was.pending(key)
      }
  }
}

spec fn keeps_senders(was: Store, now: Store) -> Bool {
  every name: Name { saves_seq(was, now, name, none) }
}

// All that a change to a row may do to the summary is to count departures, refills and board
// changes.
spec fn changes_only_counts(was: Summary, now: Summary) -> Bool {
  now == Summary {
    ..was,
    departures: now.departures,
    refills: now.refills,
    rows_reread: now.rows_reread,
    feed: now.feed,
  }
}

// A whole update may also advance the unnamed series.
spec fn changes_only_counts_and_seq(was: Summary, now: Summary) -> Bool {
  changes_only_counts(Summary { ..was, last_seq: now.last_seq }, now)
}

spec fn Batch.is_saved_in(self, store: Store) -> Bool {
  boards_are_saved = every id, entry in @boards {
    if entry.is_changed {
      store.pending(keys.board(id)) == :put(bytes.encode(entry.board))
    }
  }

  boards_are_saved and store.pending(keys.summary()) == :put(bytes.encode(@summary))
}
