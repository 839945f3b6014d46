// Deletes the board changes that every display has seen.
part of engine

// Deletes the board changes up to this number, oldest first. It takes them a step at a time, so
// that updates can be applied in between.
pub fn Engine.trim(edit self, through: Size, step: Size = 100_000) {
  // It changes the store only by steps that each start from the summary in their own transaction.
  claim never uses Store.put except [trim_step]
  claim never uses Store.remove except [trim_step]
  claim before trim_step(store, summary, limit, _) {
    limit == through
      and last records.read_summary(source) returned latest
      and identical(source, store)
      and latest == summary
  }

  if through > @summary().feed.last_number { fail NoSuchChange.not_yet(through) }

  while @summary().trimmed_through < through {
    @store.transact(work: (edit store) => {
      summary = records.read_summary(store)
      trim_step(edit store, summary, through, step)
    })

    if @summary().trimmed_through < through { pacing.let_other_writers_in() }
  }
}

// Another trim may already have gone past `through`, and then this changes nothing.
fn trim_step(edit store: Store, summary: Summary, through: Size, step: Size) {
  spec reached = max(summary.trimmed_through, min(through, summary.trimmed_through + step))

  // The summary says which changes have gone, and keeps its last number and its other counts.
  claim store.pending(keys.summary())
    == :put(bytes.encode(Summary { ..summary, trimmed_through: reached }))

  // Those are deleted, and no later change, row, index entry or board is touched.
  claim removes_changes(old store, store, summary.trimmed_through, reached)

  var trimmed_through = summary.trimmed_through
  end = min(through, trimmed_through + step)
  while trimmed_through < end {
    trimmed_through += 1
    records.remove_board_change(edit store, trimmed_through)
  }

  records.write_summary(edit store, Summary { ..summary, trimmed_through })
}

// Apart from the summary, all that's done is to remove the changes above `after`, up to `through`.
spec fn removes_changes(was: Store, now: Store, after: Int, through: Int) -> Bool {
  every key: List<u8> {
    is_trimmed = any number: Size {
      after < number <= through and key == keys.board_change(number)
    }

    key == keys.summary()
      or now.pending(key) == if is_trimmed { :removed } else { was.pending(key) }
  }
}
