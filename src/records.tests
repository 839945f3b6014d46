import system { FakeDisk }
import ./model { Railway, all_boards }
import ./samples { departure }
import ./storage/store as storage

with Fs, Disk, FileInfo, FileControl = FakeDisk.new()

type Few = Int where 0 <= it <= 3

// A departure is put in the table, or removed if it has no platform.
data Step { train: Few, minute: Few, delay: Few, platform: Platform?, writes_run: Bool }
type Platform = Int where 1 <= it <= 2
type Steps = List<Step> where it.size <= 20

// The train numbers straddle 256, where a key's number gains a byte.
fn Step.row(self) -> Departure {
  departure(254 + @train, @minute, @delay, "{@platform else 1}")
}

test "the index gives a refill just the rows that it asks for" (
  steps: Steps,
  from: Step,
  more: Few,
) {
  storage.create("db", keys.summary(), [])
  var store = storage.open("db"), railway = Railway {}
  for step in steps {
    row = step.row()
    before: Departure? = railway.departures.first_where(other => other.id() == row.id())
    after: Departure? = if step.platform is none { none } else { row }
    railway.departures.retain(other => other.id() != row.id())
    if after is not none { railway.departures.push(row) }

    store.transact(if step.writes_run { 0 } else { 10_000 }, (edit open_store) => {
      expect read_row(open_store, row.id()) == before
      write_row(edit open_store, RowChange { before, after })
    })
  }

  plan = Refill { from: from.row().rank(), count: 1 + more, next_reserve_size: 0 }
  for id in all_boards() {
    wanted = railway.query(id, steps.size).filter(row => row.rank() >= plan.from)
    expect read_for_refill(store, id, plan) == wanted.first_items(plan.count)
  }
}
