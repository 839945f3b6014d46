import system { FakeDisk }
import ./model { Railway, all_boards }
import ./samples { departure }
import ./storage/store as storage

with Fs, Disk, FileInfo, FileControl = FakeDisk.new()

fn new_store() -> Store {
  storage.create("db", keys.summary(), bytes.encode(Summary { rows_shown: 2, reserve_size: 1 }))
  storage.open_to_edit("db")
}

type Few = Int where 0 <= it <= 3

// A departure is put in the table, or removed if it has no platform.
data Step { train: Few, minute: Few, delay: Few, platform: Platform?, writes_run: Bool }
type Platform = Int where 1 <= it <= 2
type Steps = List<Step> where it.size <= 20

// The train numbers straddle 256, where a key's number gains a byte.
fn Step.row(self) -> Departure {
  departure(254 + @train, @minute, @delay, "{@platform else 1}")
}

test "the index gives a refill just the rows that it asks for" (
  steps: Steps,
  from: Step,
  more: Few,
) {
  var store = new_store(), railway = Railway {}
  for step in steps {
    row = step.row()
    before: Departure? = railway.departures.first_where(other => other.id() == row.id())
    after: Departure? = if step.platform is none { none } else { row }
    railway.departures.retain(other => other.id() != row.id())
    if after is not none { railway.departures.push(row) }

    store.transact(if step.writes_run { 0 } else { 10_000 }, (edit open_store) => {
      expect read_row(open_store, row.id()) == before
      write_row(edit open_store, RowChange { before, after })
    })
  }

  (start, count) = (from.row().rank(), 1 + more)
  for id in all_boards() {
    wanted = railway.query(id, steps.size).filter(row => row.rank() >= start)
    expect read_index(store, id, start, count) == wanted.first_items(count)
  }
}

test "a record that can't be decoded is reported, and not taken for a missing one" {
  var store = new_store()
  (row, id) = (departure(1, 0), BoardId { station: "東京" })
  summary = read_summary(store)
  for key in [
    keys.summary(),
    keys.row(row.id()),
    keys.board(id),
    keys.board_change(1),
    keys.sender("a"),
  ] {
    store.put(key, [0xff])
  }

  expect read_summary(store) fails Damaged { place: "summary" }
  expect read_row(store, row.id()) fails Damaged { place: "table" }
  expect read_board(store, summary, id) fails Damaged { place: "boards" }
  expect for_each_board_change(store, 0, _ => {}) fails Damaged { place: "board changes" }
  expect read_last_seq(store, summary, "a") fails Damaged { place: "senders" }
}

test "a lost summary, or an index entry with no row, is reported" {
  var store = new_store()
  row = departure(1, 0)
  write_row(edit store, RowChange { before: none, after: row })
  store.remove(keys.row(row.id()))
  store.remove(keys.summary())

  id = BoardId { station: "東京" }
  expect read_index(store, id, row.rank(), 1) fails Damaged { place: "index" }
  expect read_summary(store) fails Damaged { place: "summary" }
}

type StationIndex = Int where 0 <= it < 4
data Call { train: Few, minute: Few, station: StationIndex }
type Calls = List<Call> where it.size <= 20

const stations: List<Text> = ["b", "aa", "a", "東"]

test "a train's stops are the same whether they're read from the table or kept" (calls: Calls) {
  var store = new_store()
  for call in calls {
    row = Departure { ..departure(254 + call.train, call.minute), station: stations[call.station] }
    write_row(edit store, RowChange { before: none, after: row })
  }

  summary = read_summary(store)
  for train in 254..258 {
    expect read_stops(store, Summary { ..summary, has_stops: false }, train)
      == read_stops(store, Summary { ..summary, has_stops: true }, train)
  }
}

table Gap  | minutes: Int {
  tie      | 0
  short    | 1
  half     | 180
  longest  | 360
  too_long | 361
}

type Gaps = List<Gap> where it.size <= 10

test "from any stop, the rest of its journey is found, even at the start of the year 0" (
  gaps: Gaps,
) {
  var store = new_store(), railway = Railway {}, minutes = 0
  for at, gap in gaps {
    minutes += gap.minutes
    for train in 255..258 {
      row = Departure { ..departure(train, 0), station: "{9 - at}", scheduled: Time { minutes } }
      write_row(edit store, RowChange { before: none, after: row })
      railway.departures.push(row)
    }
  }

  for journey in railway.journeys(256) {
    for at, stop in journey {
      expect read_earlier_stops(store, stop) == journey[..at]
      expect read_later_stops(store, stop, none) == journey[at + 1..]
      for end in at + 1..journey.size {
        expect read_later_stops(store, stop, journey[end].station) == journey[at + 1..end + 1]
      }
    }
  }
}
