// The table, its index, the boards, the feed and the senders, as typed records in the store. Each
// row has a second copy, its stop, which is kept with its train's others so that one scan reads a
// journey.
import bytes { Bytes }
import io
import ./boards { Board, RowCount }
import ./departures { BoardId, Departure, DepartureId, Name, Rank, RowChange, Train }
import ./feed { BoardChange, Feed }
import ./journeys
import ./keys
import ./storage/sealing { Damaged, met_no_damage }
import ./storage/store { Store }
import ./times { Time }

// `place` says which kind of record it is, in the report of any damage.
fn decode<T: Bytes<bytes.Anywhere>>(saved: [u8], place: Str) -> T {
  bytes.try_decode<T>(saved) else fail Damaged { place }
}

// The settings for new boards, and counts for the whole store.
pub data Summary {
  rows_shown: RowCount,
  reserve_size: Size,
  departures: Size = 0,
  last_seq: Int = 0,  // The highest `seq` that was used up with no sender.
  refills: Size = 0,
  rows_reread: Size = 0,  // How many rows those refills have read from the table.
  feed: Feed = Feed.new(),
  trimmed_through: Size = 0,  // The board changes up to this number have been deleted.
  has_stops: Bool = false,    // Earlier versions didn't keep them.
}

pub Summary is Bytes { is_saved = true }

pub fn read_summary(store: Store) -> Summary {
  saved = store.get(keys.summary()) else fail Damaged { place: "summary" }
  decode(saved, "summary")
}

pub fn write_summary(edit store: Store, summary: Summary) {
  store.put(keys.summary(), bytes.encode(summary))
}

// Each named sender has a record of its own, since every command reads the whole summary.
pub data Sender { last_seq: Int }

pub Sender is Bytes { is_saved = true }

// Returns the highest `seq` that was used up in this sender's series, or 0 if there's none.
pub fn read_last_seq(store: Store, summary: Summary, sender: Name?) -> Int {
  // The answer comes from the sender's own record, and from nothing that another has sent.
  claim if sender is none { succeeds and result == summary.last_seq }
  claim if succeeds and sender is some(own) {
    any Store.get(_, key) returned record {
      key == keys.sender(own)
        and if record is some(encoded) {
          bytes.try_decode<Sender>(encoded) == Sender { last_seq: result }
        } else {
          result == 0
        }
    }
  }

  name = sender else return summary.last_seq
  saved = store.get(keys.sender(name)) else return 0
  decode_sender(saved).last_seq
}

fn decode_sender(saved: [u8]) -> Sender { decode(saved, "senders") }

// The unnamed series is in the summary, which the caller has to write.
pub fn write_last_seq(edit store: Store, edit summary: Summary, sender: Name?, seq: Int) {
  if sender is some(name) {
    store.put(keys.sender(name), bytes.encode(Sender { last_seq: seq }))
  } else {
    summary.last_seq = seq
  }
}

pub fn for_each_sender(store: Store, visit: fn(Sender)) {
  store.scan_all(keys.all_senders(), (_, saved) => visit(decode_sender(saved)))
}

fn decode_row(saved: [u8]) -> Departure { decode(saved, "table") }

pub fn read_row(store: Store, id: DepartureId) -> Departure? {
  claim if succeeds { met_no_damage() }

  decode_row(try store.get(keys.row(id)))
}

// Visits each station's rows together.
pub fn for_each_row<E>(store: Store, visit: fn(Departure) fails E | io.Error | Damaged) {
  store.scan_all(keys.whole_table(), (_, saved) => visit(decode_row(saved)))
}

// Gives every row its stop, if the store is one that an earlier version wrote.
pub fn add_missing_stops(edit store: Store) {
  // It touches no row, index entry, board, change or sender, and keeps the summary's counts.
  claim every key: List<u8> {
    key == keys.summary()
      or key.starts_with(keys.all_stops())
      or store.pending(key) == (old store).pending(key)
  }

  claim before write_summary(_, written) {
    last read_summary returned was and written == Summary { ..was, has_stops: true }
  }

  summary = read_summary(store)
  if summary.has_stops { return }

  var stops = List<(List<u8>, List<u8>)>()
  for_each_row(store, row => {
    invariant every entry in stops { entry.0.starts_with(keys.all_stops()) }

    stops.push((keys.stop(row.id()), bytes.encode(row)))
  })

  for (key, value) in take stops { store.put(key, value) }
  write_summary(edit store, Summary { ..summary, has_stops: true })
}

pub fn for_each_stop(store: Store, visit: fn(Departure)) {
  store.scan_all(keys.all_stops(), (key, saved) => {
    stop = decode_stop(saved)
    if key != keys.stop(stop.id()) { fail Damaged { place: "journeys" } }
    visit(stop)
  })
}

// Returns all of a train's stops, in order. In a store that has none yet, it reads the whole table.
pub fn read_stops(store: Store, summary: Summary, train: Train) -> List<Departure> {
  var stops = List<Departure>()
  if summary.has_stops {
    store.scan_all(keys.stops_of(train), (_, saved) => stops.push(decode_stop(saved)))
  } else {
    for_each_row(store, row => if row.train == train { stops.push(row) })
    stops.sort_by(stop => (stop.scheduled, stop.station[..]))
  }

  stops
}

// Returns the stops after this one on its journey, in order. It reads no further than the first
// that's at the station `through`.
pub fn read_later_stops(store: Store, start: Departure, through: Name?) -> List<Departure> {
  var later = List<Departure>()
  just_after = keys.stop(start.id()) + [0]
  store.scan(keys.stops_of(start.train), just_after, (_, saved) => {
    stop = decode_stop(saved)
    if not journeys.continues(later.last() else start, stop) { return false }

    is_last = stop.station == through
    later.push(stop)
    not is_last
  })

  later
}

// Returns the stops before this one on its journey, in order. The store only scans forward, so it
// looks back by the longest gap at a time, until it finds nothing there.
pub fn read_earlier_stops(store: Store, start: Departure) -> List<Departure> {
  var latest_first = List<Departure>()
  loop {
    var found = read_stops_just_before(store, (latest_first.last() else start).id())
    if found.is_empty() { break }
    found.reverse()
    latest_first.append(found)
  }

  latest_first.reverse()
  latest_first
}

fn read_stops_just_before(store: Store, id: DepartureId) -> List<Departure> {
  from = Time { minutes: max(id.scheduled.minutes - journeys.longest_gap, 0) }
  end = keys.stop(id)
  var found = List<Departure>()
  store.scan(keys.stops_of(id.train), keys.stops_at(id.train, from), (key, saved) => {
    if key >= end[..] { return false }
    found.push(decode_stop(saved))
    true
  })

  found
}

fn decode_stop(saved: [u8]) -> Departure { decode(saved, "journeys") }

// Changes the table, the stops and the index together. An index entry's value is its row's key.
pub fn write_row(edit store: Store, change: RowChange) {
  // The new row is saved, with its stop and an entry for each board that covers it. The old row,
  // its stop and its entries are removed, and nothing else is touched.
  claim every key: List<u8> {
    store.pending(key)
      == if change.after is some(after) and holds(key, after) {
        :put(bytes.encode(after))
      } else if change.after is some(after) and indexes(key, after) {
        :put(keys.row(after.id()))
      } else if change.before is some(before) and (holds(key, before) or indexes(key, before)) {
        :removed
      } else {
        (old store).pending(key)
      }
  }

  claim every number: Size {
    store.pending(keys.board_change(number)) == (old store).pending(keys.board_change(number))
  }

  claim every name: Name {
    store.pending(keys.sender(name)) == (old store).pending(keys.sender(name))
  }

  if change.before is some(before) { remove_row(edit store, before) }
  if change.after is some(after) { put_row(edit store, after) }
}

spec fn holds(key: List<u8>, row: Departure) -> Bool {
  key == keys.row(row.id()) or key == keys.stop(row.id())
}

spec fn indexes(key: List<u8>, row: Departure) -> Bool {
  any id: BoardId { id.covers(row) and key == keys.index_entry(id, row.rank()) }
}

fn remove_row(edit store: Store, row: Departure) {
  claim every key: List<u8> {
    store.pending(key)
      == if holds(key, row) or indexes(key, row) { :removed } else { (old store).pending(key) }
  }

  id = row.id()
  store.remove(keys.row(id))
  store.remove(keys.stop(id))
  for at, board in row.boards() {
    invariant every key: List<u8> {
      store.pending(key)
        == if holds(key, row)
            or row.boards()[..at].any(done => key == keys.index_entry(done, row.rank())) {
              :removed
            } else {
              (old store).pending(key)
            }
    }

    store.remove(keys.index_entry(board, row.rank()))
  }
}

fn put_row(edit store: Store, row: Departure) {
  claim every key: List<u8> {
    store.pending(key)
      == if holds(key, row) {
        :put(bytes.encode(row))
      } else if indexes(key, row) {
        :put(keys.row(row.id()))
      } else {
        (old store).pending(key)
      }
  }

  id = row.id()
  row_key = keys.row(id)
  encoded = bytes.encode(row)
  store.put(row_key, encoded)
  store.put(keys.stop(id), encoded)
  for at, board in row.boards() {
    invariant every key: List<u8> {
      store.pending(key)
        == if holds(key, row) {
          :put(bytes.encode(row))
        } else if row.boards()[..at].any(done => key == keys.index_entry(done, row.rank())) {
          :put(row_key)
        } else {
          (old store).pending(key)
        }
    }

    store.put(keys.index_entry(board, row.rank()), row_key)
  }
}

// Returns a group's first `count` departures whose rank is `from` or later.
pub fn read_index(store: Store, id: BoardId, from: Rank, count: RowCount) -> List<Departure> {
  var found = List<Departure>()
  store.scan(keys.index_prefix(id), keys.index_entry(id, from), (_, row_key) => {
    found.push(decode_row(store.get(row_key) else fail Damaged { place: "index" }))
    found.size < count
  })

  found
}

// A board is first stored when its group gets a departure, so one that isn't there is empty.
pub fn read_board(store: Store, summary: Summary, id: BoardId) -> Board {
  claim if succeeds { met_no_damage() }

  saved = store.get(keys.board(id)) else return Board.new(summary.rows_shown, summary.reserve_size)
  decode_board(saved)
}

fn decode_board(saved: [u8]) -> Board { decode(saved, "boards") }

pub fn for_each_board(store: Store, visit: fn(Board)) {
  store.scan_all(keys.all_boards(), (_, saved) => visit(decode_board(saved)))
}

pub fn write_board(edit store: Store, id: BoardId, board: Board) {
  store.put(keys.board(id), bytes.encode(board))
}

pub fn write_board_change(edit store: Store, change: BoardChange) {
  // It's saved under its own number, and over no other change.
  claim every number: Size {
    key = keys.board_change(number)
    store.pending(key)
      == if number == change.number { :put(bytes.encode(change)) } else { (old store).pending(key) }
  }

  claim every name: Name {
    store.pending(keys.sender(name)) == (old store).pending(keys.sender(name))
  }

  store.put(keys.board_change(change.number), bytes.encode(change))
}

pub fn remove_board_change(edit store: Store, number: Size) {
  store.remove(keys.board_change(number))
}

pub fn for_each_board_change<E>(
  store: Store,
  after: Size,
  visit: fn(BoardChange) fails E | io.Error | Damaged,
) {
  from = keys.board_change(after + 1)
  store.scan_all(keys.whole_feed(), (_, saved) => visit(decode(saved, "board changes")), from)
}
