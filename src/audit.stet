// Checks a whole store against fresh sorted queries of its table. This reads every block, so it
// finds any damage too.
import bytes
import xxh
import ./departures { BoardId, Departure }
import ./keys
import ./records { Summary }
import ./storage/sealing { Damaged }
import ./storage/store { Store }

pub data Totals {
  departures: Size = 0,
  boards: Size = 0,
  index_entries: Size = 0,
  known_rows: Size = 0,
}

// Stands for a set of departures, in whatever order they come. The table and the stops are in
// different orders, and looking each row up would take far longer than the rest of the check.
data Digest { count: Size = 0, hash: u64 = 0 }

fn Digest.add(edit self, row: Departure) {
  @count += 1
  @hash = @hash +% xxh.xxh64(bytes.encode(row), 0)
}

// Fails with Damaged at the first thing that's wrong. It holds one station's rows at a time.
pub fn check(store: Store) -> Totals {
  summary = records.read_summary(store)
  var totals = Totals {}, station = List<Departure>(), table = Digest {}
  records.for_each_row(store, row => {
    if station.last() is some(previous) and previous.station != row.station {
      totals.check_station(store, summary, replace(edit station, []))
    }

    table.add(row)
    station.push(row)
  })

  totals.check_station(store, summary, station)

  // Anything beyond these totals belongs to a group that has no departures.
  var known_rows = 0
  records.for_each_board(store, board => known_rows += board.known.size)
  if known_rows != totals.known_rows { fail Damaged { place: "boards" } }
  if count_keys(store, keys.whole_index()) != totals.index_entries {
    fail Damaged { place: "index" }
  }

  if summary.departures != totals.departures { fail Damaged { place: "summary" } }

  check_numbers(store, summary)

  var stops = Digest {}
  records.for_each_stop(store, stop => stops.add(stop))
  expected_stops = if summary.has_stops { table } else { Digest {} }
  if stops != expected_stops { fail Damaged { place: "journeys" } }

  // There's nothing to compare these with, but reading them finds any damage.
  records.for_each_sender(store, _ => {})
  totals
}

fn Totals.check_station(edit self, store: Store, summary: Summary, take rows: List<Departure>) {
  rows.sort_by(row => row.rank())
  @departures += rows.size
  for id in Set.of(rows.flat_map(row => row.boards())) {
    query = rows.filter(row => id.covers(row))
    board = records.read_board(store, summary, id)
    if board.shown() != query.first_items(summary.rows_shown)
        or board.known
          != query.filter(row => board.boundary is not some(limit) or row.rank() < limit) {
      fail Damaged { place: "boards of {id.station}" }
    }

    check_index(store, id, query)
    @boards += 1
    @index_entries += query.size
    @known_rows += board.known.size
  }
}

fn check_index(store: Store, id: BoardId, query: [Departure]) {
  var entries = List<(List<u8>, List<u8>)>()
  store.scan_all(keys.index_prefix(id), (key, row_key) => entries.push((key, row_key)))

  if entries != query.map(row => (keys.index_entry(id, row.rank()), keys.row(row.id()))) {
    fail Damaged { place: "index of {id.station}" }
  }
}

fn count_keys(store: Store, prefix: [u8]) -> Size {
  var count = 0
  store.scan_all(prefix, (_, _) => count += 1)

  count
}

fn check_numbers(store: Store, summary: Summary) {
  var last_number = summary.trimmed_through
  records.for_each_board_change(store, 0, change => {
    if change.number != last_number + 1 { fail Damaged { place: "board changes" } }
    last_number = change.number
  })

  if last_number != summary.feed.last_number { fail Damaged { place: "board changes" } }
}
