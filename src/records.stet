// The typed records in the store. This file has the summary, the senders, the boards and the board
// changes, in that order, and the parts in records/ have the departures.
import bytes { Bytes }
import io
import ./boards { Board, RowCount }
import ./departures { BoardId, Departure, DepartureId, Name, Rank, RowChange, Train }
import ./feed { BoardChange, Feed }
import ./journeys
import ./keys
import ./storage/sealing { Damaged, met_no_damage }
import ./storage/store { Store }
import ./times { Time }

part records/rows, records/stops

// `place` says which kind of record it is, in the report of any damage.
fn decode<T: Bytes<bytes.Anywhere>>(saved: [u8], place: Str) -> T {
  bytes.try_decode<T>(saved) else fail Damaged { place }
}

// The settings for new boards, and counts for the whole store.
pub data Summary {
  rows_shown: RowCount,
  reserve_size: Size,
  departures: Size = 0,
  last_seq: Int = 0,  // The highest `seq` that was used up with no sender.
  refills: Size = 0,
  rows_reread: Size = 0,  // How many rows those refills have read from the table.
  feed: Feed = Feed.new(),
  trimmed_through: Size = 0,  // The board changes up to this number have been deleted.
  has_stops: Bool = false,    // Earlier versions didn't keep them.
}

pub Summary is Bytes { is_saved = true }

pub fn read_summary(store: Store) -> Summary {
  saved = store.get(keys.summary()) else fail Damaged { place: "summary" }
  decode(saved, "summary")
}

pub fn write_summary(edit store: Store, summary: Summary) {
  store.put(keys.summary(), bytes.encode(summary))
}

// Each named sender has a record of its own, since every command reads the whole summary.
pub data Sender { last_seq: Int }

pub Sender is Bytes { is_saved = true }

fn decode_sender(saved: [u8]) -> Sender { decode(saved, "senders") }

// Returns the highest `seq` that was used up in this sender's series, or 0 if there's none.
pub fn read_last_seq(store: Store, summary: Summary, sender: Name?) -> Int {
  // The answer comes from the sender's own record, and from nothing that another has sent.
  claim if sender is none { succeeds and result == summary.last_seq }
  claim if succeeds and sender is some(own) {
    any Store.get(_, key) returned record {
      key == keys.sender(own)
        and if record is some(encoded) {
          bytes.try_decode<Sender>(encoded) == Sender { last_seq: result }
        } else {
          result == 0
        }
    }
  }

  name = sender else return summary.last_seq
  saved = store.get(keys.sender(name)) else return 0
  decode_sender(saved).last_seq
}

// The unnamed series is in the summary, which the caller has to write.
pub fn write_last_seq(edit store: Store, edit summary: Summary, sender: Name?, seq: Int) {
  if sender is some(name) {
    store.put(keys.sender(name), bytes.encode(Sender { last_seq: seq }))
  } else {
    summary.last_seq = seq
  }
}

pub fn for_each_sender(store: Store, visit: fn(Sender)) {
  store.scan_all(keys.all_senders(), (_, saved) => visit(decode_sender(saved)))
}

fn decode_board(saved: [u8]) -> Board { decode(saved, "boards") }

// A board is first stored when its group gets a departure, so one that isn't there is empty.
pub fn read_board(store: Store, summary: Summary, id: BoardId) -> Board {
  claim if succeeds { met_no_damage() }

  saved = store.get(keys.board(id)) else return Board.new(summary.rows_shown, summary.reserve_size)
  decode_board(saved)
}

pub fn for_each_board(store: Store, visit: fn(Board)) {
  store.scan_all(keys.all_boards(), (_, saved) => visit(decode_board(saved)))
}

pub fn write_board(edit store: Store, id: BoardId, board: Board) {
  store.put(keys.board(id), bytes.encode(board))
}

pub fn for_each_board_change<E>(
  store: Store,
  after: Size,
  visit: fn(BoardChange) fails E | io.Error | Damaged,
) {
  from = keys.board_change(after + 1)
  store.scan_all(keys.whole_feed(), (_, saved) => visit(decode(saved, "board changes")), from)
}

pub fn write_board_change(edit store: Store, change: BoardChange) {
  // It's saved under its own number, and over no other change.
  claim every number: Size {
    key = keys.board_change(number)
    store.pending(key)
      == if number == change.number { :put(bytes.encode(change)) } else { (old store).pending(key) }
  }

  claim every name: Name {
    store.pending(keys.sender(name)) == (old store).pending(keys.sender(name))
  }

  store.put(keys.board_change(change.number), bytes.encode(change))
}

pub fn remove_board_change(edit store: Store, number: Size) {
  store.remove(keys.board_change(number))
}
