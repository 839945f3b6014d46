// A store of departures and their boards. This file opens one and answers queries, and the parts
// in engine/ change it. An update goes through batches, planning.stet, routing and then announcing.
import bytes
import io
import ./audit
import ./boards { Board, RowCount }
import ./departures { BoardId, Departure, Name, RowChange, Train }
import ./feed { BoardChange, Feed }
import ./journeys
import ./keys
import ./pacing { Turn }
import ./planning { plan_changes }
import ./records { Summary }
import ./storage/sealing { Damaged }
import ./storage/store as storage { Store }
import ./updates { Refusal, Update }

part engine/batches, engine/routing, engine/announcing, engine/saving, engine/trimming

pub type Engine { store: Store, turn: Turn = Turn {} }

pub fn create(folder: Path, rows_shown: RowCount, reserve_size: Size) {
  summary = Summary { rows_shown, reserve_size, has_stops: true }
  storage.create(folder, keys.summary(), bytes.encode(summary))
}

// What's read from an engine is all from one commit: the latest when it was opened, or its own
// last.
pub fn open_to_edit(folder: Path) -> Engine { Engine { store: storage.open_to_edit(folder) } }

pub fn open_to_read(folder: Path) -> Engine { Engine { store: storage.open_to_read(folder) } }

pub fn Engine.summary(self) -> Summary { records.read_summary(@store) }

pub fn Engine.last_seq(self, sender: Name?) -> Int {
  records.read_last_seq(@store, @summary(), sender)
}

pub fn Engine.board(self, id: BoardId) -> Board { records.read_board(@store, @summary(), id) }

// Returns a board's next trains: `count` of them, or else as many as it shows. Any that are past
// its boundary come from the index, and the board doesn't keep them.
pub fn Engine.next_trains(self, id: BoardId, count: RowCount?) -> List<Departure> {
  // It reads the index only if the board can't fill the request, and then just for the rows that
  // it lacks, from its own boundary on.
  claim before records.read_index(_, asked, from, missing) {
    last records.read_board(_, _, read_id) returned stored
      and read_id == id
      and asked == id
      and stored.boundary == from
      and stored.known.size + missing == (count else stored.rows_shown)
  }

  claim never uses Store.scan except [records.read_index]

  board = @board(id)
  board.first_rows(count else board.rows_shown, (from, missing) => {
    records.read_index(@store, id, from, missing)
  })
}

pub fn Engine.journeys_of(self, train: Train) -> List<List<Departure>> {
  journeys.split(records.read_stops(@store, @summary(), train))
}

pub fn Engine.verify(self) -> audit.Totals { audit.check(@store) }

// A follower that gets either of these has to start again from the boards. It may be ahead of the
// store because the store was restored from a backup.
pub type NoSuchChange = not_yet(Size) | trimmed(Size)

pub NoSuchChange is Shown {
  fn text(self) -> LogLine {
    match self {
      :not_yet(number) => "there's no change {number} yet"
      :trimmed(number) => "the changes up to {number} have been trimmed"
    }
  }
}

// Visits the board changes whose numbers are above `after`, in order.
pub fn Engine.for_each_change<E>(
  self,
  after: Size,
  visit: fn(BoardChange) fails E | io.Error | Damaged | NoSuchChange,
) {
  // A follower is refused if it would miss a trimmed change, or is ahead of the store.
  claim before records.for_each_board_change(_, start, _) {
    start == after
      and last Engine.summary returned latest
      and latest.trimmed_through <= after <= latest.feed.last_number
  }

  summary = @summary()
  if after > summary.feed.last_number { fail NoSuchChange.not_yet(after) }
  if after < summary.trimmed_through { fail NoSuchChange.trimmed(summary.trimmed_through) }
  records.for_each_board_change(@store, after, visit)
}
