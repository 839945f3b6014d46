// The proof that a board always shows what a fresh sorted query would. In this file, a table is a
// list of every station's departures, and a query is the list of one group's, in order.
part of boards

// The board knows exactly those of the query's rows that are before its boundary.
spec fn Board.agrees_with(self, query: [Departure]) -> Bool {
  @known.size <= query.size
    and @known == query[..@known.size]
    and every i in @known.size..query.size { not is_inside(query[i].rank(), @boundary) }
}

// It also shows the query's first rows, and needs no refill.
spec fn Board.matches(self, query: [Departure]) -> Bool {
  @agrees_with(query)
    and @shown() == query.first_items(@rows_shown)
    and (@known.size >= @rows_shown or @boundary is none)
}

pub proof fn new_board_agrees(rows_shown: RowCount, reserve_size: Size) {
  claim Board.new(rows_shown, reserve_size).matches([])
  claim Board.new(rows_shown, reserve_size).drains_slowly()
}

// A table, with the result of one board's query of it.
pub data Snapshot { table: List<Departure>, query: List<Departure> }

// This follows the spec's words, and shares no helper with the code that it judges.
spec fn Snapshot.is_for(self, id: BoardId) -> Bool {
  (every i in 1..@query.size { leaves_before(@query[i - 1], @query[i]) }) and every row: Departure {
    @query.has(row) == (@table.has(row) and is_in_group(row, id))
  }
}

spec fn leaves_before(a: Departure, b: Departure) -> Bool {
  (a.scheduled.minutes + a.delay, a.train, a.scheduled.minutes)
    < (b.scheduled.minutes + b.delay, b.train, b.scheduled.minutes)
}

spec fn is_in_group(row: Departure, id: BoardId) -> Bool {
  row.station == id.station
    and row.platform == (id.platform else row.platform)
    and row.direction == (id.direction else row.direction)
}

// The change's `before` is the row that the table had for its departure, and `after` replaces it.
spec fn turns(change: RowChange, was: [Departure], now: [Departure]) -> Bool {
  (change.before is not some(before) or was.has(before))
    and (every row in was {
      if change.after is some(after) and after.id() == row.id() { change.before == row }
    })
    and every row: Departure {
      now.has(row) == (change.after == row or (was.has(row) and change.before != row))
    }
}

// Routes a change to any row of the table as the engine does, and shows that any board matches its
// query afterward, whether or not the change reached it. Nothing calls this: it's here for its
// claims.
pub fn route_change(
  edit board: Board,
  id: BoardId,
  change: RowChange,
  was: Snapshot,
  now: Snapshot,
) {
  proved require was.is_for(id) and now.is_for(id) and turns(change, was.table, now.table)
  proved require board.matches(was.query)

  claim board.matches(now.query) and board.rows_shown == old board.rows_shown

  seen = change.seen_by(id)

  // What the group sees of the change is all that has happened to its query.
  prove every row: Departure {
    now.query.has(row) == is_left_by(seen, row, was.query.has(row))
  }

  if change.affected_boards().has(id) and board.notices(seen) {
    follow_change(edit board, seen, was.query, now.query)
  } else {
    proof known_rows_are_a_prefix(board.known, board.boundary, now.query)
  }
}

// Has a board follow a change that turns the query `was` into `now`, which stands for the index.
pub fn follow_change(edit board: Board, change: RowChange, was: [Departure], now: [Departure]) {
  proved require is_in_order(was) and is_in_order(now)
  proved require every row: Departure { now.has(row) == is_left_by(change, row, was.has(row)) }
  proved require board.agrees_with(was)

  claim board.matches(now) and board.rows_shown == old board.rows_shown

  // A board with even one row in reserve absorbs any change without reading the table.
  claim if old board.known.size > old board.rows_shown { board.refills == old board.refills }

  // This says where the board stands before any refill.
  spec applied = after_applying(board, change)
  proof known_rows_are_a_prefix(applied.known, applied.boundary, now)

  // So the rows from the boundary on are the rest of the query, in order.
  proof all_pairs_in_order(now)

  board.follow(change, plan => {
    start = now.find_where(row => row.rank() >= plan.from) else now.size
    prove start == applied.known.size
    now[start..].first_items(plan.count)
  })
}

// Asks a board for any number of rows, where `query` stands for the index. Nothing calls this
// either.
pub fn ask_for_rows(board: Board, count: RowCount, query: [Departure]) -> List<Departure> {
  proved require is_in_order(query) and board.matches(query)

  claim result == query.first_items(count)
  claim if count == board.rows_shown { result == board.shown() }

  board.first_rows(count, (from, missing) => {
    start = query.find_where(row => row.rank() >= from) else query.size
    query[start..].first_items(missing)
  })
}

// Each change since the last refill has cost the board at most one row of its reserve.
spec fn Board.drains_slowly(self) -> Bool {
  @refills == 0
    or @boundary is none
    or @known.size + @changes_since_refill >= @rows_shown + @reserve_size
}

// However changes come, a reserve never grows without limit. Nothing calls this either.
pub fn follow_any_change(edit board: Board, change: RowChange, found: [Departure]) {
  proved require board.drains_slowly()

  claim board.drains_slowly()
  claim old board.reserve_size <= board.reserve_size <= max(old board.reserve_size, 62)

  board.follow(change, _ => copy found)
}

fn after_applying(take board: Board, change: RowChange) -> Board {
  board.apply(change)
  board
}

pub proof fn all_pairs_in_order(rows: [Departure]) {
  require is_in_order(rows)
  claim every j in 0..rows.size {
    every i in 0..j { rows[i].rank() < rows[j].rank() }
  }
}

// The rows before a boundary are the first rows of the query.
proof fn known_rows_are_a_prefix(known: [Departure], boundary: Rank?, query: [Departure]) {
  require is_in_order(known), is_in_order(query)
  require every row: Departure {
    known.has(row) == (query.has(row) and is_inside(row.rank(), boundary))
  }

  claim known.size <= query.size and known == query[..known.size]
  claim every i in known.size..query.size { not is_inside(query[i].rank(), boundary) }

  end = query.find_where(row => not is_inside(row.rank(), boundary)) else query.size
  same_members_sorted(known, query[..end], (a, b) => a.rank() < b.rank())
}
