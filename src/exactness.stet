// The proof that a board always shows what a fresh sorted query would. In this file, a query is the
// list of all the group's departures, in order.
part of boards

// The board knows exactly those of the query's rows that are before its boundary.
spec fn Board.agrees_with(self, query: [Departure]) -> Bool {
  @known.size <= query.size
    and @known == query[..@known.size]
    and every i in @known.size..query.size { not is_inside(query[i].rank(), @boundary) }
}

pub proof fn new_board_agrees(rows_shown: RowCount, reserve_size: Size) {
  claim Board.new(rows_shown, reserve_size).agrees_with([])
}

// Has a board follow a change that turns the query `was` into `now`, which stands for the index.
// Nothing calls this: it's here for its claims.
pub fn follow_change(edit board: Board, change: RowChange, was: [Departure], now: [Departure]) {
  proved require is_in_order(was) and is_in_order(now)
  proved require every row: Departure { now.has(row) == is_left_by(change, row, was.has(row)) }
  proved require board.agrees_with(was)

  claim board.agrees_with(now)
  claim board.shown() == now.first_items(old board.rows_shown)

  // A board with even one row in reserve absorbs any change without reading the table.
  claim if old board.known.size > old board.rows_shown { board.refills == old board.refills }

  // This says where the board stands before any refill.
  spec applied = after_applying(board, change)
  proof known_rows_are_a_prefix(applied.known, applied.boundary, now)
  proof all_pairs_in_order(now)

  board.follow(change, plan => {
    start = now.find_where(row => row.rank() >= plan.from) else now.size
    prove start == applied.known.size
    now[start..].first_items(plan.count)
  })
}

fn after_applying(take board: Board, change: RowChange) -> Board {
  board.apply(change)
  board
}

proof fn all_pairs_in_order(rows: [Departure]) {
  require is_in_order(rows)
  claim every j in 0..rows.size {
    every i in 0..j { rows[i].rank() < rows[j].rank() }
  }
}

// The rows before a boundary are the first rows of the query.
proof fn known_rows_are_a_prefix(known: [Departure], boundary: Rank?, query: [Departure]) {
  require is_in_order(known), is_in_order(query)
  require every row: Departure {
    known.has(row) == (query.has(row) and is_inside(row.rank(), boundary))
  }

  claim known.size <= query.size and known == query[..known.size]
  claim every i in known.size..query.size { not is_inside(query[i].rank(), boundary) }

  end = query.find_where(row => not is_inside(row.rank(), boundary)) else query.size
  same_members_sorted(known, query[..end], (a, b) => a.rank() < b.rank())
}
