// One board: the stored result of a query for the first few departures in a group, with a reserve
// of later ones. The board knows every departure before its boundary, and none from there on.
import bytes { Bytes }
import ./departures { BoardId, Departure, Rank, RowChange }

part exactness

// A board that needs a refill within this many changes of its last one doubles its reserve. A
// reserve of this size can't empty that soon, so it stops growing there.
const often = 32

pub type RowCount = Size where it >= 1

pub type Board {
  pub readonly rows_shown: RowCount,
  pub readonly reserve_size: Size,  // How many more rows it may keep than it shows.
  pub readonly known: List<Departure> = [],
  pub readonly boundary: Rank? = none,  // This is none if the board knows its whole group.
  pub readonly refills: Size = 0,
  changes_since_refill: Size = 0,
}
  claim is_in_order(@known)
  claim every row in @known { is_inside(row.rank(), @boundary) }
  claim @known.size - @rows_shown <= @reserve_size

pub Board is Bytes { is_saved = true }

// Returns the board of a group that has no departures.
pub fn Board.new(rows_shown: RowCount, reserve_size: Size) -> Board {
  Board { rows_shown, reserve_size }
}

pub spec fn is_in_order(rows: [Departure]) -> Bool {
  every i in 1..rows.size { rows[i - 1].rank() < rows[i].rank() }
}

fn is_inside(rank: Rank, boundary: Rank?) -> Bool {
  if boundary is some(limit) { rank < limit } else { true }
}

pub fn Board.shown(self) -> [Departure] { @known.first_items(@rows_shown) }

pub fn Board.reserve(self) -> [Departure] { @known[@shown().size..] }

// Returns the group's first `count` departures, however many the board shows. If it doesn't know
// them all, `read_index` has to give the rest: as many as it's asked for, from that rank on.
pub fn Board.first_rows<E>(
  self,
  count: RowCount,
  read_index: fn(Rank, RowCount) -> List<Departure> fails E,
) -> List<Departure> {
  var rows = copy @known.first_items(count)
  if rows.size < count and @boundary is some(from) {
    rows.append(read_index(from, count - rows.size))
  }

  rows
}

// Returns false for a change that lies wholly past the boundary, which the board can ignore.
pub fn Board.notices(self, change: RowChange) -> Bool {
  (change.before is some(before) and is_inside(before.rank(), @boundary))
    or (change.after is some(after) and is_inside(after.rank(), @boundary))
}

// Brings the board up to date with a change to one of its group's rows. `read_index` has to give
// the group as it is after the change.
pub fn Board.follow<E>(
  edit self,
  change: RowChange,
  read_index: fn(Refill) -> List<Departure> fails E,
) {
  @apply(change)
  if @plan_refill() is some(plan) { @refill(read_index(plan)) }
}

// Applies a change to one of the group's rows. This may leave the board needing a refill.
fn Board.apply(edit self, change: RowChange) {
  claim @rows_shown == old @rows_shown and @reserve_size == old @reserve_size

  // The boundary never moves out, so the board never vouches for trains that it hasn't seen.
  claim every rank: Rank {
    if is_inside(rank, @boundary) { is_inside(rank, old @boundary) }
  }

  // Before the boundary, the change is made and nothing else is touched.
  claim every row: Departure {
    @known.has(row)
      == (is_inside(row.rank(), @boundary) and is_left_by(change, row, (old @known).has(row)))
  }

  // A change costs the board at most one row.
  claim @known.size >= old @known.size - 1

  // A row is only dropped for lack of room.
  claim @boundary == old @boundary or @known.size == @rows_shown + @reserve_size

  // Only a change before the boundary counts toward "often".
  claim @refills == old @refills
  claim @changes_since_refill == old @changes_since_refill + Int((old self).notices(change))

  if not @notices(change) { return }
  @changes_since_refill += 1

  if change.before is some(before) { remove_row(edit @known, before.rank()) }

  // A train that's now past the boundary is forgotten, since unseen trains may be ahead of it.
  if change.after is some(after) and is_inside(after.rank(), @boundary) {
    insert_row(edit @known, after)
  }

  proof all_pairs_in_order(@known)

  // When the reserve overflows, the boundary moves in to the row that's dropped.
  if @known.size - @rows_shown > @reserve_size {
    dropped = @known.pop() else panic("an overfull board has a row")
    @boundary = dropped.rank()
  }
}

// Says whether a row is in the group after a change, given whether it was before.
spec fn is_left_by(change: RowChange, row: Departure, was_there: Bool) -> Bool {
  change.after == row
    or (was_there
      and not has_rank(change.before, row.rank())
      and not has_rank(change.after, row.rank()))
}

spec fn has_rank(row: Departure?, rank: Rank) -> Bool { row is some(it) and it.rank() == rank }

fn remove_row(edit rows: List<Departure>, rank: Rank) {
  proved require is_in_order(rows)
  claim is_in_order(rows) and old rows.size - 1 <= rows.size <= old rows.size
  claim every row: Departure {
    rows.has(row) == ((old rows).has(row) and row.rank() != rank)
  }

  proof all_pairs_in_order(rows)
  if rows.find_where(row => row.rank() == rank) is some(at) { _ = rows.remove(at) }
}

fn insert_row(edit rows: List<Departure>, new_row: Departure) {
  proved require is_in_order(rows)
  claim is_in_order(rows) and old rows.size <= rows.size <= old rows.size + 1
  claim every row: Departure {
    rows.has(row) == (row == new_row or ((old rows).has(row) and row.rank() != new_row.rank()))
  }

  proof all_pairs_in_order(rows)
  at = rows.find_where(row => row.rank() >= new_row.rank()) else rows.size
  if at < rows.size and rows[at].rank() == new_row.rank() {
    rows[at] = new_row
  } else {
    rows.insert(at, new_row)
  }
}

// A request for the group's first `count` departures whose rank is `from` or later.
pub data Refill { from: Rank, count: RowCount, next_reserve_size: Size }

// Returns none unless the board is short of rows to show, and the table may have more.
pub fn Board.plan_refill(self) -> Refill? {
  claim (result is not none) == (@known.size < @rows_shown and @boundary is not none)

  // A reserve doubles if it has emptied within 32 changes of a refill, and otherwise stays as it
  // is.
  claim if result is some(plan) {
    if @refills > 0 and @changes_since_refill <= 32 {
      plan.next_reserve_size == max(2 * @reserve_size, 1)
    } else {
      plan.next_reserve_size == @reserve_size
    }
  }

  // It never rereads a row that it knows, or more than it has room for and one for the boundary.
  claim if result is some(plan) {
    @known.all(row => row.rank() < plan.from)
      and @known.size + plan.count == @rows_shown + plan.next_reserve_size + 1
  }

  from = try @boundary
  if @known.size >= @rows_shown { return none }

  empties_often = @refills > 0 and @changes_since_refill <= often
  next_reserve_size = if empties_often { max(2 * @reserve_size, 1) } else { @reserve_size }

  // It asks for one more row than it keeps. That row's rank is the next boundary.
  Refill { from, count: @rows_shown + next_reserve_size - @known.size + 1, next_reserve_size }
}

// Takes the rows that the index gave for the planned refill.
fn Board.refill(edit self, take found: List<Departure>) {
  claim @rows_shown == old @rows_shown and @reserve_size >= old @reserve_size

  // One refill is always enough, and it fills the reserve too unless the group runs out.
  claim @boundary is none or @known.size == @rows_shown + @reserve_size

  // The reserve grows as planned, and the count toward "often" starts again.
  claim if (old self).plan_refill() returns some(plan) { @reserve_size == plan.next_reserve_size }
  claim @refills == old @refills + 1 and @changes_since_refill == 0

  plan = @plan_refill() else panic("only a board that has planned a refill gets one")
  if not answers(plan, found) { panic("the index's answer doesn't fit the plan") }

  @boundary = if found.size == plan.count { found.pop()?.rank() } else { none }
  @known.append(found)
  @reserve_size = plan.next_reserve_size
  @refills += 1
  @changes_since_refill = 0
}

fn answers(plan: Refill, found: [Departure]) -> Bool {
  found.size <= plan.count
    and found.all(row => row.rank() >= plan.from)
    and every i in 1..found.size { found[i - 1].rank() < found[i].rank() }
}
