import ./samples { departure }

// A board beside a plain list that stands for the table.
type Station { board: Board, table: List<Departure> = [] }

fn Station.query(self) -> List<Departure> {
  @table.sorted_by(row => (row.scheduled.minutes + row.delay, row.train))
}

// Puts a row in place of the train's, or removes the train's.
fn Station.set(edit self, train: Int, after: Departure?) {
  before: Departure? = @table.first_where(row => row.train == train)
  @table.retain(row => row.train != train)
  if after is some(row) { @table.push(row) }

  query = @query()
  @board.follow(RowChange { before, after }, plan => {
    query.filter(row => row.rank() >= plan.from).first_items(plan.count)
  })
}

fn Station.trains_shown(self) -> List<Int> { @board.shown().map(row => row.train) }

// Train n leaves at minute 10n. The board shows two, and has one in reserve.
fn station_with(trains: Int) -> Station {
  var station = Station { board: Board.new(2, 1) }
  for train in 1..=trains { station.set(train, departure(train, 10 * train)) }
  station
}

test "the reserve absorbs a cancellation, and only the next one needs a refill" {
  var station = station_with(9)
  station.set(1, none)
  expect station.trains_shown() == [2, 3] and station.board.refills == 0
  station.set(2, none)
  expect station.trains_shown() == [3, 4] and station.board.refills == 1
  expect station.board.reserve() == [departure(5, 50)]
}

test "a train that's delayed past the boundary gives way to unseen trains" {
  var station = station_with(9)
  station.set(1, departure(1, 10, delay: 45))
  station.set(2, none)
  expect station.trains_shown() == [3, 4]
  station.set(3, none)
  station.set(4, none)
  expect station.trains_shown() == [5, 1]
}

test "a tie with the boundary goes by train number" {
  var station = station_with(9)
  station.set(1, departure(1, 10, delay: 30))
  expect station.board.reserve() == [departure(1, 10, delay: 30)]
  station.set(1, none)
  station.set(10, departure(10, 40))
  expect station.board.reserve().is_empty()
}

test "a board that knows its whole group never asks for a refill" {
  var station = station_with(3)
  for train in 1..=3 { station.set(train, none) }
  expect station.trains_shown().is_empty() and station.board.refills == 0
}

test "a longer view asks the index for just the rows that the board lacks" {
  (trains, count, wanted) = each((9, 1, 0), (9, 3, 0), (9, 4, 1), (9, 12, 9), (3, 12, 0))
  station = station_with(trains)
  var asked_for = 0
  rows = station.board.first_rows(count, (from, missing) => {
    asked_for += missing
    station.query().filter(row => row.rank() >= from).first_items(missing)
  })

  expect rows == station.query().first_items(count) and asked_for == wanted
}

test "a reserve that empties often doubles, until it doesn't" {
  var station = station_with(200), sizes = List<Int>()
  for train in 1..=150 {
    refills = station.board.refills
    station.set(train, none)
    if station.board.refills > refills { sizes.push(station.board.reserve_size) }
  }

  expect sizes == [1, 2, 4, 8, 16, 32, 32, 32, 32]
}

test "a reserve grows if it empties at the 32nd change, and not at the 33rd" {
  (changes, reserve_size) = each((32, 2), (33, 1))
  var station = station_with(20)
  for train in 1..=2 { station.set(train, none) }
  for count in 0..changes - 2 { station.set(3, departure(3, 30, delay: 1 + count % 2)) }
  for train in 10..=20 { station.set(train, none) }  // These are past the boundary, so don't count.
  for train in 3..=4 { station.set(train, none) }
  expect station.board.refills == 2 and station.board.reserve_size == reserve_size
}

type Few = Int where 0 <= it <= 3
type SomeTrain = Int where 0 <= it <= 11
type Step = set(SomeTrain, Few, Few) | remove(SomeTrain)

test "a board matches a fresh query" (extra_rows: Few, reserve_size: Few, steps: List<Step>) {
  var station = Station { board: Board.new(1 + extra_rows, reserve_size) }
  for train in 0..10 { station.set(train, departure(train, train % 4)) }
  for step in steps {
    match step {
      :set(train, minute, delay) => station.set(train, departure(train, minute, delay))
      :remove(train) => station.set(train, none)
    }

    expect station.board.shown() == station.query().first_items(1 + extra_rows)
  }
}
