// The rows of the table, the order that boards show them in, and the boards that each is on.
import bytes { Bytes }
import json { Json }
import ./times { Minutes, Time }

pub type Name = Text where not it.is_empty(), "can't be empty"
pub type Train = Int where it >= 0

// A train's number is used again every day, and a loop line calls at a station more than once, so
// the scheduled time is part of what identifies a departure.
pub data DepartureId { station: Name, train: Train, scheduled: Time }

pub data Departure {
  station: Name,
  train: Train,
  scheduled: Time,
  delay: Minutes = 0,
  platform: Name,
  direction: Name,
  destination: Name,
} where is_possible_delay(scheduled, delay), "the delay goes past the year 9999"

pub Departure is Bytes { is_saved = true }
pub Departure is Json

pub fn is_possible_delay(scheduled: Time, delay: Minutes) -> Bool {
  Minutes.of(scheduled.minutes + delay) is not none
}

pub fn Departure.id(self) -> DepartureId {
  DepartureId { station: @station, train: @train, scheduled: @scheduled }
}

// A place in a board's order, which compares these fields in turn. No two departures from one
// station have the same rank.
pub data Rank { expected: Time, train: Train, scheduled: Time }

pub Rank is Ordered

pub fn Departure.rank(self) -> Rank {
  expected = Time { minutes: @scheduled.minutes + @delay }
  Rank { expected, train: @train, scheduled: @scheduled }
}

// The departure that's expected first comes first, and a tie goes to the lower train number.
pub proof fn ties_go_by_train_number(a: Departure, b: Departure) {
  claim if a.scheduled.minutes + a.delay < b.scheduled.minutes + b.delay { a.rank() < b.rank() }
  claim if a.scheduled.minutes + a.delay == b.scheduled.minutes + b.delay and a.train < b.train {
    a.rank() < b.rank()
  }
}

// Two departures from one station never tie completely, so a board's order is never left to chance.
pub proof fn ranks_are_unique(a: Departure, b: Departure) {
  claim if a.station == b.station and a.rank() == b.rank() { a.id() == b.id() }
}

// Names a board. One with no platform or no direction shows the trains for all of them.
pub data BoardId { station: Name, platform: Name? = none, direction: Name? = none }

pub fn BoardId.covers(self, departure: Departure) -> Bool {
  departure.station == @station
    and (@platform is none or @platform == departure.platform)
    and (@direction is none or @direction == departure.direction)
}

pub fn Departure.boards(self) -> List<BoardId> {
  claim every board: BoardId { result.has(board) == board.covers(self) }

  [
    BoardId { station: @station },
    BoardId { station: @station, platform: @platform },
    BoardId { station: @station, direction: @direction },
    BoardId { station: @station, platform: @platform, direction: @direction },
  ]
}

// What an update does to one row of the table. A new row has no `before`, and one that's removed
// has no `after`.
pub data RowChange { before: Departure?, after: Departure? }

// Returns the change as one board sees it. A train that moves to another platform is removed from
// one board, and is new to another.
pub fn RowChange.seen_by(self, board: BoardId) -> RowChange {
  claim every row: Departure {
    (result.before == row) == (@before == row and board.covers(row))
      and (result.after == row) == (@after == row and board.covers(row))
  }

  RowChange { before: if_covered(@before, board), after: if_covered(@after, board) }
}

fn if_covered(row: Departure?, board: BoardId) -> Departure? {
  if row is some(departure) and board.covers(departure) { departure } else { none }
}

pub fn RowChange.affected_boards(self) -> List<BoardId> {
  // A change reaches every board that has the train before or after it, and no other.
  claim every board: BoardId {
    result.has(board)
      == ((@before is some(before) and board.covers(before))
        or (@after is some(after) and board.covers(after)))
  }

  // It reaches none twice.
  claim every j in 0..result.size {
    every i in 0..j { result[i] != result[j] }
  }

  var boards = List<BoardId>()
  if @before is some(before) { boards = before.boards() }
  if @after is some(after) {
    for board in take after.boards() { boards.push_unique(board) }
  }

  boards
}
