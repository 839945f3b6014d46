// What the commands print.
import json { Json }
import unicode
import ./boards { Board }
import ./departures { BoardId, Departure, Rank, Train }
import ./feed { BoardChange }
import ./records { Summary }

pub fn change_line(change: BoardChange) -> Text { json.encode(change) + "\n" }

// A display with the store's own number of rows can start from these, and follow the changes after
// `last_change`.
data ShownBoard is Json { board: BoardId, last_change: Size, rows: List<Departure> }

pub fn board_json(id: BoardId, take rows: List<Departure>, last_change: Size) -> Text {
  json.encode(ShownBoard { board: id, last_change, rows }) + "\n"
}

pub fn board_table(trains: [Departure]) -> Text {
  if trains.is_empty() { return "No departures\n" }

  var rows: List<List<Text>> = [["Time", "Delay", "Train", "Platform", "Direction", "Destination"]]
  for row in trains {
    delay = if row.delay > 0 { "+{row.delay}" } else { "" }
    rows.push([
      "{row.scheduled}",
      delay,
      "{row.train}",
      row.platform,
      row.direction,
      row.destination,
    ])
  }

  unicode.format_table(rows, [:left, :right, :right])
}

data Journey is Json { train: Train, departures: List<Departure> }

pub fn journey_line(train: Train, take departures: List<Departure>) -> Text {
  json.encode(Journey { train, departures }) + "\n"
}

data BoardDetails {
  board: BoardId,
  rows: List<Departure>,
  reserve: List<Departure>,
  boundary: Rank?,
  reserve_size: Size,
  refills: Size,
}

BoardDetails is Json { writes_null = true }

pub fn board_details(id: BoardId, board: Board) -> Text {
  details = BoardDetails {
    board: id,
    rows: board.shown(),
    reserve: board.reserve(),
    boundary: board.boundary,
    reserve_size: board.reserve_size,
    refills: board.refills,
  }

  json.encode(details) + "\n"
}

data Status is Json {
  rows: Size,
  departures: Size,
  last_seq: Int,
  last_change: Size,
  trimmed_through: Size,
  refills: Size,
  rows_reread: Size,
}

pub fn status(summary: Summary, last_seq: Int) -> Text {
  counts = Status {
    rows: summary.rows_shown,
    departures: summary.departures,
    last_seq,
    last_change: summary.feed.last_number,
    trimmed_through: summary.trimmed_through,
    refills: summary.refills,
    rows_reread: summary.rows_reread,
  }

  json.encode(counts) + "\n"
}
