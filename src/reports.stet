// What the commands print.
import json { Json }
import unicode
import ./boards { Board }
import ./departures { BoardId, Departure }
import ./feed { BoardChange }

pub fn change_line(change: BoardChange) -> Text { json.encode(change) + "\n" }

// A display can start from these rows, and follow the changes after `last_change`.
data ShownBoard is Json { board: BoardId, last_change: Size, rows: List<Departure> }

pub fn board_json(id: BoardId, board: Board, last_change: Size) -> Text {
  json.encode(ShownBoard { board: id, last_change, rows: board.shown() }) + "\n"
}

pub fn board_table(board: Board) -> Text {
  if board.shown().is_empty() { return "No departures\n" }

  var rows: List<List<Text>> = [["Time", "Delay", "Train", "Platform", "Direction", "Destination"]]
  for row in board.shown() {
    delay = if row.delay > 0 { "+{row.delay}" } else { "" }
    rows.push([
      "{row.scheduled}",
      delay,
      "{row.train}",
      row.platform,
      row.direction,
      row.destination,
    ])
  }

  unicode.format_table(rows, [:left, :right, :right])
}
