// What the commands print.
import unicode
import ./boards { Board }

pub fn board_table(board: Board) -> Text {
  if board.shown().is_empty() { return "No departures\n" }

  var rows: List<List<Text>> = [["Time", "Delay", "Train", "Platform", "Direction", "Destination"]]
  for row in board.shown() {
    delay = if row.delay > 0 { "+{row.delay}" } else { "" }
    rows.push([
      "{row.scheduled}",
      delay,
      "{row.train}",
      row.platform,
      row.direction,
      row.destination,
    ])
  }

  unicode.format_table(rows, [:left, :right, :right])
}
