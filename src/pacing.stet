// When a batch ends, and when a writer lets the others in. These limits bound a transaction's
// memory, and how long it keeps other writers waiting.
import tasks

// A batch is given the lines that have already arrived, up to this many.
pub const max_batch_lines = 10_000

// One update may change a whole journey, so a batch also ends once it has changed this many rows.
pub const max_batch_rows = 10_000

// An update may read a long journey and change little of it. So a batch also ends once its writer
// has spent this long on journeys, over any number of batches, and that writer then pauses.
pub const longest_turn = 1s

// The lock has no queue, and a writer that's waiting for it may only try every 64 ms.
pub const pause_for_other_writers = 100ms

// A writer's work since it last paused.
pub data Turn { time_on_journeys: Duration = 0s }

pub fn Turn.is_over(self) -> Bool { @time_on_journeys >= longest_turn }

// Says whether a batch has to leave the rest of its lines for the next.
pub fn ends_batch(rows_changed: Size, turn: Turn) -> Bool {
  rows_changed >= max_batch_rows or turn.is_over()
}

pub fn let_other_writers_in() { _ = tasks.sleep(pause_for_other_writers) }
