// The work of `apply`: it commits lines of input in batches, and reports on each.
import io
import ./engine { Engine }
import ./reports
import ./updates { Update }

// Applies lines until `read_lines` gives none, and returns how many were refused. A refused line
// doesn't stop the ones after it, since the trains keep running.
pub fn apply_input(edit writer: Engine, read_lines: fn() -> List<List<u8>> fails io.Error) -> Size {
  writer.upgrade()  // There may be no lines, or none for a long time.

  var lines = List<List<u8>>(), lines_done = 0, refusals = 0
  loop {
    if lines.is_empty() { lines = read_lines() }
    if lines.is_empty() { return refusals }

    progress = apply_lines(edit writer, lines, lines_done + 1)
    refusals += progress.refusals
    lines.remove_range(0, progress.lines_taken)
    lines_done += progress.lines_taken
  }
}

data Progress { lines_taken: Size, refusals: Size }

// Commits as many of the lines as fit in a transaction, reports those of them that were refused,
// and prints the board changes.
fn apply_lines(edit writer: Engine, lines: [List<u8>], first_line_number: Int) -> Progress {
  claim before io.write_stdout { Engine.apply returned _ }
  claim never uses Stdout except [io.write_stdout]
  claim never uses io.write_stdout except [print_lines]

  var parsed = List<Update>(), positions = List<Size>(), refusals = List<(Size, LogLine)>()
  for position, line in lines {
    if line.trim().is_empty() { continue }
    update = updates.parse(line) catch e {
      refusals.push((position, updates.explain(e)))
      continue
    }

    parsed.push(update)
    positions.push(position)
  }

  outcomes = writer.apply(parsed)
  lines_taken = positions.get(outcomes.size) else lines.size
  refusals.retain(refusal => refusal.0 < lines_taken)

  var output = List<Text>(), repeats = 0
  for at, outcome in outcomes {
    match outcome {
      :applied(changes) => for change in changes { output.push(reports.change_line(change)) }
      :repeated => repeats += 1
      :refused(refusal) => refusals.push((positions[at], refusal.reason))
    }
  }

  // These come first, in case the output fails. The changes can be printed again, but a refused
  // update that's sent again is just skipped, if it has a seq.
  refusals.sort_by(refusal => refusal.0)
  for (position, reason) in refusals {
    Log.line("boards: line {first_line_number + position}: {reason}")
  }

  if repeats > 0 {
    Log.line("boards: skipped {repeats} of the updates, as the store is already past their seq")
  }

  print_lines(output)
  Progress { lines_taken, refusals: refusals.size }
}

// A pipe takes a write of up to this many bytes whole, and may put another command's inside a
// longer one.
const max_whole_write = 4096

fn print_lines(lines: [Text]) {
  // A line that's within the limit is never part of a write that's over it.
  claim before io.write_stdout(piece) {
    piece.size <= 4096 or lines.any(line => line.bytes == piece)
  }

  var piece = ""
  for line in lines {
    if piece.size + line.size > max_whole_write {
      io.write_stdout(piece)
      piece.clear()
    }

    piece.add(line)
  }

  io.write_stdout(piece)
}
