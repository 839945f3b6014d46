// The work of `apply`: it commits lines of input in batches, and reports on each.
import io
import ./engine { Engine, Outcome }
import ./reports
import ./updates { Update }

// Applies lines until `read_lines` gives none, and returns how many were refused. A refused line
// doesn't stop the ones after it, since the trains keep running.
pub fn apply_input(edit writer: Engine, read_lines: fn() -> List<List<u8>> fails io.Error) -> Size {
  writer.upgrade()  // There may be no lines, or none for a long time.

  var waiting = List<List<u8>>(), lines_done = 0, refusals = 0
  loop {
    if waiting.is_empty() { waiting = read_lines() }
    if waiting.is_empty() { return refusals }

    report = apply_batch(edit writer, waiting, lines_done + 1)
    waiting.remove_range(0, report.lines_taken)
    lines_done += report.lines_taken
    refusals += report.refusals.size
  }
}

// Commits as many of the lines as fit in a transaction, and then says what became of them.
fn apply_batch(edit writer: Engine, lines: [List<u8>], first_line_number: Int) -> Report {
  claim before io.write_stdout { Engine.apply returned _ }
  claim never uses Stdout except [io.write_stdout]
  claim never uses io.write_stdout except [print_lines]

  parsed = parse_lines(lines)
  outcomes = writer.apply(parsed.updates)
  report = Report(parsed.kinds, outcomes)
  report.print(first_line_number)
  report
}

// There's a kind for every line, and an update for each that's well formed.
data ParsedLines { kinds: List<LineKind> = [], updates: List<Update> = [] }
type LineKind = blank | malformed(LogLine) | well_formed

fn parse_lines(lines: [List<u8>]) -> ParsedLines {
  var parsed = ParsedLines {}
  for line in lines {
    if line.trim().is_empty() {
      parsed.kinds.push(:blank)
      continue
    }

    update = updates.parse(line) catch e {
      parsed.kinds.push(:malformed(updates.explain(e)))
      continue
    }

    parsed.kinds.push(:well_formed)
    parsed.updates.push(update)
  }

  parsed
}

// What became of the lines that a batch took.
type Report {
  lines_taken: Size = 0,
  refusals: List<RefusedLine> = [],
  repeats: Size = 0,
  change_lines: List<Text> = [],
}

data RefusedLine { position: Size, reason: LogLine }

// The outcomes are those of the well-formed lines, in order. The batch ended just before the first
// that has none.
fn Report.new(take kinds: List<LineKind>, outcomes: [Outcome]) -> Report {
  var report = Report {}, updates_taken = 0
  for position, kind in take kinds {
    match take kind {
      :blank => {}
      :malformed(reason) => report.refusals.push(RefusedLine { position, reason })
      :well_formed => {
        report.add(position, outcomes.get(updates_taken) else break)
        updates_taken += 1
      }
    }

    report.lines_taken += 1
  }

  report
}

fn Report.add(edit self, position: Size, outcome: Outcome) {
  match outcome {
    :applied(changes) => for change in changes { @change_lines.push(reports.change_line(change)) }
    :repeated => @repeats += 1
    :refused(refusal) => @refusals.push(RefusedLine { position, reason: refusal.reason })
  }
}

fn Report.print(self, first_line_number: Int) {
  // These come first, in case the output fails. The changes can be printed again, but a refused
  // update that's sent again is just skipped, if it has a seq.
  for refusal in @refusals {
    Log.line("boards: line {first_line_number + refusal.position}: {refusal.reason}")
  }

  if @repeats > 0 {
    Log.line("boards: skipped {@repeats} of the updates, as the store is already past their seq")
  }

  print_lines(@change_lines)
}

// A pipe takes a write of up to this many bytes whole, and may put another command's inside a
// longer one.
const max_whole_write = 4096

fn print_lines(lines: [Text]) {
  // A line that's within the limit is never part of a write that's over it.
  claim before io.write_stdout(piece) {
    piece.size <= 4096 or lines.any(line => line.bytes == piece)
  }

  var piece = ""
  for line in lines {
    if piece.size + line.size > max_whole_write {
      io.write_stdout(piece)
      piece.clear()
    }

    piece.add(line)
  }

  io.write_stdout(piece)
}
