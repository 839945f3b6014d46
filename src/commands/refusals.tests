// The lines that `apply` refuses, and how it reports them.
import server/scenarios { CommandResult, becomes_true, run_command, start_command, write_file }
import ../pacing { max_batch_lines }
import ./lines { tokyo }
import ./scenes { trains_shown, unknown_train, with_timetable }

test "a refused line is reported, and the others are applied" with scenarios {
  with_timetable(() => {
    input = tokyo(9, 10).cancel() + "\n" + tokyo(1, 10).delay(-1) + tokyo(1, 10).depart().trim()
    outcome = run_command("apply db", input: input)
    expect outcome.exit_code == 1
    expect outcome.stderr == """
      boards: line 1: there's no such departure
      boards: line 3: "minutes": must be 0 to 5259491999

      """
    expect trains_shown() == [2, 3]
  })
}

test "an unknown field is reported by its name, with just the one line number" with scenarios {
  with_timetable(() => {
    input = "\n\n\n" + tokyo(1, 10).delay(5, `,"dealy":5`)
    expect run_command("apply db", input: input)
      == CommandResult { exit_code: 1, stderr: "boards: line 4: unknown field dealy\n" }
    expect run_command("apply db", input: tokyo(1, 10).update("delay", `,"minuts":5`)).stderr
      == "boards: line 1: unknown field minuts. Did you mean minutes?\n"
  })
}

const lost_output = "boards: \"standard output\": it's closed\n"

test "a refused update is reported even if its batch's changes can't be printed" with scenarios {
  with_timetable(() => {
    sender = start_command("apply db")
    sender.close_output()
    sender.type_text(tokyo(9, 10).cancel(`,"seq":1`) + tokyo(1, 10).cancel(`,"seq":2`))
    sender.close_input()
    expect sender.wait_for_exit(1m) == 3

    // Sending them again wouldn't tell the sender, since the store is now past both.
    expect run_command("status db").stdout.contains(`"last_seq":2,`)
    expect sender.stderr() == "boards: line 1: {unknown_train}\n" + lost_output
  })
}

type LineKind = good | blank | malformed | unknown

type LineKinds = List<LineKind> where it.size <= 8

test "every refused line is reported, whatever becomes of the output" (
  kinds: LineKinds,
  is_output_closed: Bool,
) with scenarios {
  var input = "", refusals = ""
  for at, kind in kinds {
    input.add(match kind {
      :good => tokyo(1, 10).delay(1 + at)
      :blank => "\n"
      :malformed => "[]\n"
      :unknown => tokyo(9, 10).cancel()
    })

    if kind is :malformed { refusals.add("boards: line {at + 1}: must be an object\n") }
    if kind is :unknown { refusals.add("boards: line {at + 1}: {unknown_train}\n") }
  }

  input.add(tokyo(1, 10).depart())  // So there's always something to print.
  with_timetable(() => {
    sender = start_command("apply db")
    if is_output_closed { sender.close_output() }
    sender.type_text(input)
    sender.close_input()
    expect sender.wait_for_exit(1m) == if is_output_closed { 3 } else { Int(refusals != "") }
    expect sender.stderr() == refusals + if is_output_closed { lost_output } else { "" }
  })
}

test "refused lines keep their numbers, however many batches a sender's lines fall into"
    with scenarios {
  with_timetable(() => {
    sender = start_command("apply db")
    var expected = "", lines_sent = 0
    for blank_lines in [2, 0, 4, 1] {
      sender.type_text(" \r\n".repeat(blank_lines) + tokyo(9, 10).cancel() + tokyo(1, 10).delay(-1))
      lines_sent += blank_lines + 2
      expected.add("boards: line {lines_sent - 1}: {unknown_train}\n")
      expected.add("boards: line {lines_sent}: \"minutes\": must be 0 to 5259491999\n")
      expect becomes_true(1s, () => sender.stderr() == expected)
    }

    // A last batch that's all good doesn't clear the exit code.
    sender.type_text(tokyo(1, 10).cancel())
    sender.close_input()
    expect sender.wait_for_exit(1m) == 1
    expect sender.stderr() == expected and trains_shown() == [2, 3]
  })
}

test "a long file loses no line and misnumbers none where its batches meet" with scenarios {
  size = max_batch_lines
  numbers = [1, size, size + 1, 2 * size, 2 * size + 1, 3 * size + 1]
  var lines = List<Text>.filled(3 * size + 1, "\n")
  for number in numbers { lines[number - 1] = tokyo(9, 10).cancel() }
  with_timetable(() => {
    write_file("in", lines.join(""))
    stderr = numbers.map(number => "boards: line {number}: {unknown_train}\n").join("")
    expect run_command("apply db in") == CommandResult { exit_code: 1, stderr }
  })
}

test "a damaged line is applied or refused with one line number, and the store stays sound" (
  position: u16,
  new_byte: u8?,
) with scenarios {
  var input = copy tokyo(6, 15).schedule().bytes
  at = Int(position) % input.size
  if new_byte is some(byte) { input[at] = byte } else { input.truncate(at) }
  with_timetable(() => {
    outcome = run_command("apply db", input: input)
    expect outcome.exit_code is 0 | 1
    expect outcome.stderr.lines().all(report => report.count("line ") == 1)
    expect run_command("verify db").exit_code == 0
  })
}
