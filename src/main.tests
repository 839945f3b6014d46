// The command line. The other tests of whole commands are in commands/, by topic.
import system
import server/scenarios { CommandResult, run_command, write_file }
import ./commands/lines { Stop, tokyo }
import ./commands/scenes { trains_shown, with_store, with_timetable }

// Runs the scene on a simulated machine, where each command runs the real main.
pub fn on_machine(scene: fn()) { scenarios.run(main, autostart: false, scene) }

test "show's number of rows is a whole number from 1, however large" with scenarios {
  with_timetable(() => {
    for count in ["0", "00", "-1", "-0", "2.5", "1e2", "two", "３", "+", "++3", "3,"] {
      expect run_command("show db 東京 --rows {count}") == CommandResult {
        exit_code: 2,
        stderr: "boards: --rows must be a whole number, from 1 (see --help)\n",
      }
    }

    for wrong in ["show db 東京 --rows", "show db 東京 --rows=", "inspect db 東京 --rows 3"] {
      outcome = run_command(wrong)
      expect outcome.exit_code == 2 and outcome.stdout == ""
    }

    // These are the spellings that init takes.
    for count in ["+3", "003"] { expect trains_shown("--rows {count}") == [1, 2, 3] }
    for count in ["{1 << 56}", "{Int.max_value()}", "9".repeat(40)] {
      expect trains_shown("--rows {count}") == [1, 2, 3, 4, 5]
    }
  })
}

test "a name in Shift_JIS is refused, and isn't shown as a board with no trains" with scenarios {
  station = system.decode_file_name([0x93, 0x8c, 0x8b, 0x9e])
  with_timetable(() => {
    outcome = run_command("show db {station}")
    expect outcome.stdout == "" and outcome.exit_code == 2
  })
}

// The last is a private character, of those that the parser uses to escape a stray byte.
type NamePiece = letter | kanji | stray(HighByte) | private
type HighByte = u8 where it >= 0x80
type NamePieces = List<NamePiece> where 1 <= it.size <= 4
type NameField = station | platform | direction
type Query = show | inspect

test "a name on the command line means just what it does in an update" (
  pieces: NamePieces,
  field: NameField,
  query: Query,
) with scenarios {
  name = pieces.flat_map(piece => match piece {
    :letter => copy "a".bytes
    :kanji => copy "駅".bytes
    :stray(byte) => [byte]
    :private => copy "\u{10fe93}".bytes
  })

  typed = system.decode_file_name(name)
  (usual, arguments) = match field {
    :station => ("東京", typed)
    :platform => ("14", "東京 --platform {typed}")
    :direction => ("down", "東京 --direction {typed}")
  }

  with_store("", () => {
    sent = run_command("apply db", input: tokyo(1, 10).schedule().bytes.replace(usual, name))
    asked = run_command("{query.name} db {arguments}")
    if name.utf8() is none {
      expect sent.exit_code == 1 and asked.exit_code == 2 and asked.stdout == ""
    } else {
      expect sent.exit_code == 0 and asked.exit_code == 0 and asked.stdout.contains("新大阪")
    }
  })
}

test "the largest numbers and the last time work" with scenarios {
  on_machine(() => {
    largest = 1 << 56
    expect run_command("init db --rows {largest} --reserve {largest}") == CommandResult {}
    last = Stop { ..tokyo(Int.max_value(), 0), scheduled: "9999-12-31T23:59" }
    input = last.schedule(",\"seq\":{Int.max_value()}") + tokyo(0, 0).schedule()
    expect run_command("apply db", input: input).exit_code == 0
    expect trains_shown() == [0, Int.max_value()]
    expect run_command("verify db").exit_code == 0
    expect run_command("changes db --after {largest}").exit_code == 3
    expect run_command("trim db --through {largest}").exit_code == 3
  })
}

test "a wrong command line or folder is refused" with scenarios {
  with_timetable(() => {
    expect run_command("init other --rows 0").exit_code == 2
    expect run_command("status db --sender {system.decode_file_name([0x93])}").exit_code == 2
    expect run_command("init db")
      == CommandResult { exit_code: 3, stderr: "boards: \"db\": the folder isn't empty\n" }
    expect run_command("show other 東京") == CommandResult {
      exit_code: 3,
      stderr: "boards: \"other/manifest\": no such file or folder\n",
    }

    write_file("db/manifest", "junk!")
    expect run_command("show db 東京")
      == CommandResult { exit_code: 3, stderr: "boards: the store is damaged: manifest\n" }
  })
}
