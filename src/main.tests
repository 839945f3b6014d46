// The command line. The other tests of whole commands are in commands/, by topic.
import file_details
import io
import sim
import system
import server/scenarios {
  CommandResult, becomes_true, check_all_or_nothing, check_concurrent, main_host, power_loss,
  run_command, start_command, write_file,
}
import ./commands/lines { Stop, tokyo }
import ./commands/scenes { bulky_updates, trains_shown, with_store, with_timetable }

// Runs the scene on a simulated machine, where each command runs the real main.
pub fn on_machine(scene: fn()) { scenarios.run(main, autostart: false, scene) }

test "show's number of rows is a whole number from 1, however large" with scenarios {
  with_timetable(() => {
    for count in ["0", "00", "-1", "-0", "2.5", "1e2", "two", "３", "+", "++3", "3,"] {
      expect run_command("show db 東京 --rows {count}") == CommandResult {
        exit_code: 2,
        stderr: "boards: --rows must be a whole number, from 1 (see --help)\n",
      }
    }

    for wrong in ["show db 東京 --rows", "show db 東京 --rows=", "inspect db 東京 --rows 3"] {
      outcome = run_command(wrong)
      expect outcome.exit_code == 2 and outcome.stdout == ""
    }

    // These are the spellings that init takes.
    for count in ["+3", "003"] { expect trains_shown("--rows {count}") == [1, 2, 3] }
    for count in ["{1 << 56}", "{Int.max_value()}", "9".repeat(40)] {
      expect trains_shown("--rows {count}") == [1, 2, 3, 4, 5]
    }
  })
}

test "a name in Shift_JIS is refused, and isn't shown as a board with no trains" with scenarios {
  station = system.decode_file_name([0x93, 0x8c, 0x8b, 0x9e])
  with_timetable(() => {
    outcome = run_command("show db {station}")
    expect outcome.stdout == "" and outcome.exit_code == 2
  })
}

// The last is a private character, of those that the parser uses to escape a stray byte.
type NamePiece = letter | kanji | stray(HighByte) | private
type HighByte = u8 where it >= 0x80
type NamePieces = List<NamePiece> where 1 <= it.size <= 4
type NameField = station | platform | direction
type Query = show | inspect

test "a name on the command line means just what it does in an update" (
  pieces: NamePieces,
  field: NameField,
  query: Query,
) with scenarios {
  name = pieces.flat_map(piece => match piece {
    :letter => copy "a".bytes
    :kanji => copy "駅".bytes
    :stray(byte) => [byte]
    :private => copy "\u{10fe93}".bytes
  })

  typed = system.decode_file_name(name)
  (usual, arguments) = match field {
    :station => ("東京", typed)
    :platform => ("14", "東京 --platform {typed}")
    :direction => ("down", "東京 --direction {typed}")
  }

  with_store("", () => {
    sent = run_command("apply db", input: tokyo(1, 10).schedule().bytes.replace(usual, name))
    asked = run_command("{query.name} db {arguments}")
    if name.utf8() is none {
      expect sent.exit_code == 1 and asked.exit_code == 2 and asked.stdout == ""
    } else {
      expect sent.exit_code == 0 and asked.exit_code == 0 and asked.stdout.contains("新大阪")
    }
  })
}

test "the largest numbers and the last time work" with scenarios {
  on_machine(() => {
    largest = 1 << 56
    expect run_command("init db --rows {largest} --reserve {largest}") == CommandResult {}
    last = Stop { ..tokyo(Int.max_value(), 0), scheduled: "9999-12-31T23:59" }
    input = last.schedule(",\"seq\":{Int.max_value()}") + tokyo(0, 0).schedule()
    expect run_command("apply db", input: input).exit_code == 0
    expect trains_shown() == [0, Int.max_value()]
    expect run_command("verify db").exit_code == 0
    expect run_command("changes db --after {largest}").exit_code == 3
    expect run_command("trim db --through {largest}").exit_code == 3
  })
}

test "a wrong command line or folder is refused" with scenarios {
  with_timetable(() => {
    expect run_command("init other --rows 0").exit_code == 2
    expect run_command("status db --sender {system.decode_file_name([0x93])}").exit_code == 2
    expect run_command("init db")
      == CommandResult { exit_code: 3, stderr: "boards: \"db\": the folder isn't empty\n" }
    expect run_command("show other 東京") == CommandResult {
      exit_code: 3,
      stderr: "boards: \"other/manifest\": no such file or folder\n",
    }

    write_file("db/manifest", "junk!")
    expect run_command("show db 東京")
      == CommandResult { exit_code: 3, stderr: "boards: the store is damaged: manifest\n" }
  })
}

// The small update only replaces the manifest. The bulky one also merges a run, and removes it.
table Workload | input: Str {
  small        | "small"
  bulky        | "bulky"
}

fn with_workloads(scene: fn()) {
  with_timetable(() => {
    expect run_command("apply db", input: bulky_updates(1)).exit_code == 0
    write_file("small", tokyo(89, 0).cancel(`,"seq":4`) + tokyo(88, 0).cancel(`,"seq":5`))
    write_file("bulky", bulky_updates(6))
    scene()
  })
}

const long_show = "show db 東京 --json --rows 12"
const reads: List<Text> = ["show db 東京 --json", long_show, "changes db --after 8", "verify db"]

test "the bulky workload merges a run" with scenarios {
  with_workloads(() => {
    expect scenarios.read_file_bytes("db/1.run") is not none
    expect run_command("apply db bulky").exit_code == 0
    expect scenarios.read_file_bytes("db/1.run") is none
  })
}

test "whatever fails, a batch is saved whole or not at all" with scenarios {
  set_time_limit(120s)
  workload = each(Workload.all)
  with_workloads(() => check_all_or_nothing("apply db {workload.input}", reads: reads))
}

test "whatever fails, a change that anyone saw keeps its number" with scenarios {
  set_time_limit(120s)
  workload = each(Workload.all)
  with_workloads(() => {
    (printed, read_back) = simulate(() => {
      printed = run_command("apply db {workload.input}").stdout
      (printed, run_command("changes db --after 20").stdout)
    })

    power_loss()
    kept = run_command("changes db --after 20")
    expect kept.exit_code == 0
    expect kept.stdout.starts_with(printed) and kept.stdout.starts_with(read_back)
  })
}

test "a command beside a writer acts as if one ran after the other" with scenarios {
  set_time_limit(120s)
  other = each("apply db small", "show db 東京 --json", long_show, "changes db")
  (first, second) = each(("apply db bulky", other), (other, "apply db bulky"))
  with_workloads(() => check_concurrent(first, second, reads: reads))
}

// The trim takes changes from both the run and the manifest, and leaves some in the manifest.
fn with_changes_to_trim(scene: fn()) {
  with_workloads(() => {
    expect run_command("apply db small").stdout.lines().size == 4
    scene()
  })
}

const trim = "trim db --through 22"
const trim_reads: List<Text> = ["status db", "changes db --after 22", "verify db"]

test "whatever fails, a trim is saved whole or not at all" with scenarios {
  set_time_limit(120s)
  with_changes_to_trim(() => check_all_or_nothing(trim, reads: trim_reads))
}

test "a command beside a trim acts as if one ran after the other" with scenarios {
  set_time_limit(120s)
  other = each("apply db bulky", "changes db --after 8", "trim db --through 12")
  (first, second) = each((trim, other), (other, trim))
  with_changes_to_trim(() => check_concurrent(first, second, reads: trim_reads))
}

test "whatever fails, init can be run again" with scenarios {
  on_machine(() => {
    simulate(() => { _ = run_command("init db") })
    _ = run_command("init db")
    expect run_command("show db 東京") == CommandResult { stdout: "No departures\n" }
  })
}

test "of two inits at once, just one makes the store" with scenarios {
  on_machine(() => {
    check_concurrent("init db --rows 2", "init db --rows 3", reads: ["status db"])
  })
}

test "verify finds a changed byte in any file, and no command shows a wrong answer" with scenarios {
  (name, percent) = (each("db/manifest", "db/1.run"), each(0, 5, 50, 95, 100))
  with_workloads(() => {
    expect run_command("verify db").stdout == "ok: 8 departures on 4 boards\n"
    answers = reads.map(command => run_command(command))
    var contents = scenarios.read_file_bytes(name) else panic("the file is there")
    at = (contents.size - 1) * percent / 100
    contents[at] ^= 1
    write_file(name, contents)

    expect run_command("verify db").stderr.starts_with("boards: the store is damaged: ")
    for position, command in reads {
      outcome = run_command(command)
      expect outcome == answers[position]
        or (outcome.exit_code == 3 and answers[position].stdout.starts_with(outcome.stdout))
    }
  })
}

test "a long screen reports damage past the boundary, and one that the reserve fills reads none"
    with scenarios {
  // Each train is large enough to end its block, so no two rows of the table share one.
  timetable = List.filled_by(6, i => tokyo(i + 1, 10 + i).bound_for("x".repeat(4096)).schedule())
  with_store("--rows 1 --reserve 1", () => {
    write_file("in", timetable.join(""))  // A file is one batch, so all of it goes in the run.
    expect run_command("apply db in").exit_code == 0
    (short, long) = (run_command("show db 東京 --json --rows 2"), run_command(long_show))
    expect long.stdout.count(`"train"`) == 6

    sound = scenarios.read_file_bytes("db/1.run") else panic("the timetable fills a run")
    damaged = CommandResult { exit_code: 3, stderr: "boards: the store is damaged: 1.run\n" }
    var only_long_failed = 0
    for at in 0..sound.size by 4096 {
      var contents = copy sound
      contents[at] ^= 1
      write_file("db/1.run", contents)

      (short_now, long_now) = (run_command("show db 東京 --json --rows 2"), run_command(long_show))
      expect [short, damaged].has(short_now) and [long, damaged].has(long_now)
      only_long_failed += Int(short_now == short and long_now == damaged)
    }

    // Four trains are past the boundary, each in a block of its own.
    expect only_long_failed >= 4
  })
}

// The store `data` is today's, and `next` is tomorrow's. Each has a run, with its own trains.
fn with_two_stores(scene: fn()) {
  on_machine(() => {
    for (store, first) in [("data", 1), ("next", 21)] {
      write_file("in", bulky_updates(first))
      expect run_command("init {store}") == CommandResult {}
      expect run_command("apply {store} in").exit_code == 0
    }

    scene()
  })
}

fn move_folder(from: Path, to: Path) { main_host().run_function(() => io.rename(from, to)) }

const store_moved = "boards: the store was moved or replaced\n"

test "a sender whose store was replaced stops, and leaves the new one alone" with scenarios {
  with_two_stores(() => {
    tomorrow = run_command("changes next")
    sender = start_command("apply data")
    sender.type_text(tokyo(1, 10).schedule())
    expect becomes_true(1s, () => sender.stdout() != "")

    move_folder("data", "old")
    move_folder("next", "data")
    today = run_command("changes old")
    sender.type_text(tokyo(2, 10).schedule())
    sender.close_input()
    exit_code = sender.wait_for_exit(1m)
    expect run_command("changes data") == tomorrow and run_command("changes old") == today
    expect exit_code == 3 and sender.stderr() == store_moved
  })
}

type Replacement = moved | relinked | removed

// Makes `data` name tomorrow's store. Today's is then at `old`, unless it's removed.
fn Replacement.make(self) {
  main_host().run_function(() => {
    match self {
      :moved => io.rename("data", "old")
      :relinked => io.remove("data")
      :removed => io.remove_tree("data")
    }

    if self is :relinked {
      file_details.make_symlink("next", "data")
    } else {
      io.rename("next", "data")
    }
  })
}

type Files = List<(Text, List<u8>)>

fn files_in(folder: Path) -> Files {
  main_host().run_function(() => {
    io.list_names(folder).map(name => (copy name, io.read("{folder}/{name}")))
  })
}

// Returns what a command prints, and the files that it leaves, if it has a store to itself.
fn run_on_copy(command: Str, files: Files) -> (CommandResult, Files) {
  for (name, contents) in files { write_file("copy/{name}", contents) }
  outcome = (run_command(command.replace("data", "copy")), files_in("copy"))
  main_host().run_function(() => io.remove_tree("copy"))
  outcome
}

// The apply merges a run, and removes it.
const commands_on_data: List<Text> = [
  "apply data in",
  "trim data --through 5",
  "show data 東京 --json --rows 12",
  "changes data",
  "verify data",
]

test "whenever its store is replaced, a command keeps to the one that it started on"
    with scenarios {
  set_time_limit(120s)
  (command, replacement) = (each(commands_on_data), each(Replacement.all))
  with_two_stores(() => {
    write_file("in", bulky_updates(41))
    (today, tomorrow) = (files_in("data"), files_in("next"))
    (on_today, today_after) = run_on_copy(command, today)
    (on_tomorrow, tomorrow_after) = run_on_copy(command, tomorrow)

    for operation in 1..1000 {
      main_host().run_function(() => {
        for folder in ["data", "old", "next"] { io.remove_tree("./{folder}") }
      })

      home = if replacement is :relinked { "old" } else { "data" }
      for (name, contents) in today { write_file("{home}/{name}", contents) }
      for (name, contents) in tomorrow { write_file("next/{name}", contents) }
      if replacement is :relinked {
        main_host().run_function(() => file_details.make_symlink("old", "data"))
      }

      (outcome, replaced) = sim.pause_at_file_operation(
        operation,
        1m,
        () => run_command(command),
        _ => replacement.make(),
      )

      if replaced is none { return }
      old_files: Files? = if replacement is :removed { none } else { files_in("old") }
      if operation == 1 {
        expect outcome == on_tomorrow and files_in("data") == tomorrow_after
        expect (old_files else today) == today
      } else if outcome == on_today {
        expect files_in("data") == tomorrow and (old_files else today_after) == today_after
      } else {
        expect files_in("data") == tomorrow and (old_files else today) == today
        expect outcome == CommandResult { exit_code: 3, stderr: store_moved }
      }
    }

    panic("the command has more file operations than were tried")
  })
}

test "a user's files in the store's folder are left alone, even if they end in .run"
    with scenarios {
  with_timetable(() => {
    files = [("db/20270107.run", tokyo(1, 10).cancel()), ("db/007.run", tokyo(2, 20).cancel())]
    for (name, contents) in files { write_file(name, contents) }
    for (name, _) in files { expect run_command("apply db {name}").exit_code == 0 }
    expect trains_shown() == [3, 4]
    for (name, contents) in files { expect scenarios.read_file(name) == contents }
  })
}
