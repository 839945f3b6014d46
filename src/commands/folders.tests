// A store's folder being replaced under a command, or holding a user's files.
import file_details
import io
import sim
import server/scenarios {
  CommandResult, becomes_true, main_host, run_command, start_command, write_file,
}
import ../main { on_machine }
import ./lines { tokyo }
import ./scenes { bulky_updates, trains_shown, with_timetable }

// The store `data` is today's, and `next` is tomorrow's. Each has a run, with its own trains.
fn with_two_stores(scene: fn()) {
  on_machine(() => {
    for (store, first) in [("data", 1), ("next", 21)] {
      write_file("in", bulky_updates(first))
      expect run_command("init {store}") == CommandResult {}
      expect run_command("apply {store} in").exit_code == 0
    }

    scene()
  })
}

fn move_folder(from: Path, to: Path) { main_host().run_function(() => io.rename(from, to)) }

const store_moved = "boards: the store was moved or replaced\n"

test "a sender whose store was replaced stops, and leaves the new one alone" with scenarios {
  with_two_stores(() => {
    tomorrow = run_command("changes next")
    sender = start_command("apply data")
    sender.type_text(tokyo(1, 10).schedule())
    expect becomes_true(1s, () => sender.stdout() != "")

    move_folder("data", "old")
    move_folder("next", "data")
    today = run_command("changes old")
    sender.type_text(tokyo(2, 10).schedule())
    sender.close_input()
    exit_code = sender.wait_for_exit(1m)
    expect run_command("changes data") == tomorrow and run_command("changes old") == today
    expect exit_code == 3 and sender.stderr() == store_moved
  })
}

type Replacement = moved | relinked | removed

// Makes `data` name tomorrow's store. Today's is then at `old`, unless it's removed.
fn Replacement.make(self) {
  main_host().run_function(() => {
    match self {
      :moved => io.rename("data", "old")
      :relinked => io.remove("data")
      :removed => io.remove_tree("data")
    }

    if self is :relinked {
      file_details.make_symlink("next", "data")
    } else {
      io.rename("next", "data")
    }
  })
}

type Files = List<(Text, List<u8>)>

fn files_in(folder: Path) -> Files {
  main_host().run_function(() => {
    io.list_names(folder).map(name => (copy name, io.read("{folder}/{name}")))
  })
}

// Returns what a command prints, and the files that it leaves, if it has a store to itself.
fn run_on_copy(command: Str, files: Files) -> (CommandResult, Files) {
  for (name, contents) in files { write_file("copy/{name}", contents) }
  outcome = (run_command(command.replace("data", "copy")), files_in("copy"))
  main_host().run_function(() => io.remove_tree("copy"))
  outcome
}

// The apply merges a run, and removes it.
const commands_on_data: List<Text> = [
  "apply data in",
  "trim data --through 5",
  "show data 東京 --json --rows 12",
  "changes data",
  "verify data",
]

test "whenever its store is replaced, a command keeps to the one that it started on"
    with scenarios {
  set_time_limit(120s)
  (command, replacement) = (each(commands_on_data), each(Replacement.all))
  with_two_stores(() => {
    write_file("in", bulky_updates(41))
    (today, tomorrow) = (files_in("data"), files_in("next"))
    (on_today, today_after) = run_on_copy(command, today)
    (on_tomorrow, tomorrow_after) = run_on_copy(command, tomorrow)

    for operation in 1..1000 {
      main_host().run_function(() => {
        for folder in ["data", "old", "next"] { io.remove_tree("./{folder}") }
      })

      home = if replacement is :relinked { "old" } else { "data" }
      for (name, contents) in today { write_file("{home}/{name}", contents) }
      for (name, contents) in tomorrow { write_file("next/{name}", contents) }
      if replacement is :relinked {
        main_host().run_function(() => file_details.make_symlink("old", "data"))
      }

      (outcome, replaced) = sim.pause_at_file_operation(
        operation,
        1m,
        () => run_command(command),
        _ => replacement.make(),
      )

      if replaced is none { return }
      old_files: Files? = if replacement is :removed { none } else { files_in("old") }
      if operation == 1 {
        expect outcome == on_tomorrow and files_in("data") == tomorrow_after
        expect (old_files else today) == today
      } else if outcome == on_today {
        expect files_in("data") == tomorrow and (old_files else today_after) == today_after
      } else {
        expect files_in("data") == tomorrow and (old_files else today) == today
        expect outcome == CommandResult { exit_code: 3, stderr: store_moved }
      }
    }

    panic("the command has more file operations than were tried")
  })
}

test "a user's files in the store's folder are left alone, even if they end in .run"
    with scenarios {
  with_timetable(() => {
    files = [("db/20270107.run", tokyo(1, 10).cancel()), ("db/007.run", tokyo(2, 20).cancel())]
    for (name, contents) in files { write_file(name, contents) }
    for (name, _) in files { expect run_command("apply db {name}").exit_code == 0 }
    expect trains_shown() == [3, 4]
    for (name, contents) in files { expect scenarios.read_file(name) == contents }
  })
}
