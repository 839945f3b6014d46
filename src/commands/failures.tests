// Kills, power cuts, disk errors, commands at the same time and damaged files. Senders, journeys
// and upgrades have their own such tests, at the ends of their files.
import server/scenarios {
  CommandResult, check_all_or_nothing, check_concurrent, power_loss, run_command, write_file,
}
import ../main { on_machine }
import ./lines { tokyo }
import ./scenes { bulky_updates, with_store, with_timetable }

test "whatever fails, init can be run again" with scenarios {
  on_machine(() => {
    simulate(() => { _ = run_command("init db") })
    _ = run_command("init db")
    expect run_command("show db 東京") == CommandResult { stdout: "No departures\n" }
  })
}

test "of two inits at once, just one makes the store" with scenarios {
  on_machine(() => {
    check_concurrent("init db --rows 2", "init db --rows 3", reads: ["status db"])
  })
}

// The small update only replaces the manifest. The bulky one also merges a run, and removes it.
table Workload | input: Str {
  small        | "small"
  bulky        | "bulky"
}

fn with_workloads(scene: fn()) {
  with_timetable(() => {
    expect run_command("apply db", input: bulky_updates(1)).exit_code == 0
    write_file("small", tokyo(89, 0).cancel(`,"seq":4`) + tokyo(88, 0).cancel(`,"seq":5`))
    write_file("bulky", bulky_updates(6))
    scene()
  })
}

const long_show = "show db 東京 --json --rows 12"

const reads: List<Text> = ["show db 東京 --json", long_show, "changes db --after 8", "verify db"]

test "the bulky workload merges a run" with scenarios {
  with_workloads(() => {
    expect scenarios.read_file_bytes("db/1.run") is not none
    expect run_command("apply db bulky").exit_code == 0
    expect scenarios.read_file_bytes("db/1.run") is none
  })
}

test "whatever fails, a batch is saved whole or not at all" with scenarios {
  set_time_limit(120s)
  workload = each(Workload.all)
  with_workloads(() => check_all_or_nothing("apply db {workload.input}", reads: reads))
}

test "whatever fails, a change that anyone saw keeps its number" with scenarios {
  set_time_limit(120s)
  workload = each(Workload.all)
  with_workloads(() => {
    (printed, read_back) = simulate(() => {
      printed = run_command("apply db {workload.input}").stdout
      (printed, run_command("changes db --after 20").stdout)
    })

    power_loss()
    kept = run_command("changes db --after 20")
    expect kept.exit_code == 0
    expect kept.stdout.starts_with(printed) and kept.stdout.starts_with(read_back)
  })
}

test "a command beside a writer acts as if one ran after the other" with scenarios {
  set_time_limit(120s)
  other = each("apply db small", "show db 東京 --json", long_show, "changes db")
  (first, second) = each(("apply db bulky", other), (other, "apply db bulky"))
  with_workloads(() => check_concurrent(first, second, reads: reads))
}

// The trim takes changes from both the run and the manifest, and leaves some in the manifest.
fn with_changes_to_trim(scene: fn()) {
  with_workloads(() => {
    expect run_command("apply db small").stdout.lines().size == 4
    scene()
  })
}

const trim = "trim db --through 22"

const trim_reads: List<Text> = ["status db", "changes db --after 22", "verify db"]

test "whatever fails, a trim is saved whole or not at all" with scenarios {
  set_time_limit(120s)
  with_changes_to_trim(() => check_all_or_nothing(trim, reads: trim_reads))
}

test "a command beside a trim acts as if one ran after the other" with scenarios {
  set_time_limit(120s)
  other = each("apply db bulky", "changes db --after 8", "trim db --through 12")
  (first, second) = each((trim, other), (other, trim))
  with_changes_to_trim(() => check_concurrent(first, second, reads: trim_reads))
}

test "verify finds a changed byte in any file, and no command shows a wrong answer" with scenarios {
  (name, percent) = (each("db/manifest", "db/1.run"), each(0, 5, 50, 95, 100))
  with_workloads(() => {
    expect run_command("verify db").stdout == "ok: 8 departures on 4 boards\n"
    answers = reads.map(command => run_command(command))
    var contents = scenarios.read_file_bytes(name) else panic("the file is there")
    at = (contents.size - 1) * percent / 100
    contents[at] ^= 1
    write_file(name, contents)

    expect run_command("verify db").stderr.starts_with("boards: the store is damaged: ")
    for position, command in reads {
      outcome = run_command(command)
      expect outcome == answers[position]
        or (outcome.exit_code == 3 and answers[position].stdout.starts_with(outcome.stdout))
    }
  })
}

test "a long screen reports damage past the boundary, and one that the reserve fills reads none"
    with scenarios {
  // Each train is large enough to end its block, so no two rows of the table share one.
  timetable = List.filled_by(6, i => tokyo(i + 1, 10 + i).bound_for("x".repeat(4096)).schedule())
  with_store("--rows 1 --reserve 1", () => {
    write_file("in", timetable.join(""))  // A file is one batch, so all of it goes in the run.
    expect run_command("apply db in").exit_code == 0
    (short, long) = (run_command("show db 東京 --json --rows 2"), run_command(long_show))
    expect long.stdout.count(`"train"`) == 6

    sound = scenarios.read_file_bytes("db/1.run") else panic("the timetable fills a run")
    damaged = CommandResult { exit_code: 3, stderr: "boards: the store is damaged: 1.run\n" }
    var only_long_failed = 0
    for at in 0..sound.size by 4096 {
      var contents = copy sound
      contents[at] ^= 1
      write_file("db/1.run", contents)

      (short_now, long_now) = (run_command("show db 東京 --json --rows 2"), run_command(long_show))
      expect [short, damaged].has(short_now) and [long, damaged].has(long_now)
      only_long_failed += Int(short_now == short and long_now == damaged)
    }

    // Four trains are past the boundary, each in a block of its own.
    expect only_long_failed >= 4
  })
}
