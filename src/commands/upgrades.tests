// Stores that earlier versions of the program wrote.
import server/scenarios {
  CommandResult, check_all_or_nothing, check_concurrent, run_command, write_file,
}
import ../main { on_machine }
import ../old_stores { OldStore }
import ./lines { journey_json, onward, schedule_all, sent_by, stop, tokyo }
import ./scenes { bulky_updates, last_seq_of, loop_train, skipped, trains_shown }

fn with_old_store(store: OldStore, scene: fn()) {
  on_machine(() => {
    store.for_each_file((name, contents) => write_file("db/{name}", contents))
    scene()
  })
}

test "a store from the first version still works" with scenarios {
  with_old_store(:first, () => {
    expect run_command("verify db").stdout == "ok: 4 departures on 8 boards\n"
    expect run_command("status db").stdout
      == `{"rows":2,"departures":4,"last_seq":7,"last_change":22,"trimmed_through":3,`
        + `"refills":0,"rows_reread":0}`
        + "\n"
    expect run_command("changes db --after 3").stdout.lines().size == 19
    expect trains_shown() == [203, 633]

    // Its seq is the unnamed series, and no named sender's.
    input = sent_by(none, 7, tokyo(203, 0).delay(0)) + sent_by("a", 1, tokyo(203, 0).delay(12))
    expect run_command("apply db", input: input) == CommandResult { stderr: skipped(1) }
    expect [last_seq_of(none), last_seq_of("a")] == [7, 1]

    // This finds the row by its key, and refills from the index.
    printed = run_command("apply db", input: tokyo(203, 0).depart()).stdout
    expect printed.starts_with(`{"number":23,`) and trains_shown() == [633, 709]
    expect run_command("verify db").exit_code == 0

    // Its run has no fingerprint, and can be merged into one that has.
    expect run_command("apply db", input: bulky_updates(8)).exit_code == 0
    expect scenarios.read_file_bytes("db/1.run") is none
    expect run_command("verify db").stdout == "ok: 6 departures on 8 boards\n"
    expect [last_seq_of(none), last_seq_of("a")] == [10, 1]
  })
}

test "a store with senders and a fingerprint still works" with scenarios {
  with_old_store(:second, () => {
    expect run_command("verify db").stdout == "ok: 4 departures on 8 boards\n"
    expect [last_seq_of("時刻表"), last_seq_of("指令"), last_seq_of(none)] == [6, 1, 0]
    expect trains_shown() == [203, 633]
  })
}

test "a store with journeys still works" with scenarios {
  with_old_store(:third, () => {
    expect run_command("verify db").stdout == "ok: 4 departures on 8 boards\n"
    expect run_command("train db 900").stdout == journey_json(900, loop_train.map(it => it.row()))
    expect run_command("show db 大崎 --rows 12 --json").stdout
      .ends_with("\"rows\":[{loop_train[0].row()},{loop_train[2].row()}]}\n")
  })
}

test "train works on an earlier version's store, which even an empty apply brings up to date"
    with scenarios {
  row = tokyo(203, 0).row(12)
  with_old_store(each(:first, :second), () => {
    manifest = scenarios.read_file_bytes("db/manifest")
    for is_upgraded in [false, true] {
      expect run_command("train db 203") == CommandResult { stdout: journey_json(203, [row]) }
      expect run_command("train db 15") == CommandResult {}
      expect (scenarios.read_file_bytes("db/manifest") != manifest) == is_upgraded
      expect run_command("apply db") == CommandResult {}
    }
  })
}

test "a long screen works on an earlier version's store, and changes none of its files"
    with scenarios {
  store: OldStore = each(:first, :second)
  with_old_store(store, () => {
    expect run_command("inspect db 東京").stdout.contains(`"reserve":[],"boundary":{`)
    expect trains_shown("--rows 1") == [203]
    expect trains_shown("--rows 12") == [203, 633, 709, 17]
    store.for_each_file((name, contents) => {
      expect scenarios.read_file_bytes("db/{name}") == contents
    })
  })
}

// Gives the old store's train 203 an earlier stop, and delays it from there. The other updates make
// the commit merge the old run.
fn with_first_apply(scene: fn()) {
  ueno = stop("上野", 203, "07T07:50")
  with_old_store(:second, () => {
    input = sent_by("a", 1, schedule_all([ueno])) + sent_by("a", 2, ueno.delay(40, onward))
    write_file("in", input + bulky_updates(1))
    scene()
  })
}

const upgrade_reads: List<Text> = ["train db 203", "status db", "verify db"]

test "an update to a journey reaches a departure that an earlier version wrote" with scenarios {
  with_first_apply(() => {
    expect run_command("apply db in").exit_code == 0
    expect run_command("train db 203").stdout.count(`"delay":40`) == 2
    expect scenarios.read_file_bytes("db/1.run") is none
  })
}

test "whatever fails, an old store's first apply does no harm" with scenarios {
  set_time_limit(120s)
  with_first_apply(() => check_all_or_nothing("apply db in", reads: upgrade_reads))
}

test "a command beside an old store's first apply acts as if one ran after the other"
    with scenarios {
  set_time_limit(120s)
  other = each("train db 203", "verify db", "apply db", "trim db --through 5")
  (first, second) = each(("apply db in", other), (other, "apply db in"))
  with_first_apply(() => check_concurrent(first, second, reads: upgrade_reads))
}
