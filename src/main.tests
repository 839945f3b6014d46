// The command line. The other tests of whole commands are in commands/, by topic.
import file_details
import io
import sim
import system
import server/scenarios {
  CommandResult, becomes_true, check_all_or_nothing, check_concurrent, main_host, power_loss,
  run_command, start_command, write_file,
}
import ./old_stores { OldStore }
import ./commands/lines {
  Stop, and_earlier, journey_json, onward, schedule_all, sent_by, stop, tokyo, until,
}
import ./commands/scenes {
  bulky_updates, last_seq_of, last_train, loop_train, skipped, trains_shown, unknown_train,
  with_store, with_timetable,
}

// Runs the scene on a simulated machine, where each command runs the real main.
pub fn on_machine(scene: fn()) { scenarios.run(main, autostart: false, scene) }

test "show's number of rows is a whole number from 1, however large" with scenarios {
  with_timetable(() => {
    for count in ["0", "00", "-1", "-0", "2.5", "1e2", "two", "３", "+", "++3", "3,"] {
      expect run_command("show db 東京 --rows {count}") == CommandResult {
        exit_code: 2,
        stderr: "boards: --rows must be a whole number, from 1 (see --help)\n",
      }
    }

    for wrong in ["show db 東京 --rows", "show db 東京 --rows=", "inspect db 東京 --rows 3"] {
      outcome = run_command(wrong)
      expect outcome.exit_code == 2 and outcome.stdout == ""
    }

    // These are the spellings that init takes.
    for count in ["+3", "003"] { expect trains_shown("--rows {count}") == [1, 2, 3] }
    for count in ["{1 << 56}", "{Int.max_value()}", "9".repeat(40)] {
      expect trains_shown("--rows {count}") == [1, 2, 3, 4, 5]
    }
  })
}

test "a name in Shift_JIS is refused, and isn't shown as a board with no trains" with scenarios {
  station = system.decode_file_name([0x93, 0x8c, 0x8b, 0x9e])
  with_timetable(() => {
    outcome = run_command("show db {station}")
    expect outcome.stdout == "" and outcome.exit_code == 2
  })
}

// The last is a private character, of those that the parser uses to escape a stray byte.
type NamePiece = letter | kanji | stray(HighByte) | private
type HighByte = u8 where it >= 0x80
type NamePieces = List<NamePiece> where 1 <= it.size <= 4
type NameField = station | platform | direction
type Query = show | inspect

test "a name on the command line means just what it does in an update" (
  pieces: NamePieces,
  field: NameField,
  query: Query,
) with scenarios {
  name = pieces.flat_map(piece => match piece {
    :letter => copy "a".bytes
    :kanji => copy "駅".bytes
    :stray(byte) => [byte]
    :private => copy "\u{10fe93}".bytes
  })

  typed = system.decode_file_name(name)
  (usual, arguments) = match field {
    :station => ("東京", typed)
    :platform => ("14", "東京 --platform {typed}")
    :direction => ("down", "東京 --direction {typed}")
  }

  with_store("", () => {
    sent = run_command("apply db", input: tokyo(1, 10).schedule().bytes.replace(usual, name))
    asked = run_command("{query.name} db {arguments}")
    if name.utf8() is none {
      expect sent.exit_code == 1 and asked.exit_code == 2 and asked.stdout == ""
    } else {
      expect sent.exit_code == 0 and asked.exit_code == 0 and asked.stdout.contains("新大阪")
    }
  })
}

test "the largest numbers and the last time work" with scenarios {
  on_machine(() => {
    largest = 1 << 56
    expect run_command("init db --rows {largest} --reserve {largest}") == CommandResult {}
    last = Stop { ..tokyo(Int.max_value(), 0), scheduled: "9999-12-31T23:59" }
    input = last.schedule(",\"seq\":{Int.max_value()}") + tokyo(0, 0).schedule()
    expect run_command("apply db", input: input).exit_code == 0
    expect trains_shown() == [0, Int.max_value()]
    expect run_command("verify db").exit_code == 0
    expect run_command("changes db --after {largest}").exit_code == 3
    expect run_command("trim db --through {largest}").exit_code == 3
  })
}

test "a wrong command line or folder is refused" with scenarios {
  with_timetable(() => {
    expect run_command("init other --rows 0").exit_code == 2
    expect run_command("status db --sender {system.decode_file_name([0x93])}").exit_code == 2
    expect run_command("init db")
      == CommandResult { exit_code: 3, stderr: "boards: \"db\": the folder isn't empty\n" }
    expect run_command("show other 東京") == CommandResult {
      exit_code: 3,
      stderr: "boards: \"other/manifest\": no such file or folder\n",
    }

    write_file("db/manifest", "junk!")
    expect run_command("show db 東京")
      == CommandResult { exit_code: 3, stderr: "boards: the store is damaged: manifest\n" }
  })
}

// The small update only replaces the manifest. The bulky one also merges a run, and removes it.
table Workload | input: Str {
  small        | "small"
  bulky        | "bulky"
}

fn with_workloads(scene: fn()) {
  with_timetable(() => {
    expect run_command("apply db", input: bulky_updates(1)).exit_code == 0
    write_file("small", tokyo(89, 0).cancel(`,"seq":4`) + tokyo(88, 0).cancel(`,"seq":5`))
    write_file("bulky", bulky_updates(6))
    scene()
  })
}

const long_show = "show db 東京 --json --rows 12"
const reads: List<Text> = ["show db 東京 --json", long_show, "changes db --after 8", "verify db"]

test "the bulky workload merges a run" with scenarios {
  with_workloads(() => {
    expect scenarios.read_file_bytes("db/1.run") is not none
    expect run_command("apply db bulky").exit_code == 0
    expect scenarios.read_file_bytes("db/1.run") is none
  })
}

test "whatever fails, a batch is saved whole or not at all" with scenarios {
  set_time_limit(120s)
  workload = each(Workload.all)
  with_workloads(() => check_all_or_nothing("apply db {workload.input}", reads: reads))
}

test "whatever fails, a change that anyone saw keeps its number" with scenarios {
  set_time_limit(120s)
  workload = each(Workload.all)
  with_workloads(() => {
    (printed, read_back) = simulate(() => {
      printed = run_command("apply db {workload.input}").stdout
      (printed, run_command("changes db --after 20").stdout)
    })

    power_loss()
    kept = run_command("changes db --after 20")
    expect kept.exit_code == 0
    expect kept.stdout.starts_with(printed) and kept.stdout.starts_with(read_back)
  })
}

test "a command beside a writer acts as if one ran after the other" with scenarios {
  set_time_limit(120s)
  other = each("apply db small", "show db 東京 --json", long_show, "changes db")
  (first, second) = each(("apply db bulky", other), (other, "apply db bulky"))
  with_workloads(() => check_concurrent(first, second, reads: reads))
}

// The trim takes changes from both the run and the manifest, and leaves some in the manifest.
fn with_changes_to_trim(scene: fn()) {
  with_workloads(() => {
    expect run_command("apply db small").stdout.lines().size == 4
    scene()
  })
}

const trim = "trim db --through 22"
const trim_reads: List<Text> = ["status db", "changes db --after 22", "verify db"]

test "whatever fails, a trim is saved whole or not at all" with scenarios {
  set_time_limit(120s)
  with_changes_to_trim(() => check_all_or_nothing(trim, reads: trim_reads))
}

test "a command beside a trim acts as if one ran after the other" with scenarios {
  set_time_limit(120s)
  other = each("apply db bulky", "changes db --after 8", "trim db --through 12")
  (first, second) = each((trim, other), (other, trim))
  with_changes_to_trim(() => check_concurrent(first, second, reads: trim_reads))
}

test "whatever fails, init can be run again" with scenarios {
  on_machine(() => {
    simulate(() => { _ = run_command("init db") })
    _ = run_command("init db")
    expect run_command("show db 東京") == CommandResult { stdout: "No departures\n" }
  })
}

test "of two inits at once, just one makes the store" with scenarios {
  on_machine(() => {
    check_concurrent("init db --rows 2", "init db --rows 3", reads: ["status db"])
  })
}

test "verify finds a changed byte in any file, and no command shows a wrong answer" with scenarios {
  (name, percent) = (each("db/manifest", "db/1.run"), each(0, 5, 50, 95, 100))
  with_workloads(() => {
    expect run_command("verify db").stdout == "ok: 8 departures on 4 boards\n"
    answers = reads.map(command => run_command(command))
    var contents = scenarios.read_file_bytes(name) else panic("the file is there")
    at = (contents.size - 1) * percent / 100
    contents[at] ^= 1
    write_file(name, contents)

    expect run_command("verify db").stderr.starts_with("boards: the store is damaged: ")
    for position, command in reads {
      outcome = run_command(command)
      expect outcome == answers[position]
        or (outcome.exit_code == 3 and answers[position].stdout.starts_with(outcome.stdout))
    }
  })
}

test "a long screen reports damage past the boundary, and one that the reserve fills reads none"
    with scenarios {
  // Each train is large enough to end its block, so no two rows of the table share one.
  timetable = List.filled_by(6, i => tokyo(i + 1, 10 + i).bound_for("x".repeat(4096)).schedule())
  with_store("--rows 1 --reserve 1", () => {
    write_file("in", timetable.join(""))  // A file is one batch, so all of it goes in the run.
    expect run_command("apply db in").exit_code == 0
    (short, long) = (run_command("show db 東京 --json --rows 2"), run_command(long_show))
    expect long.stdout.count(`"train"`) == 6

    sound = scenarios.read_file_bytes("db/1.run") else panic("the timetable fills a run")
    damaged = CommandResult { exit_code: 3, stderr: "boards: the store is damaged: 1.run\n" }
    var only_long_failed = 0
    for at in 0..sound.size by 4096 {
      var contents = copy sound
      contents[at] ^= 1
      write_file("db/1.run", contents)

      (short_now, long_now) = (run_command("show db 東京 --json --rows 2"), run_command(long_show))
      expect [short, damaged].has(short_now) and [long, damaged].has(long_now)
      only_long_failed += Int(short_now == short and long_now == damaged)
    }

    // Four trains are past the boundary, each in a block of its own.
    expect only_long_failed >= 4
  })
}

test "a store from the first version still works" with scenarios {
  with_old_store(:first, () => {
    expect run_command("verify db").stdout == "ok: 4 departures on 8 boards\n"
    expect run_command("status db").stdout
      == `{"rows":2,"departures":4,"last_seq":7,"last_change":22,"trimmed_through":3,`
        + `"refills":0,"rows_reread":0}`
        + "\n"
    expect run_command("changes db --after 3").stdout.lines().size == 19
    expect trains_shown() == [203, 633]

    // Its seq is the unnamed series, and no named sender's.
    input = sent_by(none, 7, tokyo(203, 0).delay(0)) + sent_by("a", 1, tokyo(203, 0).delay(12))
    expect run_command("apply db", input: input) == CommandResult { stderr: skipped(1) }
    expect [last_seq_of(none), last_seq_of("a")] == [7, 1]

    // This finds the row by its key, and refills from the index.
    printed = run_command("apply db", input: tokyo(203, 0).depart()).stdout
    expect printed.starts_with(`{"number":23,`) and trains_shown() == [633, 709]
    expect run_command("verify db").exit_code == 0

    // Its run has no fingerprint, and can be merged into one that has.
    expect run_command("apply db", input: bulky_updates(8)).exit_code == 0
    expect scenarios.read_file_bytes("db/1.run") is none
    expect run_command("verify db").stdout == "ok: 6 departures on 8 boards\n"
    expect [last_seq_of(none), last_seq_of("a")] == [10, 1]
  })
}

test "a store with senders and a fingerprint still works" with scenarios {
  with_old_store(:second, () => {
    expect run_command("verify db").stdout == "ok: 4 departures on 8 boards\n"
    expect [last_seq_of("時刻表"), last_seq_of("指令"), last_seq_of(none)] == [6, 1, 0]
    expect trains_shown() == [203, 633]
  })
}

// Train 15 runs through midnight, and has a gap of just 360 minutes. It runs again 361 later.
const night_train: List<Stop> = [
  stop("東京", 15, "07T22:00"),
  stop("名古屋", 15, "07T23:40"),
  stop("京都", 15, "08T00:15"),
  stop("新大阪", 15, "08T00:30"),
  stop("広島", 15, "08T06:30"),
]

const next_run = stop("東京", 15, "08T12:31")

const rivals: List<Stop> = [stop("名古屋", 9, "07T23:50"), stop("名古屋", 17, "07T23:45")]

fn with_journeys(scene: fn()) {
  with_store("--rows 2 --reserve 0", () => {
    timetable = schedule_all(night_train + [next_run] + rivals + loop_train + last_train)
    outcome = run_command("apply db", input: timetable)
    expect outcome.exit_code == 0 and outcome.stdout.lines().size == 48
    scene()
  })
}

// Expects these rows on train 15's first journey, and its second to be as it was scheduled.
fn expect_night_train(rows: [Text]) {
  stdout = journey_json(15, rows) + journey_json(15, [next_run.row()])
  expect run_command("train db 15") == CommandResult { stdout }
}

test "train prints a line for each journey" with scenarios {
  with_journeys(() => {
    expect_night_train(night_train.map(it => it.row()))
    expect run_command("train db 16") == CommandResult {}
    expect run_command("train db {Int.max_value()}") == CommandResult {}
    for number in ["-1", "15M", ""] { expect run_command("train db {number}").exit_code == 2 }
  })
}

test "stops in the same minute go by their names' bytes, and not their lengths" with scenarios {
  stops = ["B", "a", "aa", "b", "東"].map(station => stop(station, 2, "07T08:00"))
  with_journeys(() => {
    expect run_command("apply db", input: schedule_all(stops.reversed())).exit_code == 0
    expect run_command("train db 2").stdout == journey_json(2, stops.map(it => it.row()))
  })
}

fn with_old_store(store: OldStore, scene: fn()) {
  on_machine(() => {
    store.for_each_file((name, contents) => write_file("db/{name}", contents))
    scene()
  })
}

test "train works on an earlier version's store, which even an empty apply brings up to date"
    with scenarios {
  row = tokyo(203, 0).row(12)
  with_old_store(each(:first, :second), () => {
    manifest = scenarios.read_file_bytes("db/manifest")
    for is_upgraded in [false, true] {
      expect run_command("train db 203") == CommandResult { stdout: journey_json(203, [row]) }
      expect run_command("train db 15") == CommandResult {}
      expect (scenarios.read_file_bytes("db/manifest") != manifest) == is_upgraded
      expect run_command("apply db") == CommandResult {}
    }
  })
}

test "a long screen works on an earlier version's store, and changes none of its files"
    with scenarios {
  store: OldStore = each(:first, :second)
  with_old_store(store, () => {
    expect run_command("inspect db 東京").stdout.contains(`"reserve":[],"boundary":{`)
    expect trains_shown("--rows 1") == [203]
    expect trains_shown("--rows 12") == [203, 633, 709, 17]
    store.for_each_file((name, contents) => {
      expect scenarios.read_file_bytes("db/{name}") == contents
    })
  })
}

// Here a station has one platform and one direction, so its four boards change alike.
data StationChange { station: Text, removed: List<Text>, added: List<Text> = [] }

fn expect_changes(input: Str, first_number: Int, changes: [StationChange], stderr: Str = "") {
  var stdout = "", number = first_number
  for change in changes {
    for group in [
      "",
      `,"platform":"1"`,
      `,"direction":"down"`,
      `,"platform":"1","direction":"down"`,
    ] {
      stdout.add("\{\"number\":{number},\"board\":\{\"station\":\"{change.station}\"{group}},")
      stdout.add("\"removed\":[{change.removed.join(",")}],")
      stdout.add("\"added\":[{change.added.join(",")}]}\n")
      number += 1
    }
  }

  expect run_command("apply db", input: input) == CommandResult { stdout, stderr }
}

fn replaced(station: Str, was: Str, now: Str) -> StationChange {
  StationChange { station, removed: [was], added: [now] }
}

test "a night train is delayed along its journey, and then cut short" with scenarios {
  [origin, nagoya, kyoto, osaka, hiroshima] = night_train else panic("it has five stops")
  with_journeys(() => {
    input =
      sent_by("control", 1, nagoya.delay(10, onward)) + sent_by("control", 1, nagoya.cancel(onward))
    expect_changes(
      input,
      49,
      [
        replaced("名古屋", nagoya.row(), rivals[0].row()),
        replaced("京都", kyoto.row(), kyoto.row(10)),
        replaced("新大阪", osaka.row(), osaka.row(10)),
        replaced("広島", hiroshima.row(), hiroshima.row(10)),
      ],
      skipped(1),
    )
    expect_night_train([origin.row()] + night_train[1..].map(it => it.row(10)))

    cuts = nagoya.cancel(until("新大阪")) + hiroshima.cancel(onward)
    expect_changes(cuts, 65, [
      replaced("東京", origin.row(), origin.bound_for("名古屋").row()),
      StationChange { station: "京都", removed: [kyoto.row(10)] },
      replaced("新大阪", osaka.row(10), osaka.bound_for("広島").row(10)),
      StationChange { station: "広島", removed: [hiroshima.row(10)] },
    ])
    expect_night_train([origin.bound_for("名古屋").row(), osaka.bound_for("広島").row(10)])
  })
}

test "a board has one change for an update, even where a loop line calls twice" with scenarios {
  [a, b, c, d] = loop_train else panic("it has four stops")
  with_journeys(() => {
    expect_changes(a.delay(5, onward), 49, [
      StationChange { station: "大崎", removed: [a.row(), c.row()], added: [a.row(5), c.row(5)] },
      StationChange { station: "新宿", removed: [b.row(), d.row()], added: [b.row(5), d.row(5)] },
    ])
    expect_changes(a.delay(7, until("大崎")), 57, [
      replaced("大崎", a.row(5), a.row(7)),
      replaced("新宿", b.row(5), b.row(7)),
    ])
    expect_changes(c.depart(and_earlier), 65, [
      StationChange {
        station: "大崎",
        removed: [a.row(7), c.row(5)],
        added: [last_train[0].row()],
      },
      replaced("新宿", b.row(7), last_train[1].row()),
    ])
  })
}

test "a refused update to a journey changes nothing, but may use up its seq" with scenarios {
  kyoto = night_train[2]
  no_stop = "no later departure in the journey is from the until station"
  (input, reason, last_seq) = each(
    (kyoto.cancel(until("東京")), no_stop, 1),
    (kyoto.delay(3, until("京都")), no_stop, 1),
    (kyoto.delay(3, `,"until":"広島"`), "until needs onward to be true", 0),
    (kyoto.cancel(`,"onward":false,"until":"広島"`), "until needs onward to be true", 0),
    (kyoto.depart(onward), "unknown field onward", 0),
    (stop("京都", 15, "08T00:16").cancel(onward), unknown_train, 1),
    (last_train[0].delay(10, onward), "the delay goes past the year 9999", 1),
    (last_train[1].delay(10, onward), "the delay goes past the year 9999", 0),
  )
  with_journeys(() => {
    queries = ["train db 15", "train db 1", "status db"]
    var answers = queries.map(query => run_command(query))
    answers[2].stdout = answers[2].stdout.replace(`"last_seq":0`, "\"last_seq\":{last_seq}")
    expect run_command("apply db", input: sent_by(none, 1, input))
      == CommandResult { exit_code: 1, stderr: "boards: line 1: {reason}\n" }
    expect queries.map(query => run_command(query)) == answers
  })
}

test "a delay may go up to the end of 9999, or stop before a departure that it would take past it"
    with scenarios {
  with_journeys(() => {
    input = last_train[0].delay(9, onward) + last_train[0].delay(59, until("新宿"))
    expect run_command("apply db", input: input).exit_code == 0
    expect run_command("train db 1").stdout
      == journey_json(1, [last_train[0].row(59), last_train[1].row(9)])
  })
}

test "long journeys end a batch early, and no line is lost, repeated or misnumbered"
    with scenarios {
  set_time_limit(120s)

  // Every third delay fills a batch.
  stops =
    List.filled_by(engine.max_batch_rows / 3 + 1, i => stop("駅{i.zero_pad(5)}", 2, "07T08:00"))
  var input = "", stderr = ""
  for round in 0..4 {
    input.add(sent_by(none, round + 1, stops[0].delay(round + 1, onward)))
    input.add("[]\n\n" + tokyo(9, 10).cancel())
    stderr.add("boards: line {4 * round + 2}: must be an object\n")
    stderr.add("boards: line {4 * round + 4}: {unknown_train}\n")
  }

  with_store("", () => {
    write_file("timetable", schedule_all(stops))
    write_file("in", input)
    expect run_command("apply db timetable").exit_code == 0

    if each(true, false) {
      outcome = run_command("apply db in")
      expect outcome.stderr == stderr and outcome.exit_code == 1
      expect outcome.stdout.count("\n") == 4 * 4 * stops.size
      expect run_command("train db 2").stdout == journey_json(2, stops.map(it => it.row(4)))
    } else {
      // With nowhere to print, it stops after its first batch.
      sender = start_command("apply db in")
      sender.close_output()
      expect sender.wait_for_exit(1m) == 3 and last_seq_of(none) == 3
      expect run_command("train db 2").stdout == journey_json(2, stops.map(it => it.row(3)))
    }
  })
}

const journey_reads: List<Text> = ["train db 15", "changes db --after 48", "status db", "verify db"]

fn each_journey_update() -> Text {
  kyoto = night_train[2]
  update = each(kyoto.delay(10, onward), kyoto.cancel(onward), kyoto.depart(and_earlier))
  sent_by(none, 1, update)
}

test "whatever fails, an update is saved at all of its stops or at none" with scenarios {
  set_time_limit(120s)
  input = each_journey_update()
  with_journeys(() => check_all_or_nothing("apply db", input, reads: journey_reads))
}

test "a command beside an update to a journey finds all of it or none" with scenarios {
  set_time_limit(120s)
  input = each_journey_update()
  other = each("train db 15", "changes db", "apply db other")
  (first, second) = each(("apply db in", other), (other, "apply db in"))
  with_journeys(() => {
    write_file("in", input)
    write_file("other", night_train[0].delay(30, until("新大阪")))
    check_concurrent(first, second, reads: journey_reads)
  })
}

// Gives the old store's train 203 an earlier stop, and delays it from there. The other updates make
// the commit merge the old run.
fn with_first_apply(scene: fn()) {
  ueno = stop("上野", 203, "07T07:50")
  with_old_store(:second, () => {
    input = sent_by("a", 1, schedule_all([ueno])) + sent_by("a", 2, ueno.delay(40, onward))
    write_file("in", input + bulky_updates(1))
    scene()
  })
}

const upgrade_reads: List<Text> = ["train db 203", "status db", "verify db"]

test "an update to a journey reaches a departure that an earlier version wrote" with scenarios {
  with_first_apply(() => {
    expect run_command("apply db in").exit_code == 0
    expect run_command("train db 203").stdout.count(`"delay":40`) == 2
    expect scenarios.read_file_bytes("db/1.run") is none
  })
}

test "whatever fails, an old store's first apply does no harm" with scenarios {
  set_time_limit(120s)
  with_first_apply(() => check_all_or_nothing("apply db in", reads: upgrade_reads))
}

test "a command beside an old store's first apply acts as if one ran after the other"
    with scenarios {
  set_time_limit(120s)
  other = each("train db 203", "verify db", "apply db", "trim db --through 5")
  (first, second) = each(("apply db in", other), (other, "apply db in"))
  with_first_apply(() => check_concurrent(first, second, reads: upgrade_reads))
}

test "a store with journeys still works" with scenarios {
  with_old_store(:third, () => {
    expect run_command("verify db").stdout == "ok: 4 departures on 8 boards\n"
    expect run_command("train db 900").stdout == journey_json(900, loop_train.map(it => it.row()))
    expect run_command("show db 大崎 --rows 12 --json").stdout
      .ends_with("\"rows\":[{loop_train[0].row()},{loop_train[2].row()}]}\n")
  })
}

// The store `data` is today's, and `next` is tomorrow's. Each has a run, with its own trains.
fn with_two_stores(scene: fn()) {
  on_machine(() => {
    for (store, first) in [("data", 1), ("next", 21)] {
      write_file("in", bulky_updates(first))
      expect run_command("init {store}") == CommandResult {}
      expect run_command("apply {store} in").exit_code == 0
    }

    scene()
  })
}

fn move_folder(from: Path, to: Path) { main_host().run_function(() => io.rename(from, to)) }

const store_moved = "boards: the store was moved or replaced\n"

test "a sender whose store was replaced stops, and leaves the new one alone" with scenarios {
  with_two_stores(() => {
    tomorrow = run_command("changes next")
    sender = start_command("apply data")
    sender.type_text(tokyo(1, 10).schedule())
    expect becomes_true(1s, () => sender.stdout() != "")

    move_folder("data", "old")
    move_folder("next", "data")
    today = run_command("changes old")
    sender.type_text(tokyo(2, 10).schedule())
    sender.close_input()
    exit_code = sender.wait_for_exit(1m)
    expect run_command("changes data") == tomorrow and run_command("changes old") == today
    expect exit_code == 3 and sender.stderr() == store_moved
  })
}

type Replacement = moved | relinked | removed

// Makes `data` name tomorrow's store. Today's is then at `old`, unless it's removed.
fn Replacement.make(self) {
  main_host().run_function(() => {
    match self {
      :moved => io.rename("data", "old")
      :relinked => io.remove("data")
      :removed => io.remove_tree("data")
    }

    if self is :relinked {
      file_details.make_symlink("next", "data")
    } else {
      io.rename("next", "data")
    }
  })
}

type Files = List<(Text, List<u8>)>

fn files_in(folder: Path) -> Files {
  main_host().run_function(() => {
    io.list_names(folder).map(name => (copy name, io.read("{folder}/{name}")))
  })
}

// Returns what a command prints, and the files that it leaves, if it has a store to itself.
fn run_on_copy(command: Str, files: Files) -> (CommandResult, Files) {
  for (name, contents) in files { write_file("copy/{name}", contents) }
  outcome = (run_command(command.replace("data", "copy")), files_in("copy"))
  main_host().run_function(() => io.remove_tree("copy"))
  outcome
}

// The apply merges a run, and removes it.
const commands_on_data: List<Text> = [
  "apply data in",
  "trim data --through 5",
  "show data 東京 --json --rows 12",
  "changes data",
  "verify data",
]

test "whenever its store is replaced, a command keeps to the one that it started on"
    with scenarios {
  set_time_limit(120s)
  (command, replacement) = (each(commands_on_data), each(Replacement.all))
  with_two_stores(() => {
    write_file("in", bulky_updates(41))
    (today, tomorrow) = (files_in("data"), files_in("next"))
    (on_today, today_after) = run_on_copy(command, today)
    (on_tomorrow, tomorrow_after) = run_on_copy(command, tomorrow)

    for operation in 1..1000 {
      main_host().run_function(() => {
        for folder in ["data", "old", "next"] { io.remove_tree("./{folder}") }
      })

      home = if replacement is :relinked { "old" } else { "data" }
      for (name, contents) in today { write_file("{home}/{name}", contents) }
      for (name, contents) in tomorrow { write_file("next/{name}", contents) }
      if replacement is :relinked {
        main_host().run_function(() => file_details.make_symlink("old", "data"))
      }

      (outcome, replaced) = sim.pause_at_file_operation(
        operation,
        1m,
        () => run_command(command),
        _ => replacement.make(),
      )

      if replaced is none { return }
      old_files: Files? = if replacement is :removed { none } else { files_in("old") }
      if operation == 1 {
        expect outcome == on_tomorrow and files_in("data") == tomorrow_after
        expect (old_files else today) == today
      } else if outcome == on_today {
        expect files_in("data") == tomorrow and (old_files else today_after) == today_after
      } else {
        expect files_in("data") == tomorrow and (old_files else today) == today
        expect outcome == CommandResult { exit_code: 3, stderr: store_moved }
      }
    }

    panic("the command has more file operations than were tried")
  })
}

test "a user's files in the store's folder are left alone, even if they end in .run"
    with scenarios {
  with_timetable(() => {
    files = [("db/20270107.run", tokyo(1, 10).cancel()), ("db/007.run", tokyo(2, 20).cancel())]
    for (name, contents) in files { write_file(name, contents) }
    for (name, _) in files { expect run_command("apply db {name}").exit_code == 0 }
    expect trains_shown() == [3, 4]
    for (name, contents) in files { expect scenarios.read_file(name) == contents }
  })
}
