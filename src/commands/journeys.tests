// `train`, and the updates that act along a journey.
import server/scenarios {
  CommandResult, check_all_or_nothing, check_concurrent, run_command, start_command, write_file,
}
import ../pacing { max_batch_rows }
import ./lines {
  Stop, and_earlier, journey_json, onward, schedule_all, sent_by, stop, tokyo, until,
}
import ./scenes { last_seq_of, last_train, loop_train, skipped, unknown_train, with_store }

// Train 15 runs through midnight, and has a gap of just 360 minutes. It runs again 361 later.
const night_train: List<Stop> = [
  stop("東京", 15, "07T22:00"),
  stop("名古屋", 15, "07T23:40"),
  stop("京都", 15, "08T00:15"),
  stop("新大阪", 15, "08T00:30"),
  stop("広島", 15, "08T06:30"),
]

const next_run = stop("東京", 15, "08T12:31")

const rivals: List<Stop> = [stop("名古屋", 9, "07T23:50"), stop("名古屋", 17, "07T23:45")]

fn with_journeys(scene: fn()) {
  with_store("--rows 2 --reserve 0", () => {
    timetable = schedule_all(night_train + [next_run] + rivals + loop_train + last_train)
    outcome = run_command("apply db", input: timetable)
    expect outcome.exit_code == 0 and outcome.stdout.lines().size == 48
    scene()
  })
}

// Expects these rows on train 15's first journey, and its second to be as it was scheduled.
fn expect_night_train(rows: [Text]) {
  stdout = journey_json(15, rows) + journey_json(15, [next_run.row()])
  expect run_command("train db 15") == CommandResult { stdout }
}

test "train prints a line for each journey" with scenarios {
  with_journeys(() => {
    expect_night_train(night_train.map(it => it.row()))
    expect run_command("train db 16") == CommandResult {}
    expect run_command("train db {Int.max_value()}") == CommandResult {}
    for number in ["-1", "15M", ""] { expect run_command("train db {number}").exit_code == 2 }
  })
}

test "stops in the same minute go by their names' bytes, and not their lengths" with scenarios {
  stops = ["B", "a", "aa", "b", "東"].map(station => stop(station, 2, "07T08:00"))
  with_journeys(() => {
    expect run_command("apply db", input: schedule_all(stops.reversed())).exit_code == 0
    expect run_command("train db 2").stdout == journey_json(2, stops.map(it => it.row()))
  })
}

// Here a station has one platform and one direction, so its four boards change alike.
data StationChange { station: Text, removed: List<Text>, added: List<Text> = [] }

fn expect_changes(input: Str, first_number: Int, changes: [StationChange], stderr: Str = "") {
  var stdout = "", number = first_number
  for change in changes {
    for group in [
      "",
      `,"platform":"1"`,
      `,"direction":"down"`,
      `,"platform":"1","direction":"down"`,
    ] {
      stdout.add("\{\"number\":{number},\"board\":\{\"station\":\"{change.station}\"{group}},")
      stdout.add("\"removed\":[{change.removed.join(",")}],")
      stdout.add("\"added\":[{change.added.join(",")}]}\n")
      number += 1
    }
  }

  expect run_command("apply db", input: input) == CommandResult { stdout, stderr }
}

fn replaced(station: Str, was: Str, now: Str) -> StationChange {
  StationChange { station, removed: [was], added: [now] }
}

test "a night train is delayed along its journey, and then cut short" with scenarios {
  [origin, nagoya, kyoto, osaka, hiroshima] = night_train else panic("it has five stops")
  with_journeys(() => {
    input =
      sent_by("control", 1, nagoya.delay(10, onward)) + sent_by("control", 1, nagoya.cancel(onward))
    expect_changes(
      input,
      49,
      [
        replaced("名古屋", nagoya.row(), rivals[0].row()),
        replaced("京都", kyoto.row(), kyoto.row(10)),
        replaced("新大阪", osaka.row(), osaka.row(10)),
        replaced("広島", hiroshima.row(), hiroshima.row(10)),
      ],
      skipped(1),
    )
    expect_night_train([origin.row()] + night_train[1..].map(it => it.row(10)))

    cuts = nagoya.cancel(until("新大阪")) + hiroshima.cancel(onward)
    expect_changes(cuts, 65, [
      replaced("東京", origin.row(), origin.bound_for("名古屋").row()),
      StationChange { station: "京都", removed: [kyoto.row(10)] },
      replaced("新大阪", osaka.row(10), osaka.bound_for("広島").row(10)),
      StationChange { station: "広島", removed: [hiroshima.row(10)] },
    ])
    expect_night_train([origin.bound_for("名古屋").row(), osaka.bound_for("広島").row(10)])
  })
}

test "a board has one change for an update, even where a loop line calls twice" with scenarios {
  [a, b, c, d] = loop_train else panic("it has four stops")
  with_journeys(() => {
    expect_changes(a.delay(5, onward), 49, [
      StationChange { station: "大崎", removed: [a.row(), c.row()], added: [a.row(5), c.row(5)] },
      StationChange { station: "新宿", removed: [b.row(), d.row()], added: [b.row(5), d.row(5)] },
    ])
    expect_changes(a.delay(7, until("大崎")), 57, [
      replaced("大崎", a.row(5), a.row(7)),
      replaced("新宿", b.row(5), b.row(7)),
    ])
    expect_changes(c.depart(and_earlier), 65, [
      StationChange {
        station: "大崎",
        removed: [a.row(7), c.row(5)],
        added: [last_train[0].row()],
      },
      replaced("新宿", b.row(7), last_train[1].row()),
    ])
  })
}

test "a refused update to a journey changes nothing, but may use up its seq" with scenarios {
  kyoto = night_train[2]
  no_stop = "no later departure in the journey is from the until station"
  (input, reason, last_seq) = each(
    (kyoto.cancel(until("東京")), no_stop, 1),
    (kyoto.delay(3, until("京都")), no_stop, 1),
    (kyoto.delay(3, `,"until":"広島"`), "until needs onward to be true", 0),
    (kyoto.cancel(`,"onward":false,"until":"広島"`), "until needs onward to be true", 0),
    (kyoto.depart(onward), "unknown field onward", 0),
    (stop("京都", 15, "08T00:16").cancel(onward), unknown_train, 1),
    (last_train[0].delay(10, onward), "the delay goes past the year 9999", 1),
    (last_train[1].delay(10, onward), "the delay goes past the year 9999", 0),
  )
  with_journeys(() => {
    queries = ["train db 15", "train db 1", "status db"]
    var answers = queries.map(query => run_command(query))
    answers[2].stdout = answers[2].stdout.replace(`"last_seq":0`, "\"last_seq\":{last_seq}")
    expect run_command("apply db", input: sent_by(none, 1, input))
      == CommandResult { exit_code: 1, stderr: "boards: line 1: {reason}\n" }
    expect queries.map(query => run_command(query)) == answers
  })
}

test "a delay may go up to the end of 9999, or stop before a departure that it would take past it"
    with scenarios {
  with_journeys(() => {
    input = last_train[0].delay(9, onward) + last_train[0].delay(59, until("新宿"))
    expect run_command("apply db", input: input).exit_code == 0
    expect run_command("train db 1").stdout
      == journey_json(1, [last_train[0].row(59), last_train[1].row(9)])
  })
}

test "long journeys end a batch early, and no line is lost, repeated or misnumbered"
    with scenarios {
  set_time_limit(120s)

  // Every third delay fills a batch.
  stops = List.filled_by(max_batch_rows / 3 + 1, i => stop("駅{i.zero_pad(5)}", 2, "07T08:00"))
  var input = "", stderr = ""
  for round in 0..4 {
    input.add(sent_by(none, round + 1, stops[0].delay(round + 1, onward)))
    input.add("[]\n\n" + tokyo(9, 10).cancel())
    stderr.add("boards: line {4 * round + 2}: must be an object\n")
    stderr.add("boards: line {4 * round + 4}: {unknown_train}\n")
  }

  with_store("", () => {
    write_file("timetable", schedule_all(stops))
    write_file("in", input)
    expect run_command("apply db timetable").exit_code == 0

    if each(true, false) {
      outcome = run_command("apply db in")
      expect outcome.stderr == stderr and outcome.exit_code == 1
      expect outcome.stdout.count("\n") == 4 * 4 * stops.size
      expect run_command("train db 2").stdout == journey_json(2, stops.map(it => it.row(4)))
    } else {
      // With nowhere to print, it stops after its first batch.
      sender = start_command("apply db in")
      sender.close_output()
      expect sender.wait_for_exit(1m) == 3 and last_seq_of(none) == 3
      expect run_command("train db 2").stdout == journey_json(2, stops.map(it => it.row(3)))
    }
  })
}

const journey_reads: List<Text> = ["train db 15", "changes db --after 48", "status db", "verify db"]

fn each_journey_update() -> Text {
  kyoto = night_train[2]
  update = each(kyoto.delay(10, onward), kyoto.cancel(onward), kyoto.depart(and_earlier))
  sent_by(none, 1, update)
}

test "whatever fails, an update is saved at all of its stops or at none" with scenarios {
  set_time_limit(120s)
  input = each_journey_update()
  with_journeys(() => check_all_or_nothing("apply db", input, reads: journey_reads))
}

test "a command beside an update to a journey finds all of it or none" with scenarios {
  set_time_limit(120s)
  input = each_journey_update()
  other = each("train db 15", "changes db", "apply db other")
  (first, second) = each(("apply db in", other), (other, "apply db in"))
  with_journeys(() => {
    write_file("in", input)
    write_file("other", night_train[0].delay(30, until("新大阪")))
    check_concurrent(first, second, reads: journey_reads)
  })
}
