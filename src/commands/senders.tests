// Several senders, each with its own series of `seq`, and lines that are sent again.
import random
import server/scenarios {
  CommandResult, becomes_true, check_concurrent, power_loss, run_command, start_command, write_file,
}
import ../main { on_machine }
import ./lines { and_earlier, onward, sent_by, tokyo, until }
import ./scenes {
  last_seq_of, last_train, skipped, trains_shown, unknown_train, with_store, with_timetable,
}

test "an update shows at once, while its sender stays connected" with scenarios {
  with_timetable(() => {
    sender = start_command("apply db")
    sender.type_text(tokyo(1, 10).cancel() + `{"op":`)
    expect becomes_true(1s, () => trains_shown() == [2, 3])

    // Another sender needn't wait for the first to end, and the first sees what it did.
    expect run_command("apply db", input: tokyo(2, 20).cancel()).exit_code == 0
    sender.type_text(tokyo(3, 30).cancel().trim_prefix(`{"op":`))
    sender.close_input()
    expect sender.wait_for_exit(1m) == 0
    expect trains_shown() == [4, 5]
  })
}

test "updates with a seq can be sent again" with scenarios {
  with_timetable(() => {
    sent = tokyo(1, 10).delay(30, `,"seq":7`) + tokyo(1, 10).cancel(`,"seq":8`)
    expect run_command("apply db", input: sent).exit_code == 0
    expect run_command("apply db", input: sent) == CommandResult { stderr: skipped(2) }
    expect run_command("apply db", input: sent + tokyo(2, 20).cancel(`,"seq":9`)).exit_code == 0
    expect trains_shown() == [3, 4]
  })
}

test "an update that changes nothing still uses up its seq" with scenarios {
  with_timetable(() => {
    on_time = tokyo(1, 10).delay(0, `,"seq":7`)
    expect run_command("apply db", input: on_time) == CommandResult {}
    expect run_command("status db").stdout.contains(`"last_seq":7,`)

    // If it were applied again, it would wipe out this later delay.
    expect run_command("apply db", input: tokyo(1, 10).delay(45)).exit_code == 0
    expect run_command("apply db", input: on_time) == CommandResult { stderr: skipped(1) }
    expect trains_shown() == [2, 3]
  })
}

test "a refused update uses up its seq, and one with no seq is never skipped" with scenarios {
  with_timetable(() => {
    expect run_command("apply db", input: tokyo(9, 10).cancel(`,"seq":6`)).exit_code == 1
    expect run_command("apply db", input: tokyo(3, 30).cancel(`,"seq":6`))
      == CommandResult { stderr: skipped(1) }
    input =
      tokyo(1, 10).cancel(`,"seq":7`) + tokyo(2, 20).cancel() + tokyo(3, 30).cancel(`,"seq":7`)
    expect run_command("apply db", input: input).stderr == skipped(1)
    expect trains_shown() == [3, 4]
    expect run_command("status db").stdout.contains(`"last_seq":7,`)
  })
}

test "the control room's cancellation isn't skipped for the timetable's seq" with scenarios {
  with_store("--rows 2", () => {
    first = sent_by("timetable", 1, tokyo(203, 0).schedule())
    second = sent_by("timetable", 2, tokyo(15, 12, 17).schedule())
    cancel = sent_by("control", 1, tokyo(203, 0).cancel())
    outcome = run_command("apply db", input: first + second + cancel)
    expect outcome.stderr == "" and outcome.exit_code == 0 and outcome.stdout.lines().size == 12
    expect trains_shown() == [15]

    // Each is skipped if it's sent again, and the unnamed series is still at 0.
    expect run_command("apply db", input: first + cancel + sent_by(none, 1, tokyo(15, 12).delay(0)))
      == CommandResult { stderr: skipped(2) }

    // A mistaken large seq only holds up its own sender's numbered updates.
    input = sent_by("control", 9_000_000, tokyo(15, 12).delay(0))
      + sent_by("control", 2, tokyo(15, 12).cancel())
      + sent_by("timetable", 3, tokyo(15, 12).delay(0))
      + sent_by("control", none, tokyo(15, 12).delay(5))
    delayed = run_command("apply db", input: input)
    expect delayed.stderr == skipped(1) and delayed.exit_code == 0
    expect delayed.stdout.lines().size == 4 and run_command("show db 東京").stdout.contains("+5")

    // A sender's name follows the rules for names, and a refused update advances its own series.
    mistakes =
      sent_by("", 5, tokyo(15, 12).cancel()) + sent_by("Control", 7, tokyo(203, 0).cancel())
    expect run_command("apply db", input: mistakes) == CommandResult {
      exit_code: 1,
      stderr: "boards: line 1: \"sender\": can't be empty\nboards: line 2: {unknown_train}\n",
    }

    for (option, last_seq) in [("--sender control", 9_000_000), ("--sender Control", 7), ("", 1)] {
      stdout = "\{\"rows\":2,\"departures\":1,\"last_seq\":{last_seq},\"last_change\":16,"
        + "\"trimmed_through\":0,\"refills\":0,\"rows_reread\":0}\n"
      expect run_command("status db {option}") == CommandResult { stdout }
    }
  })
}

test "a cancellation that was refused doesn't remove a train when it's sent again" with scenarios {
  with_store("--rows 1", () => {
    input =
      sent_by("ops", 1, tokyo(15, 12).cancel()) + sent_by("plan", 1, tokyo(15, 12, 17).schedule())
    outcome = run_command("apply db", input: input)
    expect outcome.exit_code == 1 and outcome.stderr == "boards: line 1: {unknown_train}\n"
    expect outcome.stdout.lines().size == 4

    again = run_command("apply db", input: input)
    expect trains_shown() == [15]
    expect again == CommandResult { stderr: skipped(2) } and last_seq_of("ops") == 1

    // A line that's wrong in itself leaves its seq free, and one that's wrong for the store
    // doesn't.
    retries = sent_by("ops", 2, tokyo(15, 12).delay(9, `,"until":"京都"`))
      + sent_by("ops", 2, tokyo(15, 12).delay(5))
      + sent_by("ops", 3, tokyo(15, 12).cancel(until("京都")))
      + sent_by("ops", 3, tokyo(15, 12).cancel())
      + sent_by("ops", 9, tokyo(15, 12).depart(onward))
    retried = run_command("apply db", input: retries)
    expect retried.exit_code == 1 and retried.stdout.lines().size == 4
    expect retried.stderr
      == """
        boards: line 1: until needs onward to be true
        boards: line 3: no later departure in the journey is from the until station
        boards: line 5: unknown field onward

        """
        + skipped(1)
    expect last_seq_of("ops") == 3
    expect run_command("show db 東京").stdout.contains("08:12     +5     15")

    expect run_command("apply db", input: sent_by("ops", 4, tokyo(15, 12).cancel())).exit_code == 0
    expect run_command("show db 東京").stdout == "No departures\n"
  })
}

// One name begins with another, and one differs from it only in case.
const senders: List<Text?> = [none, "a", "A", "a1"]

table Seq | number: Int {
  one     | 1
  two     | 2
  three   | 3
  largest | Int.max_value()
}

// A bulky update is enough to write a run, and so to move the series out of the manifest.
type Effect = adds_train | adds_bulky_train | is_refused

type SenderIndex = Int where 0 <= it < 4

data Sent { sender: SenderIndex, seq: Seq?, effect: Effect }

type SentBatch = List<Sent> where it.size <= 6

type SentBatches = List<SentBatch> where it.size <= 4

test "each sender's updates fare as they would if it were the only sender" (batches: SentBatches)
    with scenarios {
  with_store("--rows 99", () => {
    expect run_command("apply db", input: tokyo(0, 0).schedule()).exit_code == 0

    // Each update has a train of its own, so the board shows which were applied.
    var used = List.filled(senders.size, List<Int>()), trains: List<Int> = [0], train = 0
    for batch in batches {
      var input = "", refusals = "", repeats = 0
      for at, sent in batch {
        train += 1
        input.add(sent_by(senders[sent.sender], sent.seq?.number, match sent.effect {
          :adds_train => tokyo(train, 0).schedule()
          :adds_bulky_train => tokyo(train, 0).bound_for("x".repeat(4000)).schedule()
          :is_refused => tokyo(train, 0).cancel()
        }))

        if sent.seq is some(seq) and used[sent.sender].any(earlier => earlier >= seq.number) {
          repeats += 1
          continue
        }

        if sent.seq is some(seq) { used[sent.sender].push(seq.number) }
        if sent.effect is :is_refused {
          refusals.add("boards: line {at + 1}: {unknown_train}\n")
        } else {
          trains.push(train)
        }
      }

      write_file("in", input)
      outcome = run_command("apply db in")
      expect outcome.stderr == refusals + if repeats > 0 { skipped(repeats) } else { "" }
      expect outcome.exit_code == Int(refusals != "")
    }

    expect trains_shown() == trains
    for at, sender in senders { expect last_seq_of(sender) == (used[at].max() else 0) }
  })
}

// Returns an update that may be wrong for the store at one time and right at another, or else one
// that's wrong in itself.
fn any_update(edit rng: random.Rng) -> Text {
  departure = last_train[rng.below(2)]
  updates = [
    departure.schedule(),
    departure.schedule(),
    departure.delay(rng.below(9)),
    departure.delay(10, onward),
    departure.move(2),
    departure.cancel(),
    departure.cancel(until("新宿")),
    departure.depart(and_earlier),
    departure.depart(onward),
  ]

  updates[rng.below(updates.size)]
}

fn state_of(store: Str) -> List<CommandResult> {
  queries = ["changes {store}", "train {store} 1", "status {store}"]
    + senders.filter_map(sender => "status {store} --sender {try sender}")
  queries.map(query => run_command(query))
}

// A kill leaves some number of the lines saved.
test "sending lines again ends as sending them once does, however many were saved" with scenarios {
  set_time_limit(120s)
  var rng = random.new(each(0..30))

  // Each sender's numbers mostly rise.
  lines = List.filled_by(10, at => {
    sent_by(senders[rng.below(senders.size)], 1 + at + rng.below(3), any_update(edit rng))
  })

  on_machine(() => {
    expect run_command("init once") == CommandResult {}
    _ = run_command("apply once", input: lines.join(""))
    expected = state_of("once")
    for saved in 1..=lines.size {
      expect run_command("init again{saved}") == CommandResult {}
      _ = run_command("apply again{saved}", input: lines[..saved].join(""))
      _ = run_command("apply again{saved}", input: lines.join(""))
      expect state_of("again{saved}") == expected
    }
  })
}

test "whatever fails, refused lines that are sent again end as if they were sent once"
    with scenarios {
  set_time_limit(120s)
  input = sent_by("a", 1, tokyo(6, 15).cancel())
    + sent_by(none, 1, tokyo(6, 15).delay(9))
    + sent_by("A", 1, tokyo(6, 15).schedule())
  with_timetable(() => {
    simulate(() => { _ = run_command("apply db", input: input) })
    power_loss()
    _ = run_command("apply db", input: input)
    expect trains_shown() == [1, 6] and run_command("changes db --after 8").stdout.lines().size == 4
    expect [last_seq_of("a"), last_seq_of("A"), last_seq_of(none)] == [1, 1, 1]
  })
}

// Returns two delays from a sender, which would make more changes if they were applied again.
fn two_delays(sender: Text?, train: Int) -> Text {
  sent_by(sender, 1, tokyo(train, 10 * train).delay(1))
    + sent_by(sender, 2, tokyo(train, 10 * train).delay(2))
}

test "whatever fails, senders that send again have each update applied just once" with scenarios {
  set_time_limit(120s)
  input = two_delays("a", 1) + two_delays("b", 2) + two_delays(none, 1)
  with_timetable(() => {
    simulate(() => { _ = run_command("apply db", input: input) })
    power_loss()
    expect run_command("apply db", input: input).exit_code == 0

    // Each of the six delays changes four boards.
    expect run_command("changes db --after 8").stdout.lines().size == 24
    expect [last_seq_of("a"), last_seq_of("b"), last_seq_of(none)] == [2, 2, 2]
  })
}

test "two senders at once keep their own series, and one that's run twice shares its own"
    with scenarios {
  set_time_limit(120s)
  other = each("a", "b")
  with_timetable(() => {
    write_file("first", two_delays("a", 1))
    write_file("second", two_delays(other, 2))
    check_concurrent("apply db first", "apply db second", reads: [
      "status db --sender a",
      "status db --sender b",
      "changes db --after 8",
    ])
  })
}
