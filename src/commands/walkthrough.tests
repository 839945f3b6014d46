// One small store, taken through each command in turn, with all that they print.
import server/scenarios { CommandResult, run_command }
import ./lines { Stop, schedule_all, stop }
import ./scenes { with_store }

fn shinagawa(train: Int, time: Str) -> Stop { stop("品川", train, "08T{time}", 23) }

const whole_station = `{"station":"品川"}`
const down = `{"station":"品川","direction":"down"}`
const on_23 = `{"station":"品川","platform":"23"}`
const down_on_23 = `{"station":"品川","platform":"23","direction":"down"}`
const on_24 = `{"station":"品川","platform":"24"}`
const down_on_24 = `{"station":"品川","platform":"24","direction":"down"}`

test "a delay and a move are printed, shown, inspected, trimmed and verified" with scenarios {
  (one, three, ten) = (shinagawa(1, "08:00"), shinagawa(3, "08:10"), shinagawa(10, "08:20"))
  (nine, seven) = (shinagawa(9, "08:30"), shinagawa(7, "08:40"))
  moved = Stop { ..three, platform: 24 }

  first_boards = [whole_station, on_23, down, down_on_23]
  var changes = List<(Text, Text, Text)>()
  for board in first_boards { changes.push((board, "", one.row())) }
  for board in first_boards { changes.push((board, one.row(), three.row())) }
  changes.append([
    (whole_station, three.row(), moved.row()),
    (on_23, three.row(), ten.row()),
    (down, three.row(), moved.row()),
    (down_on_23, three.row(), ten.row()),
    (on_24, "", moved.row()),
    (down_on_24, "", moved.row()),
  ])

  var printed = List<Text>()
  for at, (board, removed, added) in changes {
    printed.push(
      "\{\"number\":{at + 1},\"board\":{board},\"removed\":[{removed}],\"added\":[{added}]}\n"
    )
  }

  with_store("--rows 1 --reserve 0", () => {
    input = schedule_all([one, three, ten, nine, seven]) + one.delay(30) + three.move(24)
    expect run_command("apply db", input: input) == CommandResult { stdout: printed.join("") }

    details = "\{\"board\":{on_23},\"rows\":[{ten.row()}],\"reserve\":[{one.row(30)}],"
      + `"boundary":{"expected":"2027-01-08T08:30","train":9,"scheduled":"2027-01-08T08:30"},`
      + "\"reserve_size\":1,\"refills\":2}\n"
    expect run_command("inspect db 品川 --platform 23") == CommandResult { stdout: details }

    rows = [moved.row(), ten.row(), one.row(30), nine.row()].join(",")
    expect run_command("show db 品川 --rows 4 --json") == CommandResult {
      stdout: "\{\"board\":{whole_station},\"last_change\":14,\"rows\":[{rows}]}\n",
    }

    expect run_command("trim db --through 8") == CommandResult {}
    expect run_command("changes db --after 8") == CommandResult { stdout: printed[8..].join("") }
    expect run_command("changes db --after 7")
      == CommandResult { exit_code: 3, stderr: "boards: the changes up to 8 have been trimmed\n" }
    expect run_command("verify db") == CommandResult { stdout: "ok: 5 departures on 6 boards\n" }
  })
}
