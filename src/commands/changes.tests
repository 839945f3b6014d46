// The numbered board changes, as `apply` prints them, `changes` repeats them and `trim` deletes
// them.
import server/scenarios { CommandResult, run_command, start_command }
import ./lines { tokyo }
import ./scenes { with_timetable }

test "board changes are numbered, printed and kept" with scenarios {
  with_timetable(() => {
    // The timetable made 8 changes. One to a train that no board shows makes none.
    expect run_command("apply db", input: tokyo(3, 30).delay(1) + tokyo(5, 50).delay(1))
      == CommandResult {}

    printed = run_command("apply db", input: tokyo(1, 10).cancel()).stdout
    (first, second, third) = (tokyo(1, 10).row(), tokyo(2, 20).row(), tokyo(3, 30).row(1))
    expect printed.lines().size == 4
    expect printed.lines()[0]
      == `{"number":9,"board":{"station":"東京"},` + "\"removed\":[{first}],\"added\":[{third}]}"
    expect run_command("show db 東京 --json").stdout
      == `{"board":{"station":"東京"},"last_change":12,"rows":[` + "{second},{third}]}\n"

    expect run_command("changes db --after 8") == CommandResult { stdout: printed }
    expect run_command("changes db --after 12") == CommandResult {}
    expect run_command("changes db --after 13")
      == CommandResult { exit_code: 3, stderr: "boards: there's no change 13 yet\n" }
  })
}

test "a sender is told if changes couldn't be printed, and they're still kept" with scenarios {
  with_timetable(() => {
    sender = start_command("apply db")
    sender.close_output()
    sender.type_text(tokyo(1, 10).cancel())
    sender.close_input()
    expect sender.wait_for_exit(1m) == 3
    expect run_command("changes db --after 8").stdout.lines().size == 4
  })
}

test "a follower is told if it has missed trimmed changes" with scenarios {
  with_timetable(() => {
    kept = run_command("changes db --after 6")
    expect run_command("trim db --through 6") == CommandResult {}
    expect run_command("changes db --after 6") == kept
    expect run_command("changes db --after 5")
      == CommandResult { exit_code: 3, stderr: "boards: the changes up to 6 have been trimmed\n" }
    expect run_command("trim db --through 9").exit_code == 3

    // The numbers go on, even when none is kept.
    expect run_command("trim db --through 8") == CommandResult {}
    expect run_command("apply db", input: tokyo(1, 10).cancel()).stdout.starts_with(`{"number":9,`)
  })
}
