// Asking for boards, by `show`, `inspect` and `status`.
import server/scenarios { CommandResult, run_command, write_file }
import ../main { on_machine }
import ./lines { schedule_all, stop, tokyo }
import ./scenes { trains_shown, with_store, with_timetable }

test "a board is printed as a table" with scenarios {
  with_timetable(() => {
    _ = run_command("apply db", input: tokyo(1, 10).delay(12))
    expect run_command("show db 東京").stdout == """
      Time              Delay  Train  Platform  Direction  Destination
      2027-01-07T08:20             2  14        down       新大阪
      2027-01-07T08:10    +12      1  14        down       新大阪

      """
    expect run_command("show db 品川") == CommandResult { stdout: "No departures\n" }
  })
}

test "each platform and direction has its board" with scenarios {
  with_timetable(() => {
    write_file("in", tokyo(6, 15, 15, "up").schedule() + tokyo(1, 10).move(15))
    expect run_command("apply db in").exit_code == 0
    expect trains_shown() == [1, 6]
    expect trains_shown("--platform 14") == [2, 3]
    expect trains_shown("--platform 15") == [1, 6]
    expect trains_shown("--direction down") == [1, 2]
    expect trains_shown("--platform 15 --direction up") == [6]
  })
}

// Starts with the five trains at 京都. Its own board keeps four, and train 10 ties with train 9.
fn with_concourse(scene: fn()) {
  timetable = [
    stop("京都", 1, "07T09:00", 13).bound_for("博多"),
    stop("京都", 10, "07T09:03", 11, "up").bound_for("東京"),
    stop("京都", 205, "07T09:06", 13).bound_for("新大阪"),
    stop("京都", 9, "07T09:10", 14).bound_for("広島"),
    stop("京都", 7, "07T09:20", 13).bound_for("岡山"),
  ]

  on_machine(() => {
    expect run_command("init hall --rows 2 --reserve 2") == CommandResult {}
    input = schedule_all(timetable) + timetable[1].delay(7)
    outcome = run_command("apply hall", input: input)
    expect outcome.exit_code == 0 and outcome.stdout.lines().size == 17
    scene()
  })
}

test "show prints as many trains as a screen asks for" with scenarios {
  with_concourse(() => {
    expect run_command("show hall 京都 --rows 4").stdout == """
      Time              Delay  Train  Platform  Direction  Destination
      2027-01-07T09:00             1  13        down       博多
      2027-01-07T09:06           205  13        down       新大阪
      2027-01-07T09:10             9  14        down       広島
      2027-01-07T09:03     +7     10  11        up         東京

      """
    expect run_command("show hall 京都 --platform 13 --rows 12").stdout == """
      Time              Delay  Train  Platform  Direction  Destination
      2027-01-07T09:00             1  13        down       博多
      2027-01-07T09:06           205  13        down       新大阪
      2027-01-07T09:20             7  13        down       岡山

      """
    expect run_command("show hall 京都 --rows 1").stdout == """
      Time              Delay  Train  Platform  Direction  Destination
      2027-01-07T09:00             1  13        down       博多

      """
    expect run_command("show hall 京都 --direction up --json --rows 2").stdout
      == `{"board":{"station":"京都","direction":"up"},"last_change":17,"rows":[`
        + `{"station":"京都","train":10,"scheduled":"2027-01-07T09:03","delay":7,`
        + `"platform":"11","direction":"up","destination":"東京"}]}`
        + "\n"
    expect run_command("show hall 京都 --platform 12 --rows 8")
      == CommandResult { stdout: "No departures\n" }
  })
}

test "a screen that's longer than the reserve gets the trains past the boundary too"
    with scenarios {
  with_timetable(() => {
    expect run_command("show db 東京 --rows 4 --json").stdout
      == `{"board":{"station":"東京"},"last_change":8,"rows":[`
        + List.filled_by(4, i => tokyo(i + 1, 10 * (i + 1)).row()).join(",")
        + "]}\n"

    // Train 1 leaves the board's reserve, and ties with train 5.
    input = tokyo(1, 10).delay(40) + tokyo(6, 45, 15).schedule() + tokyo(7, 46, 14, "up").schedule()
    expect run_command("apply db", input: input).exit_code == 0
    expect trains_shown("--rows 6") == [2, 3, 4, 6, 7, 1]
    expect trains_shown("--rows 12") == [2, 3, 4, 6, 7, 1, 5]
    expect trains_shown("--rows 12 --platform 14") == [2, 3, 4, 7, 1, 5]
    expect trains_shown("--rows 12 --direction down") == [2, 3, 4, 6, 1, 5]
    expect trains_shown("--rows 4 --platform 14 --direction down") == [2, 3, 4, 1]
  })
}

test "show prints the same with the store's own number of rows" with scenarios {
  with_timetable(() => {
    for board in ["東京", "東京 --json", "東京 --platform 14", "品川", "品川 --json"] {
      expect run_command("show db {board} --rows 2") == run_command("show db {board}")
    }
  })
}

test "a board shows five trains and keeps four more, and changes starts at the first"
    with scenarios {
  with_store("", () => {
    input =
      List.filled_by(10, i => tokyo(i + 1, 10 + i).schedule()).join("") + tokyo(1, 10).delay(1)
    printed = run_command("apply db", input: input).stdout
    expect run_command("changes db") == CommandResult { stdout: printed }
    expect trains_shown() == [1, 2, 3, 4, 5]
    expect run_command("show db 東京").stdout.contains("08:10     +1      1")
    expect run_command("inspect db 東京").stdout
      .contains(`"train":10,"scheduled":"2027-01-07T08:19"},"reserve_size":4,`)
  })
}

test "the table is reread only once the reserve is used up" with scenarios {
  with_timetable(() => {
    // Train 1 goes past the boundary, and the reserve takes its place.
    _ = run_command("apply db", input: tokyo(1, 10).delay(45))
    expect run_command("status db").stdout
      == `{"rows":2,"departures":5,"last_seq":0,"last_change":12,"trimmed_through":0,`
        + `"refills":0,"rows_reread":0}`
        + "\n"
    expect run_command("inspect db 東京").stdout.ends_with(
      `"reserve":[],"boundary":{"expected":"2027-01-07T08:40","train":4,`
        + `"scheduled":"2027-01-07T08:40"},"reserve_size":1,"refills":0}`
        + "\n"
    )

    // Each of the four boards now reads trains 4 and 5, and train 1 for its boundary.
    _ = run_command("apply db", input: tokyo(2, 20).cancel(`,"seq":3`))
    expect trains_shown() == [3, 4]
    expect run_command("status db").stdout
      == `{"rows":2,"departures":4,"last_seq":3,"last_change":16,"trimmed_through":0,`
        + `"refills":4,"rows_reread":12}`
        + "\n"
    expect run_command("inspect db 東京 --platform 14").stdout
      .contains(`"boundary":{"expected":"2027-01-07T08:55","train":1,`)
  })
}

test "inspect shows a board's reserve, and that it doubled after two quick refills" with scenarios {
  with_timetable(() => {
    cancellations = List.filled_by(4, i => tokyo(i + 1, 10 * (i + 1)).cancel()).join("")
    input = tokyo(6, 51).schedule() + tokyo(7, 52).schedule() + cancellations
    expect run_command("apply db", input: input).exit_code == 0
    expect run_command("inspect db 東京 --platform 14 --direction down").stdout
      == `{"board":{"station":"東京","platform":"14","direction":"down"},`
        + "\"rows\":[{tokyo(5, 50).row()},{tokyo(6, 51).row()}],\"reserve\":[{tokyo(7, 52).row()}],"
        + `"boundary":null,"reserve_size":2,"refills":2}`
        + "\n"
  })
}
