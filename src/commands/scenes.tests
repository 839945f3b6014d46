// The stores, the messages and the queries that the tests of several topics share.
import server/scenarios { CommandResult, run_command, write_file }
import ../main { on_machine }
import ./lines { Stop, stop, tokyo }

// Starts with a new store, db, that's made with these options.
pub fn with_store(options: Str, scene: fn()) {
  on_machine(() => {
    expect run_command("init db {options}") == CommandResult {}
    scene()
  })
}

// Starts with boards that show two trains and keep one more. Train n of 1 to 5 leaves at 08:n0.
pub fn with_timetable(scene: fn()) {
  with_store("--rows 2 --reserve 1", () => {
    timetable = List.filled_by(5, i => tokyo(i + 1, 10 * (i + 1)).schedule()).join("")
    expect run_command("apply db", input: timetable).exit_code == 0
    scene()
  })
}

pub const loop_train: List<Stop> = [
  stop("大崎", 900, "07T08:00"),
  stop("新宿", 900, "07T08:15"),
  stop("大崎", 900, "07T09:00"),
  stop("新宿", 900, "07T09:15"),
]

pub const last_train: List<Stop> = [
  Stop { station: "大崎", train: 1, scheduled: "9999-12-31T23:00" },
  Stop { station: "新宿", train: 1, scheduled: "9999-12-31T23:50" },
]

// Returns updates with a seq from `first` on, each of which puts a train at the top of its boards.
// Their long destination makes a few of them enough to write a run.
pub fn bulky_updates(first: Int) -> Text {
  destination = "遠".repeat(700)
  List
    .filled_by(3, i => {
      tokyo(90 - first - i, 0).bound_for(destination).schedule(",\"seq\":{first + i}")
    })
    .join("")
}

pub const unknown_train = "there's no such departure"

pub fn skipped(count: Int) -> Text {
  "boards: skipped {count} of the updates, as the store is already past their seq\n"
}

pub fn trains_shown(options: Str = "") -> List<Int> {
  table = run_command("show db 東京 {options}").stdout
  table.lines()[1..].map(row => {
    words = row.words().list()
    words[words.size - 4].to_int() else panic("the fourth column from the right is the train")
  })
}

pub fn last_seq_of(sender: Text?) -> Int? {
  option = if sender is some(name) { "--sender {name}" } else { "" }
  (_, rest) = run_command("status db {option}").stdout.cut_text(`"last_seq":`)
  (try rest).cut(',').0.to_int()
}
