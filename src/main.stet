// The command. It exits with 1 if an update was refused, with 2 for a wrong command line, and with
// 3 if the store, the input or the output failed.
import cli
import io
import system
import ./applying
import ./boards { RowCount }
import ./departures { BoardId, Name, Train }
import ./engine { Engine }
import ./pacing { max_batch_lines }
import ./reports
import ./storage/runs { Run }
import ./storage/sealing { met_no_damage }
import ./storage/store as storage { Store }

// The first two claims are separate rules, and a use of files has to be allowed by both lists.
//
// This one is about what changes: no command changes a file except by a commit.
claim never uses files except [
  Store.commit,
  files.read,

  // These count as more than reading, though they change no file.
  io.Folder.open_or_create,
  io.Folder.open_to_edit,
  io.Folder.lock,
  io.Folder.sync,
]

// This one is about which store is reached, and covers what a commit does too. The store's files
// are only reached through an open folder, and never by a path, which could by then lead to another
// store.
claim never uses files except [
  // These open DIR, which `run` claims is never done again.
  io.Folder.open_or_create,
  io.Folder.open_to_edit,
  io.Folder.open_to_read,

  // This asks where DIR leads now, to notice that the store was replaced.
  io.stat,

  // These go through the open folder, or a run's file that was opened through it.
  io.Folder.list_names,
  io.Folder.lock,
  io.Folder.open,
  io.Folder.read,
  io.Folder.remove,
  io.Folder.save,
  io.Folder.save_with,
  io.Folder.stat,
  io.Folder.sync,
  io.File.read_exact,
  io.File.size,

  // These read `apply`'s input, which isn't the store's.
  io.reader_or_stdin,
  read_arrived_lines,
]

// A commit is only made by the two functions that take the lock.
claim never uses Store.commit except [storage.create, Store.transact]

// A commit is only loaded by the function that makes it durable.
claim never uses Store.load except [Store.catch_up]

// A run's bytes are only read by the function that tests their checksum.
claim never uses io.File.read_exact except [Run.read_sealed]

// Keeps departure boards up to date, in the folder DIR.
type Command =
  | init(dir: cli.File, InitOptions)                      // make a new store
  | apply(dir: cli.File, ApplyOptions)                    // apply updates, each a line of JSON
  | show(dir: cli.File, station: TypedName, ShowOptions)  // print a board
  | train(dir: cli.File, number: Train)                   // print a train's journeys
  | changes(dir: cli.File, ChangesOptions)                // print the numbered board changes again
  | trim(dir: cli.File, TrimOptions)                      // delete the changes that all have seen
  | inspect(dir: cli.File, station: TypedName, Group)     // print a board's reserve and boundary
  | status(dir: cli.File, StatusOptions)                  // print the store's counts
  | verify(dir: cli.File)                                 // check every board against a fresh query

data InitOptions {
  rows: RowCount = 5,  // how many trains each board shows
  reserve: Size = 4,   // how many more each board starts by keeping
}

data ApplyOptions {
  file: cli.File?,  // read this, and not standard input
}

data ShowOptions {
  platform: TypedName?,   // only this platform's trains
  direction: TypedName?,  // only the trains in this direction
  rows: TypedCount?,      // this many trains, and not the store's own number
  json: Bool,             // print JSON, with the number of the last change
}

data Group {
  platform: TypedName?,   // the board for this platform
  direction: TypedName?,  // the board for this direction
}

data ChangesOptions {
  after: Size = 0,  // start after this number
}

data TrimOptions {
  through: Size,  // the last number to delete
}

data StatusOptions {
  sender: TypedName?,  // give this sender's last seq
}

Command is cli.Cli
ApplyOptions is cli.Cli { file as "FILE" }

// A name as it was typed. An argument comes with any bytes that aren't UTF-8 escaped, and a name
// like that would find no board.
data TypedName { name: Name }

TypedName is Shown, FromText {
  misfit = "must be a name in UTF-8"

  fn text(self) -> Text { @name }

  fn read(text: Str) -> TypedName? {
    typed = system.raw_name_bytes(text)
    TypedName { name: try Name.of(try typed.into_text()) }
  }
}

// A number of trains as it was typed. It has no upper limit: one that's too large for a Size asks
// for all of a board's trains, just as the largest Size does.
data TypedCount { count: RowCount }

TypedCount is Shown, FromText {
  misfit = "must be a whole number, from 1"

  fn text(self) -> Text { "{@count}" }

  fn read(text: Str) -> TypedCount? {
    number = try text.trim_prefix("+").bytes.parse_size_clamped()
    TypedCount { count: try RowCount.of(number) }
  }
}

fn board_named(station: TypedName, platform: TypedName?, direction: TypedName?) -> BoardId {
  BoardId { station: station.name, platform: platform?.name, direction: direction?.name }
}

const refused: u8 = 1
const failed: u8 = 3

fn main() -> u8 {
  command = cli.read<Command>("boards") catch e { return cli.report(e) }
  run(command) catch e { io.report(failed, "boards: {e}") }
}

fn run(command: Command) -> u8 {
  // A command never opens a folder again once it has begun to read a store.
  claim before io.Folder.open_or_create { Store.catch_up never called }
  claim before io.Folder.open_to_edit { Store.catch_up never called }
  claim before io.Folder.open_to_read { Store.catch_up never called }

  match command {
    :init(dir, options) => engine.create(dir.path(), options.rows, options.reserve)
    :apply(dir, options) => return apply(dir.path(), options.file?.path())
    :show(dir, station, options) => show(dir.path(), station, options)
    :train(dir, number) => print_journeys(engine.open_to_read(dir.path()), number)
    :changes(dir, options) => print_changes(engine.open_to_read(dir.path()), options.after)
    :trim(dir, options) => {
      var writer = engine.open_to_edit(dir.path())
      writer.trim(options.through)
    }
    :inspect(dir, station, group) => {
      id = board_named(station, group.platform, group.direction)
      io.write_stdout(reports.board_details(id, engine.open_to_read(dir.path()).board(id)))
    }
    :status(dir, options) => {
      reader = engine.open_to_read(dir.path())
      io.write_stdout(reports.status(reader.summary(), reader.last_seq(options.sender?.name)))
    }
    :verify(dir) => {
      totals = engine.open_to_read(dir.path()).verify()
      io.write_stdout("ok: {totals.departures} departures on {totals.boards} boards\n")
    }
  }

  0
}

fn apply(dir: Path, file: Path?) -> u8 {
  var writer = engine.open_to_edit(dir), input = io.reader_or_stdin(file)
  refusals = applying.apply_input(edit writer, () => read_arrived_lines(edit input))
  if refusals > 0 { refused } else { 0 }
}

// Waits for a line, and then takes only those that have already arrived. So a lone update is
// committed at once, and a flood shares its commits.
fn read_arrived_lines(edit input: io.Reader) -> List<List<u8>> {
  claim if succeeds { result.size <= max_batch_lines }

  var lines = List<List<u8>>()
  while lines.size < max_batch_lines {
    lines.push(input.read_line() else break)
    if input.size() is none and not input.buffered().has('\n') { break }
  }

  lines
}

fn show(dir: Path, station: TypedName, options: ShowOptions) {
  claim before io.write_stdout { met_no_damage() }

  // Asking for a board changes nothing in the store.
  claim never uses files except [files.read, io.Folder.sync]

  reader = engine.open_to_read(dir)
  id = board_named(station, options.platform, options.direction)
  trains = reader.next_trains(id, options.rows?.count)
  io.write_stdout(
    if options.json {
      reports.board_json(id, trains, reader.summary().feed.last_number)
    } else {
      reports.board_table(trains)
    }
  )
}

fn print_journeys(reader: Engine, train: Train) {
  io.with_stdout(add => {
    for journey in take reader.journeys_of(train) { add(reports.journey_line(train, journey)) }
  })
}

// Lines only stay whole in a shared pipe because the runtime's buffer happens to write whole lines,
// at most 4,096 bytes at a time. It doesn't promise that, so test/shared_pipe.py checks it. The
// buffer is also what ends this command by SIGPIPE if its reader goes away.
fn print_changes(reader: Engine, after: Size) {
  io.with_stdout(add => reader.for_each_change(after, change => add(reports.change_line(change))))
}
