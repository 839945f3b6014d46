import format
import system { FakeDisk }
import ./boards { Board }
import ./departures { RowChange }
import ./engine
import ./samples { departure }
import ./storage/store as storage
import ./updates { Action, Update }

with Fs, Disk, FileInfo, FileControl = FakeDisk.new()

// Each board shows trains 1 and 2, has 3 in reserve, and doesn't know 4 and 5.
fn sound_store() -> Store {
  engine.create("db", 2, 1)
  var writer = engine.open_to_edit("db")
  _ = writer.apply(List.filled_by(5, i => {
    Update { seq: none, action: format.Flat(Action.schedule(departure(i + 1, 10 * i))) }
  }))

  storage.open_to_edit("db")
}

test "a sound store passes" {
  expect check(sound_store())
    == Totals { departures: 5, boards: 4, index_entries: 20, known_rows: 12 }
}

test "a board that missed a change to its rows or its reserve is found" {
  var store = sound_store()
  train = each(1, 3)
  records.write_row(edit store, RowChange {
    before: departure(train, 10 * (train - 1)),
    after: none,
  })

  expect check(store) fails Damaged { place: "boards of 東京" }
}

test "a board with a train that isn't in the table is found" {
  var store = sound_store(), board = Board.new(2, 1)
  board.follow(RowChange { before: none, after: departure(9, 0) }, _ => [])
  records.write_board(edit store, BoardId { station: "品川" }, board)
  expect check(store) fails Damaged { place: "boards" }
}

test "a missing or stray index entry is found" {
  var store = sound_store()
  store.put(keys.index_entry(BoardId { station: "品川" }, departure(5, 40).rank()), [])
  expect check(store) fails Damaged { place: "index" }
  store.remove(keys.index_entry(BoardId { station: "東京" }, departure(5, 40).rank()))
  expect check(store) fails Damaged { place: "index of 東京" }
}

test "a gap in the numbers is found" {
  var store = sound_store()
  records.remove_board_change(edit store, each(1, 4, 8))
  expect check(store) fails Damaged { place: "board changes" }
}

test "a board that's short of rows, though all that it has are right, is found" {
  var store = sound_store(), board = Board.new(1, 2)
  for i in 0..5 {
    board.follow(RowChange { before: none, after: departure(i + 1, 10 * i) }, _ => [])
  }

  records.write_board(edit store, BoardId { station: "東京" }, board)
  expect check(store) fails Damaged { place: "boards of 東京" }
}

test "an index entry that leads to the wrong row is found" {
  var store = sound_store()
  entry = keys.index_entry(BoardId { station: "東京" }, departure(5, 40).rank())
  store.put(entry, keys.row(departure(4, 30).id()))
  expect check(store) fails Damaged { place: "index of 東京" }
}

test "a sender's record that can't be read is found" {
  var store = sound_store()
  store.put(keys.sender("control"), [0xff])
  expect check(store) fails Damaged { place: "senders" }
}

test "a wrong count of departures is found" {
  var store = sound_store()
  summary = records.read_summary(store)
  records.write_summary(edit store, Summary { ..summary, departures: 6 })
  expect check(store) fails Damaged { place: "summary" }
}

type StopFault = missing | stray | stale | misplaced | unreadable | unexpected

test "journeys that disagree with the table are found" {
  var store = sound_store()
  (row, other) = (departure(5, 40), departure(6, 40))
  match each(StopFault.all) {
    :missing => store.remove(keys.stop(row.id()))
    :stray => store.put(keys.stop(other.id()), bytes.encode(other))
    :stale => store.put(keys.stop(row.id()), bytes.encode(departure(5, 40, delay: 1)))
    :misplaced => {
      store.remove(keys.stop(row.id()))
      store.put(keys.stop(other.id()), bytes.encode(row))
    }
    :unreadable => store.put(keys.stop(row.id()), [0xff])
    :unexpected => {
      summary = records.read_summary(store)
      records.write_summary(edit store, Summary { ..summary, has_stops: false })
    }
  }

  expect check(store) fails Damaged { place: "journeys" }
}
