import random
import system { FakeDisk }
import ./model { Displays, Railway, all_boards }

with Fs, Disk, FileInfo, FileControl = FakeDisk.new()

// Returns a batch of random updates. The timetable grows for ten rounds, and then drains.
fn next_batch(edit railway: Railway, edit rng: random.Rng, round: Int) -> List<Update> {
  var batch = List<Update>()
  for _ in 0..1 + rng.below(25) {
    batch.push(updates.parse(railway.change(edit rng, growth: if round < 10 { 70 } else { 5 })))
  }

  batch
}

test "every board matches a fresh query, after every batch" {
  (rows, reserve_size) = (each(1, 3), each(0, 1, 4))
  var rng = random.new(each(0..3)), railway = Railway {}
  create("db", rows, reserve_size)
  var engine = open("db")
  for round in 0..30 {
    outcomes = engine.apply(next_batch(edit railway, edit rng, round))
    expect outcomes.all(outcome => outcome is :applied(_))

    reader = open("db")
    expect reader.verify().departures == railway.departures.size
    for id in all_boards() { expect reader.board(id).shown() == railway.query(id, rows) }
  }

  expect all_boards().any(id => engine.board(id).refills > 0)
}

test "an update for an unknown departure is refused" {
  create("db", 2, 1)
  var engine = open("db")
  update = updates.parse(`{"op":"cancel","station":"a","train":1,"scheduled":"2027-01-07T08:00"}`)
  expect engine.apply([update]) == [Outcome.no_such_departure]
}

test "displays that follow the numbered changes match a fresh query" {
  var rng = random.new(each(0..5)), railway = Railway {}, displays = Displays {}
  var emitted = List<BoardChange>()
  create("db", 3, 1)
  var engine = open("db")
  for round in 0..30 {
    for outcome in engine.apply(next_batch(edit railway, edit rng, round)) {
      :applied(changes) = outcome else panic("every update is valid")
      for change in changes { displays.follow(change) }
      emitted.append(changes)
    }

    for id in all_boards() { expect displays.shown(id) == railway.query(id, 3) }
  }

  for after in [0, 1, 255, 256, emitted.size] {
    var stored = List<BoardChange>()
    open("db").for_each_change(after, change => stored.push(change))
    expect stored == emitted[after..]
  }
}

test "a trim deletes just the changes up to its number, in any size of step" {
  var rng = random.new(1), railway = Railway {}
  create("db", 3, 1)
  var engine = open("db")
  for round in 0..5 { _ = engine.apply(next_batch(edit railway, edit rng, round)) }
  engine.trim(20, step: each(1, 7, 20, 99))
  engine.trim(10)

  var numbers = List<Size>()
  records.for_each_board_change(open("db").store, 0, change => numbers.push(change.number))
  expect numbers == List<Size>.filled_by(engine.summary().feed.last_number - 20, i => 21 + i)
}

test "the changes don't depend on how updates fall into batches" {
  var rng = random.new(2), railway = Railway {}, all_updates = List<Update>()
  for round in 0..20 {
    all_updates.append(next_batch(edit railway, edit rng, round))
  }

  create("together", 2, 0)
  create("apart", 2, 0)
  var together = open("together"), apart = open("apart"), outcomes = List<Outcome>()
  for update in all_updates { outcomes.append(apart.apply([update])) }
  expect together.apply(all_updates) == outcomes
  expect together.summary().refills == apart.summary().refills
}
