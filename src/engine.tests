import random
import sim
import system { FakeDisk }
import tasks
import ./model { Displays, Railway, all_boards, journey_trains }
import ./old_stores { OldStore }
import ./storage/homes { Moved }

with Fs, Disk, FileInfo, FileControl = FakeDisk.new()

// Returns a batch of random updates. The timetable grows for ten rounds, and then drains.
fn next_batch(edit railway: Railway, edit rng: random.Rng, round: Int) -> List<Update> {
  var batch = List<Update>()
  for _ in 0..1 + rng.below(25) {
    batch.push(updates.parse(railway.change(edit rng, growth: if round < 10 { 70 } else { 5 })))
  }

  batch
}

test "every board matches a fresh query, after every batch" {
  (rows, reserve_size) = (each(1, 3), each(0, 1, 4))
  var rng = random.new(each(0..3)), railway = Railway {}
  create("db", rows, reserve_size)
  var engine = open_to_edit("db")
  for round in 0..30 {
    outcomes = engine.apply(next_batch(edit railway, edit rng, round))
    expect outcomes.all(outcome => outcome is :applied(_))

    reader = open_to_read("db")
    expect reader.verify().departures == railway.departures.size
    for id in all_boards() { expect reader.board(id).shown() == railway.query(id, rows) }
  }

  expect all_boards().any(id => engine.board(id).refills > 0)
}

test "any number of a board's next trains match a fresh query, after every batch" {
  (rows, reserve_size) = (each(1, 3), each(0, 4))
  var rng = random.new(each(0..2)), railway = Railway {}, read_past_boundary = 0
  create("db", rows, reserve_size)
  var engine = open_to_edit("db")
  for round in 0..30 {
    _ = engine.apply(next_batch(edit railway, edit rng, round))

    reader = open_to_read("db")
    for id in all_boards() {
      expect reader.next_trains(id, none) == railway.query(id, rows)

      known = reader.board(id).known.size
      for count in [1, rows, max(known, 1), known + 1, known + 2, 12, 1000] {
        trains = reader.next_trains(id, count)
        expect trains == railway.query(id, count)
        read_past_boundary += Int(trains.size > known)
      }
    }
  }

  expect read_past_boundary > 100
}

test "an update for an unknown departure is refused" {
  create("db", 2, 1)
  var engine = open_to_edit("db")
  update = updates.parse(`{"op":"cancel","station":"a","train":1,"scheduled":"2027-01-07T08:00"}`)
  expect engine.apply([update]) == [Outcome.refused(:no_such_departure)]
}

test "displays that follow the numbered changes match a fresh query" {
  var rng = random.new(each(0..5)), railway = Railway {}, displays = Displays {}
  var emitted = List<BoardChange>()
  create("db", 3, 1)
  var engine = open_to_edit("db")
  for round in 0..30 {
    for outcome in engine.apply(next_batch(edit railway, edit rng, round)) {
      :applied(changes) = outcome else panic("every update is valid")
      for change in changes { displays.follow(change) }
      emitted.append(changes)
    }

    for id in all_boards() { expect displays.shown(id) == railway.query(id, 3) }
  }

  for after in [0, 1, 255, 256, emitted.size] {
    var stored = List<BoardChange>()
    open_to_read("db").for_each_change(after, change => stored.push(change))
    expect stored == emitted[after..]
  }
}

test "a trim deletes just the changes up to its number, in any size of step" {
  var rng = random.new(1), railway = Railway {}
  create("db", 3, 1)
  var engine = open_to_edit("db")
  for round in 0..5 { _ = engine.apply(next_batch(edit railway, edit rng, round)) }
  engine.trim(20, step: each(1, 7, 20, 99))
  engine.trim(10)

  var numbers = List<Size>()
  records.for_each_board_change(open_to_read("db").store, 0, change => numbers.push(change.number))
  expect numbers == List<Size>.filled_by(engine.summary().feed.last_number - 20, i => 21 + i)
}

test "the changes don't depend on how updates fall into batches" {
  var rng = random.new(2), railway = Railway {}, all_updates = List<Update>()
  for round in 0..20 {
    all_updates.append(next_batch(edit railway, edit rng, round))
  }

  create("together", 2, 0)
  create("apart", 2, 0)
  var together = open_to_edit("together"), apart = open_to_edit("apart"), outcomes = List<Outcome>()
  for update in all_updates { outcomes.append(apart.apply([update])) }
  expect together.apply(all_updates) == outcomes
  expect together.summary().refills == apart.summary().refills
}

fn changes_in(outcomes: [Outcome]) -> List<BoardChange> {
  outcomes.flat_map(outcome => if outcome is :applied(changes) { changes } else { [] })
}

fn Engine.changes_after(self, after: Size) -> List<BoardChange> {
  var changes = List<BoardChange>()
  @for_each_change(after, change => changes.push(change))
  changes
}

// Makes a store in which the next commit has to merge a run and remove its file. Returns the
// store's changes.
fn store_due_for_merge(edit railway: Railway, edit rng: random.Rng) -> List<BoardChange> {
  create("db", 2, 1)
  var engine = open_to_edit("db")
  changes = changes_in(engine.apply(next_batch(edit railway, edit rng, 0)))
  engine.store.transact(0, (edit _) => {})
  engine.store.transact(1 << 20, (edit store) => store.put(['x'], List.filled(40_000, u8(0))))
  expect changes.size > 20 and io.exists("db/1.run")
  changes
}

test "a trim that's stopped at any step loses no later change, and can be finished" {
  set_time_limit(120s)
  var rng = random.new(1), railway = Railway {}
  changes = store_due_for_merge(edit railway, edit rng)
  var engine = open_to_edit("db")

  (is_power_cut, fault_at) = (each(true, false), each(0..30))
  if is_power_cut { Disk.power_loss_after = fault_at } else { Fs.failing_changes = [fault_at] }
  var has_succeeded = true
  engine.trim(20, step: 7) catch io.Error(_) { has_succeeded = false }
  _ = take engine
  if is_power_cut { Disk.restart(each(0..4)) } else { Fs.failing_changes = [] }

  // The faults begin at its first write, and go on past its last.
  if fault_at == 0 { expect not has_succeeded }
  if fault_at == 29 { expect has_succeeded and not io.exists("db/1.run") }

  var recovered = open_to_edit("db")
  trimmed = recovered.summary().trimmed_through
  expect trimmed == 20 or (trimmed is 0 | 7 | 14 and not has_succeeded)
  expect recovered.changes_after(trimmed) == changes[trimmed..]
  expect recovered.verify().departures == railway.departures.size

  recovered.trim(20, step: 7)
  expect open_to_read("db").changes_after(20) == changes[20..]
  expect open_to_read("db").changes_after(19) fails :trimmed(20)
}

test "two trims, a sender and a follower at the same time lose no change" {
  set_time_limit(120s)
  var rng = random.new(1), railway = Railway {}
  earlier = store_due_for_merge(edit railway, edit rng)
  batches = List.filled_by(2, _ => next_batch(edit railway, edit rng, 0))

  sent = simulate(only: [], () => tasks.map_index(4, task => {
    var engine = open_to_edit("db"), emitted = List<BoardChange>()
    match task {
      0 => engine.trim(20, step: 7)
      1 => engine.trim(10, step: 4)
      2 => for batch in batches { emitted.append(changes_in(engine.apply(batch))) }
      else => for attempt in 0..6 {
        if attempt >= 3 { _ = tasks.sleep(pacing.pause_for_other_writers) }

        // It gets every change that it asks for, or is told that it can't.
        seen = open_to_read("db").changes_after(8) catch NoSuchChange(reason) {
          expect reason is :trimmed(through) and through > 8
          continue
        }

        expect seen.first_items(earlier.size - 8) == earlier[8..]
      }
    }

    emitted
  }))

  reader = open_to_read("db")
  expect reader.summary().trimmed_through == 20
  expect reader.changes_after(20) == earlier[20..] + sent[2] and not sent[2].is_empty()
  expect reader.verify().departures == railway.departures.size
  for id in all_boards() { expect reader.board(id).shown() == railway.query(id, 2) }
}

test "an update that arrives during a long trim doesn't wait for its end" {
  var rng = random.new(1), railway = Railway {}
  _ = store_due_for_merge(edit railway, edit rng)
  batch = next_batch(edit railway, edit rng, 0)

  _ = tasks.map_index(2, task => {
    var engine = open_to_edit("db")
    if task == 0 {
      engine.trim(20, step: 1)
    } else {
      while open_to_read("db").summary().trimmed_through == 0 { _ = tasks.sleep(0s) }
      expect open_to_read("db").summary().trimmed_through < 10
      _ = engine.apply(batch)
      expect engine.summary().trimmed_through < 20
    }
  })
}

test "a trim whose store is replaced stops in place of its next step, even one that's waiting" {
  var rng = random.new(1), railway = Railway {}
  _ = store_due_for_merge(edit railway, edit rng)
  create("next", 2, 1)
  manifest = io.read("next/manifest")

  _ = tasks.map_index(2, task => {
    if task == 0 {
      var engine = open_to_edit("db")
      expect engine.trim(20, step: 7) fails Moved {}
    } else {
      while open_to_read("db").summary().trimmed_through == 0 { _ = tasks.sleep(0s) }
      _lock = io.lock("db/")
      _ = tasks.sleep(1s)
      io.rename("db", "old")
      io.rename("next", "db")
    }
  })

  expect open_to_read("old").summary().trimmed_through == 7
  expect io.list_names("db") == ["manifest"] and io.read("db/manifest") == manifest
}

type Milliseconds = Int where 1 <= it <= 60_000

// A writer tries the lock less often the longer it has waited, as it may have behind a large merge.
test "however long an update has waited, a trim goes ahead of it by at most one step" (
  waited: Milliseconds,
) {
  var rng = random.new(1), railway = Railway {}
  _ = store_due_for_merge(edit railway, edit rng)
  batch = next_batch(edit railway, edit rng, 0)

  _ = tasks.map_index(3, task => {
    if task == 0 {
      _lock = io.lock("db/")
      _ = tasks.sleep(Duration.from_ms(waited + 1))
      return
    }

    _ = tasks.sleep(1ms)
    var engine = open_to_edit("db")
    if task == 1 {
      engine.trim(20, step: 7)
    } else {
      _ = engine.apply(batch)
      expect engine.summary().trimmed_through <= 7
    }
  })
}

fn restore_store_without_stops() {
  io.make_folders("db")
  OldStore.second.for_each_file((name, contents) => io.save("db/{name}", contents))
}

test "an earlier version's store gets its stops, and nothing else about it changes" {
  restore_store_without_stops()
  var engine = open_to_edit("db")
  engine.trim(5)
  (summary, totals) = (engine.summary(), engine.verify())
  expect not summary.has_stops

  engine.upgrade()
  expect open_to_read("db").summary() == Summary { ..summary, has_stops: true }
  expect open_to_read("db").verify() == totals
}

test "an old backup that's restored under a running sender gets its stops too" {
  restore_store_without_stops()
  var engine = open_to_edit("db")
  engine.upgrade()
  restore_store_without_stops()
  _ = engine.apply([])
  expect open_to_read("db").summary().has_stops and open_to_read("db").verify().departures == 4
}

test "updates to journeys match the model, and leave reserves as plain updates would" {
  (rows, reserve_size) = (each(1, 3), each(0, 2))
  var rng = random.new(each(0..5)), railway = Railway {}
  create("db", rows, reserve_size)
  create("plain", rows, reserve_size)
  var engine = open_to_edit("db"), plain = open_to_edit("plain")
  for _ in 0..40 {
    var timetable = List<Update>()
    while railway.departures.size < 24 { timetable.push(updates.parse(railway.add_stop(edit rng))) }
    _ = engine.apply(timetable)
    _ = plain.apply(timetable)

    (was, last_number) = (copy railway, engine.summary().feed.last_number)
    update = railway.change_journey(edit rng)
    expected: Outcome = if update.is_refused {
      :refused(:no_such_stop)
    } else {
      :applied(railway.changes_since(was, update.altered, rows, last_number))
    }

    expect engine.apply([updates.parse(update.line)]) == [expected]
    _ = plain.apply(update.one_by_one.map(line => updates.parse(line)))

    reader = open_to_read("db")
    for train in journey_trains { expect reader.journeys_of(train) == railway.journeys(train) }
    for id in all_boards() {
      expect reader.board(id).shown() == railway.query(id, rows)
      expect reader.board(id) == plain.board(id)
    }
  }

  expect engine.verify() == plain.verify()
  expect 0 < engine.summary().rows_reread
    and engine.summary().rows_reread == plain.summary().rows_reread

  var displays = Displays {}
  engine.for_each_change(0, change => displays.follow(change))
  for id in all_boards() { expect displays.shown(id) == railway.query(id, rows) }
}

test "an update to a journey sees the earlier updates in its batch" {
  var rng = random.new(each(0..3)), railway = Railway {}, all_updates = List<Update>()
  for _ in 0..60 {
    while railway.departures.size < 24 {
      all_updates.push(updates.parse(railway.add_stop(edit rng)))
    }

    all_updates.push(updates.parse(railway.change(edit rng, growth: 10)))
    all_updates.push(updates.parse(railway.change_journey(edit rng).line))
  }

  create("together", 2, 0)
  create("apart", 2, 0)
  var together = open_to_edit("together"), apart = open_to_edit("apart"), outcomes = List<Outcome>()
  for update in all_updates { outcomes.append(apart.apply([update])) }
  expect together.apply(all_updates) == outcomes
  expect together.summary() == apart.summary()
  for train in journey_trains {
    expect together.journeys_of(train) == railway.journeys(train)
  }
}

// By this clock, every update takes 400 ms.
shared type SlowClock { readings: Int = 0 }

SlowClock is Clock {
  fn now(self) -> Moment { panic("the engine never asks for the time of day") }

  fn monotonic(edit self) -> MonotonicTime {
    @readings += 1
    MonotonicTime.distant_past() + 400ms * @readings
  }

  fn monotonic_micros(self) -> Int { 400_000 * @readings }
}

test "a second's work on journeys ends a batch and brings a pause, and plain updates never do" {
  var rng = random.new(1), railway = Railway {}
  plain = List.filled_by(24, _ => updates.parse(railway.add_stop(edit rng)))
  along = List.filled_by(4, _ => updates.parse(railway.change_journey(edit rng).line))
  create("db", 2, 1)
  var engine = open_to_edit("db"), turns = List<(Size, Bool)>()
  for batch in [plain, along, along[..2], along, plain, plain] {
    start = Clock.monotonic()
    var taken = 0
    with Clock = SlowClock {} { taken = engine.apply(batch).size }
    turns.push((taken, Clock.monotonic() - start >= pacing.pause_for_other_writers))
  }

  expect turns == [(24, false), (3, false), (2, true), (1, false), (24, true), (24, false)]
}
