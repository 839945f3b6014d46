import sim
import system { FakeDisk }
import tasks

with Fs, Disk, FileInfo, FileControl = FakeDisk.new()

type Pair = (List<u8>, List<u8>)

fn new_store() -> Store {
  create("db", [0], [0])
  open_to_edit("db")
}

fn Store.list(self, prefix: [u8] = [], from: [u8] = []) -> List<Pair> {
  var found = List<Pair>()
  @scan(prefix, from, (key, value) => {
    found.push((key, value))
    true
  })

  found
}

type Digit = u8 where it <= 2
type Write = put(Digit, Digit, List<u8>) | remove(Digit, Digit)
data Transaction { writes: List<Write>, writes_run: Bool, reopens: Bool }

test "a store agrees with a map" (transactions: List<Transaction>, group: Digit, start: Digit) {
  var store = new_store(), model = Map<List<u8>, List<u8>>()
  model[[0]] = [0]
  for transaction in transactions {
    store.transact(if transaction.writes_run { 0 } else { 1000 }, (edit open_store) => {
      for write in transaction.writes {
        match write {
          :put(a, b, value) => {
            open_store.put([a, b], value)
            model[[a, b]] = value
          }
          :remove(a, b) => {
            open_store.remove([a, b])
            _ = model.swap_remove([a, b])
          }
        }
      }
    })

    if transaction.reopens { store = open_to_edit("db") }
    expected = model.map((key, value) => (key, value)).sorted()
    expect store.list() == expected
    expect store.list([group], [group, start])
      == expected.filter(((key, _)) => key.size == 2 and key[0] == group and key[1] >= start)
    expect store.get([group, start]) == model.get([group, start]).map(value => copy value)
  }
}

// Adds 1 to the counter at key [0], and adds a key for the new count. Every commit writes a run.
fn Store.count_up(edit self) -> u8 {
  @transact(0, (edit store) => {
    count = store.count() + 1
    store.put([0], [count])
    store.put([count], [count])
    count
  })
}

fn Store.count(self) -> u8 { (@get([0]) else panic("the counter is always there"))[0] }

fn Store.is_whole(self) -> Bool {
  @list()[1..] == List<Pair>.filled_by(@count(), i => ([u8(i + 1)], [u8(i + 1)]))
}

test "runs are merged and their files removed, while an earlier reader goes on" {
  var store = new_store()
  for _ in 0..5 { _ = store.count_up() }
  earlier = open_to_read("db")
  for _ in 0..200 { _ = store.count_up() }
  expect store.runs.size <= 8 and io.list_names("db").size == store.runs.size + 1
  expect open_to_read("db").count() == 205 and open_to_read("db").is_whole()
  expect earlier.count() == 5 and earlier.is_whole()
}

test "removed keys take no space once the oldest run is merged" {
  var store = new_store()
  store.transact(0, (edit open_store) => open_store.put([1], [1]))
  store.transact(0, (edit open_store) => for key in 1..=200 { open_store.remove([u8(key)]) })

  var keys = List<List<u8>>()
  store.merge(store.runs.size, [], (key, _) => {
    keys.push(key)
    true
  })

  expect keys == [[0]]
}

test "a commit leaves alone the files that aren't runs" {
  var store = new_store()
  names = ["7.run~", "7.run.bak", "old7.run", "7", "notes"]
  for name in names { Fs.files["db/{name}"] = [] }
  _ = store.count_up()
  expect names.all(name => Fs.files.has("db/{name}"))
}

type RunCount = Int where 0 <= it <= 12

test "a commit clears away just the unused names from 1.run to the next run's" (
  runs_written: RunCount,
  writes_run: Bool,
  far_number: u64,
) {
  var store = new_store()
  for _ in 0..runs_written { _ = store.count_up() }

  var names = List<Text>()
  for number in List.filled_by(16, i => "{i}") + ["{far_number}", "9".repeat(30), ""] {
    for prefix in ["", "0", "00", "+", "-", " "] { names.push("{prefix}{number}.run") }
  }

  names.retain(name => not Fs.files.has("db/{name}"))
  for name in names { Fs.files["db/{name}"] = copy "mine".bytes }
  store.transact(if writes_run { 0 } else { 1000 }, (edit open_store) => open_store.put([99], [99]))

  own = List.filled_by(runs_written + 1, i => "{i + 1}.run")
  for name in names {
    expect (Fs.files.get("db/{name}") == "mine".bytes) == not own.has(name)
  }

  expect own.count(name => Fs.files.has("db/{name}")) == store.runs.size
  expect open_to_read("db").get([99]) == [99]
}

test "a transaction that fails changes nothing" {
  var store = new_store()
  expect store.transact(work: (edit open_store) => {
    open_store.put([0], [9])
    fail Damaged { place: "on purpose" }
  }) fails Damaged { place: "on purpose" }

  expect store.count_up() == 1
}

test "a missing run or a changed manifest is reported" {
  var store = new_store()
  _ = store.count_up()
  _ = Fs.files.swap_remove("db/1.run")
  expect open_to_edit("db") fails Damaged { place: "db/1.run" }
  Fs.files["db/manifest"][3] ^= 1
  expect open_to_edit("db") fails Damaged { place: "manifest" }
}

test "a damaged run is reported, and an older one isn't read in its place" {
  var store = new_store()
  store.transact(0, (edit open_store) => open_store.put([1], List.filled(999, u8(1))))
  store.transact(0, (edit open_store) => open_store.put([1], [2]))
  expect store.runs.size == 2

  Fs.files["db/2.run"][0] ^= 1
  expect open_to_read("db").get([1]) fails Damaged { place: "2.run" }
  expect open_to_read("db").list() fails Damaged { place: "2.run" }
}

// Where two copies of a store first differ. It's in the entries that go into their last runs, or in
// the runs that those replace, which an earlier version may have written.
type Fork = in_recent | in_merged_run | in_old_run

// Commits three entries that each fill a block, with these bytes as their values.
fn Store.save_blocks(edit self, fills: [u8]) {
  @transact(
    0,
    (edit store) => for key, fill in fills { store.put([u8(key)], List.filled(4096, fill)) },
  )
}

// Makes a store whose only run begins with the three blocks.
fn store_with_blocks(folder: Path, fills: [u8], fork: Fork) -> Store {
  create(folder, [0], [0])
  var store = open_to_edit(folder)
  match fork {
    :in_recent | :in_merged_run => store.save_blocks(fills)
    :in_old_run => {
      // A fingerprint of 0 gives the checksums that earlier versions wrote.
      info = runs.write(
        store.home.folder,
        1,
        0,
        add => for key, fill in fills { add([u8(key)], List.filled(4096, fill)) },
      )

      store.transact(work: (edit open_store) => {
        open_store.recent.clear()
        open_store.runs.push(runs.open(open_store.home.folder, RunInfo {
          ..info,
          fingerprint: none,
        }))
      })
    }
  }

  // These take more room than that run, and so it's merged. Being removals, they add nothing.
  if fork is not :in_recent {
    store.transact(0, (edit open_store) => open_store.remove(List.filled(20_000, u8(9))))
  }

  expect store.runs.size == 1 and store.runs[0].info.fingerprint is not none
  store
}

fn read_whole_store() -> List<Pair> { open_to_read("db").list() }

// The other run has the same name, keys and layout, and is sound in its own store.
test "a run that's mixed with another store's is reported, unless it's still the same bytes" (
  fork: Fork,
  differs: [Bool; 3],
  is_swapped: [Bool; 4],
  extra_bytes: List<u8>?,
) {
  ours = store_with_blocks("db", [0, 0, 0], fork)
  _ = store_with_blocks("copy", differs.map(it => u8(Int(it))), fork)
  (entries, info) = (ours.list(), ours.runs[0].info)
  name = "{info.number}.run"

  // The parts are the three blocks and the index.
  var mixed = List<u8>()
  for at, part in is_swapped {
    source = Fs.files[if part { "copy/{name}" } else { "db/{name}" }]
    end = if at == 3 { info.size } else { (at + 1) * info.index_at / 3 }
    mixed.extend(source[mixed.size..end])
  }

  if extra_bytes is some(tail) { mixed.extend(tail) }

  is_as_written = mixed == Fs.files["db/{name}"]
  Fs.files["db/{name}"] = mixed
  if is_as_written {
    expect read_whole_store() == entries
  } else {
    expect read_whole_store() fails Damaged { place: name }
  }
}

// Returns the details and the bytes of each run that these writes make, one commit each.
fn runs_made_by(folder: Path, writes: [Write]) -> List<(RunInfo, List<u8>)> {
  create(folder, [0], [0])
  var store = open_to_edit(folder)
  var made = List<(RunInfo, List<u8>)>()
  for write in writes {
    store.transact(0, (edit open_store) => match write {
      :put(a, b, value) => open_store.put([a, b], value)
      :remove(a, b) => open_store.remove([a, b])
    })

    info = store.runs[0].info
    made.push((info, io.read("{folder}/{info.number}.run")))
  }

  made
}

type FewWrites = List<Write> where it.size <= 3

test "stores that differ in one write never give different runs one name and fingerprint" (
  before: FewWrites,
  after: FewWrites,
) {
  forks: List<Write> = [
    :put(0, 0, []),
    :put(0, 0, [0]),
    :put(0, 0, [1]),
    :put(0, 1, []),
    :put(1, 0, []),
    :remove(0, 0),
    :remove(0, 1),
  ]

  var seen = Map<(Size, u64?), List<u8>>()
  for at, fork in forks {
    for (info, contents) in runs_made_by("copy{at}", before + [fork] + after) {
      expect seen.get_or_insert((info.number, info.fingerprint), contents) == contents
    }
  }
}

// Commits a run with this value at key [1].
fn Store.save_in_run(edit self, value: u8) { @transact(0, (edit store) => store.put([1], [value])) }

test "a run from a copy of the store is never read or merged, even if it comes after opening" {
  var ours = new_store()
  io.make_folders("copy")
  io.copy_file("db/manifest", "copy/manifest")
  var theirs = open_to_edit("copy")
  ours.save_in_run(14)
  theirs.save_in_run(17)

  // As with cp, the file is overwritten in place.
  io.open_to_write("db/1.run").write_at(0, io.read("copy/1.run"))
  expect open_to_edit("db") fails Damaged { place: "1.run" }
  expect ours.get([1]) fails Damaged { place: "1.run" }
  expect ours.list() fails Damaged { place: "1.run" }
  expect ours.transact(0, (edit store) => store.put([2], List.filled(999, u8(0)))) fails Damaged {
    place: "1.run",
  }
}

test "a manifest from a copy of the store doesn't pass off this store's runs as its own" {
  var ours = new_store()
  create("copy", [0], [0])
  var theirs = open_to_edit("copy")
  ours.save_in_run(14)
  theirs.save_in_run(17)

  io.copy_file("copy/manifest", "db/manifest")
  expect open_to_edit("db") fails Damaged { place: "1.run" }
}

test "writers at the same time lose nothing, and readers see whole commits" {
  _ = new_store()
  simulate(only: [], () => {
    _ = tasks.map_index(3, task => {
      for _ in 0..3 {
        var store = open_to_edit("db")
        if task == 0 { expect store.is_whole() } else { _ = store.count_up() }
      }
    })
  })

  expect open_to_read("db").count() == 6 and open_to_read("db").is_whole()
}

test "a power cut at any step keeps every commit that succeeded, and no part of another" {
  var store = new_store(), committed = 0
  Disk.power_loss_after = each(0..70)
  for _ in 0..4 {
    committed = store.count_up() catch io.Error(_) { break }
  }

  _ = take store
  Disk.restart(each(0..6))

  var recovered = open_to_edit("db")
  expect committed <= recovered.count() <= committed + 1 and recovered.is_whole()
  _ = recovered.count_up()
  expect open_to_read("db").is_whole() and io.list_names("db").size == recovered.runs.size + 1
}
