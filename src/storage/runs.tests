import system { FakeDisk }

with Fs, Disk, FileInfo, FileControl = FakeDisk.new()

type Entry = (List<u8>, List<u8>?)

fn write_entries(entries: [Entry]) -> RunInfo {
  io.make_folders("db")
  write("db", 7, add => for (key, value) in entries { add(key, value) })
}

fn read_entries(info: RunInfo, from: [u8]) -> List<Entry> {
  run = open("db", info)
  var reader = run.read_from(from), entries = List<Entry>()
  while not reader.is_done {
    entries.push((reader.key(), reader.value().map(value => copy value)))
    reader.advance()
  }

  entries
}

test "a run reads back from any key" (contents: Map<List<u8>, List<u8>?>, from: List<u8>) {
  entries = contents.map((key, value) => (key, value)).sorted_by(entry => entry.0)
  expect read_entries(write_entries(entries), from) == entries.filter(entry => entry.0 >= from)
}

// These fill several blocks, and one entry is larger than a block.
fn many_entries() -> List<Entry> {
  List.filled_by(40, i => ([u8(2 * i)], some(List.filled(if i == 20 { 9000 } else { 300 }, u8(i)))))
}

test "a reader can start at or between any keys of a long run" {
  info = write_entries(many_entries())
  expect open("db", info).blocks.size > 2
  for from in 0..=80 {
    expect read_entries(info, [u8(from)]) == many_entries()[(from + 1) / 2..]
  }
}

test "a changed byte or a lost end is reported" (position: u16, is_cut: Bool) {
  info = write_entries(many_entries())
  at = Int(position) * 7919 % info.size
  if is_cut { Fs.files["db/7.run"].truncate(at) } else { Fs.files["db/7.run"][at] ^= 1 }
  expect read_entries(info, []) fails Damaged { place: "7.run" }
}

test "a sound block in the wrong place is reported" {
  // Each entry fills a block, and the blocks are all the same size.
  entries = List<Entry>.filled_by(2, i => ([u8(i)], some(List.filled(block_size, u8(0)))))
  info = write_entries(entries)
  file = copy Fs.files["db/7.run"]

  Fs.files["db/8.run"] = file
  expect read_entries(RunInfo { ..info, number: 8 }, []) fails Damaged { place: "8.run" }

  size = info.index_at / 2
  Fs.files["db/7.run"] = concat([file[size..2 * size], file[..size], file[2 * size..]])
  expect read_entries(info, []) fails Damaged { place: "7.run" }
}

// Returns each block of the file that was last written, and then its index.
fn pieces_of(info: RunInfo) -> List<List<u8>> {
  var pieces = List<List<u8>>(), start = 0
  for end in open("db", info).blocks.map(block => block.end) + [info.size] {
    pieces.push(Fs.files["db/7.run"][start..end])
    start = end
  }

  pieces
}

// The other run has the same name, keys and layout, and is sound in its own store.
test "a run that's mixed with another store's is reported, unless it's still the same bytes" (
  differs: [Bool; 3],
  is_swapped: [Bool; 4],
  extra_bytes: List<u8>?,
) {
  ours = List<Entry>.filled_by(3, i => ([u8(i)], some(List.filled(block_size, u8(0)))))
  var theirs = copy ours
  for i in 0..3 { theirs[i].1 = List.filled(block_size, u8(Int(differs[i]))) }

  their_pieces = pieces_of(write_entries(theirs))
  info = write_entries(ours)
  var mixed = List<u8>()
  for at, piece in pieces_of(info) {
    mixed.extend(if is_swapped[at] { their_pieces[at] } else { piece })
  }

  if extra_bytes is some(tail) { mixed.extend(tail) }

  is_as_written = mixed == Fs.files["db/7.run"]
  Fs.files["db/7.run"] = mixed
  if is_as_written {
    expect read_entries(info, []) == ours
  } else {
    expect read_entries(info, []) fails Damaged { place: "7.run" }
  }
}
