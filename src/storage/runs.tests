import system { FakeDisk }

with Fs, Disk, FileInfo, FileControl = FakeDisk.new()

type Entry = (List<u8>, List<u8>?)

fn write_entries(entries: [Entry]) -> RunInfo {
  write(
    io.Folder.open_or_create("db"),
    7,
    1234,
    add => for (key, value) in entries { add(key, value) },
  )
}

fn read_entries(info: RunInfo, from: [u8]) -> List<Entry> {
  run = open(io.Folder.open_to_read("db"), info)
  var reader = run.read_from(from), entries = List<Entry>()
  while not reader.is_done {
    entries.push((reader.key(), reader.value().map(value => copy value)))
    reader.advance()
  }

  entries
}

test "a run reads back from any key" (contents: Map<List<u8>, List<u8>?>, from: List<u8>) {
  entries = contents.map((key, value) => (key, value)).sorted_by(entry => entry.0)
  expect read_entries(write_entries(entries), from) == entries.filter(entry => entry.0 >= from)
}

// These fill several blocks, and one entry is larger than a block.
fn many_entries() -> List<Entry> {
  List.filled_by(40, i => ([u8(2 * i)], some(List.filled(if i == 20 { 9000 } else { 300 }, u8(i)))))
}

test "a reader can start at or between any keys of a long run" {
  info = write_entries(many_entries())
  expect open(io.Folder.open_to_read("db"), info).blocks.size > 2
  for from in 0..=80 {
    expect read_entries(info, [u8(from)]) == many_entries()[(from + 1) / 2..]
  }
}

test "a changed byte or a lost end is reported" (position: u16, is_cut: Bool) {
  info = write_entries(many_entries())
  at = Int(position) * 7919 % info.size
  if is_cut { Fs.files["db/7.run"].truncate(at) } else { Fs.files["db/7.run"][at] ^= 1 }
  expect read_entries(info, []) fails Damaged { place: "7.run" }
}

test "a sound block in the wrong place is reported" {
  // Each entry fills a block, and the blocks are all the same size.
  entries = List<Entry>.filled_by(2, i => ([u8(i)], some(List.filled(block_size, u8(0)))))
  info = write_entries(entries)
  file = copy Fs.files["db/7.run"]

  Fs.files["db/8.run"] = file
  expect read_entries(RunInfo { ..info, number: 8 }, []) fails Damaged { place: "8.run" }

  size = info.index_at / 2
  Fs.files["db/7.run"] = concat([file[size..2 * size], file[..size], file[2 * size..]])
  expect read_entries(info, []) fails Damaged { place: "7.run" }
}
