// A run is a file of entries in order of key, which never changes once it's written. It holds
// sealed blocks of entries, and then a sealed index with each block's last key and end.
//
// An entry is its key, a byte that says whether it has a value, and then any value. Keys and values
// are prefixed with their lengths. An entry with no value hides its key in older runs.
import bytes { Bytes }
import cursor
import io
import xxh
import ./sealing { Damaged, met_no_damage, seal, unseal }

const block_size = 4096

// What's needed to open a run. The fingerprint tells it from any other run with its number, as
// another copy of the store may have. The runs that earlier versions wrote have none.
pub data RunInfo { number: Size, index_at: Size, size: Size, fingerprint: u64? = none }
  where index_at <= size

data Block { last_key: List<u8>, end: Size }
data Index { blocks: List<Block> }

Index is Bytes { is_saved = true }

pub type Run { pub readonly info: RunInfo, file: io.File, blocks: List<Block> }

fn file_name(number: Size) -> Text { "{number}.run" }

// Returns the number of the run that has this file name, or none if it isn't a run's name.
pub fn number_in(name: Str) -> Size? {
  claim if result is some(number) { number >= 1 and name == "{number}.run" }

  number = try Size.of(try (try name.strip_suffix(".run")).to_int())
  if number >= 1 and name == file_name(number) { number } else { none }
}

// Every checksum in a run depends on its fingerprint, which is only kept in the manifest. So each
// part is known to be from the committed run as it's read, without reading the rest.
fn seed(number: Size, fingerprint: u64?, at: Size) -> u32 {
  u32.wrap(number) *% 0x9e37_79b1 +% u32.wrap(at) +% u32.wrap(fingerprint else 0)
}

// Two runs whose fingerprints differ in their low 32 bits never have the same seed at one place.
pub proof fn seeds_follow_fingerprints(number: Size, a: u64, b: u64, at: Size) {
  claim (seed(number, a, at) == seed(number, b, at)) == (u32.wrap(a) == u32.wrap(b))
}

// Writes a durable run of the entries that `fill` passes on, which have to be in order of key.
// Runs with different entries have to be given different fingerprints.
pub fn write(
  folder: io.Folder,
  number: Size,
  fingerprint: u64,
  fill: fn(fn([u8], [u8]?) fails io.Error) fails io.Error | Damaged,
) -> RunInfo {
  var writer = Writer { number, fingerprint }, index_at = 0
  folder.save_with(file_name(number), fill: add => {
    fill((key, value) => {
      writer.add_entry(key, value)
      if writer.pending.size >= block_size { add(writer.finish_block()) }
    })

    if not writer.pending.is_empty() { add(writer.finish_block()) }
    index_at = writer.size
    add(writer.finish_index())
  })

  RunInfo { number, index_at, size: writer.size, fingerprint }
}

type Writer {
  number: Size,
  fingerprint: u64,
  size: Size = 0,
  blocks: List<Block> = [],
  pending: List<u8> = [],
  last_key: List<u8> = [],
}

fn Writer.add_entry(edit self, key: [u8], value: [u8]?) {
  cursor.put_length_prefixed(edit @pending, key)
  @pending.push(u8(Int(value is not none)))
  if value is some(contents) { cursor.put_length_prefixed(edit @pending, contents) }
  @last_key.clear()
  @last_key.extend(key)
}

fn Writer.finish_block(edit self) -> List<u8> {
  block = @sealed(replace(edit @pending, []))
  @blocks.push(Block { last_key: @last_key, end: @size })
  block
}

fn Writer.finish_index(edit self) -> List<u8> {
  @sealed(bytes.encode(Index { blocks: replace(edit @blocks, []) }))
}

fn Writer.sealed(edit self, take contents: List<u8>) -> List<u8> {
  seal(edit contents, seed(@number, @fingerprint, @size))
  @size += contents.size
  contents
}

pub fn open(folder: io.Folder, info: RunInfo) -> Run {
  file = folder.open(file_name(info.number))
  var run = Run { info, file, blocks: [] }
  if run.file.size() != info.size { fail run.damaged() }

  index = bytes.try_decode<Index>(run.read_sealed(info.index_at, info.size)) else fail run.damaged()
  run.blocks = index.blocks
  run
}

fn Run.damaged(self) -> Damaged { Damaged { place: file_name(@info.number) } }

fn Run.read_sealed(self, start: Size, end: Size) -> List<u8> {
  claim if succeeds {
    any unseal(_, used) returned some(contents) {
      used == seed(@info.number, @info.fingerprint, start) and contents == result
    }
  }

  sealed = @file.read_exact(start, end - start) else fail @damaged()
  unseal(sealed, seed(@info.number, @info.fingerprint, start)) else fail @damaged()
}

fn Run.read_block(self, position: Size) -> List<u8> {
  start = if position == 0 { 0 } else { @blocks[position - 1].end }
  @read_sealed(start, @blocks[position].end)
}

// For a run that was written without a fingerprint, this reads every block to make one.
pub fn Run.fingerprint(self) -> u64 {
  if @info.fingerprint is some(saved) { return saved }

  var hash: u64 = 0
  for position in 0..@blocks.size { hash = xxh.xxh64(@read_block(position), hash) }
  hash
}

// Reads a run's entries in order, a block at a time. The offsets are those of the current entry.
pub type Reader {
  run: read Run,
  next_block: Size,
  block: List<u8> = [],
  key_start: Size = 0,
  key_end: Size = 0,
  value_start: Size? = none,
  entry_end: Size = 0,
  pub readonly is_done: Bool = false,
}

// Returns a reader that's at the first entry whose key is `from` or later.
pub fn Run.read_from(self, from: [u8]) -> Reader {
  claim if succeeds { met_no_damage() }

  var reader = Reader {
    run: self,
    next_block: @blocks.partition_point(it => it.last_key[..] < from),
  }

  reader.advance()
  while not reader.is_done and reader.key() < from { reader.advance() }
  reader
}

pub fn Reader.key(self) -> [u8] { @block[@key_start..@key_end] }

pub fn Reader.value(self) -> [u8]? { @block[try @value_start..@entry_end] }

pub fn Reader.advance(edit self) {
  if @entry_end == @block.size {
    if @next_block == @run.blocks.size {
      @is_done = true
      return
    }

    @block = @run.read_block(@next_block)
    @next_block += 1
    @entry_end = 0
  }

  @parse_entry() catch cursor.Error(_) { fail @run.damaged() }
}

fn Reader.parse_entry(edit self) {
  start = @entry_end
  var fields = cursor.new(@block[start..])
  key_size = fields.length_prefixed().size
  @key_end = start + fields.position()
  @key_start = @key_end - key_size
  value_size: Size? = if fields.u8() == 0 { none } else { fields.length_prefixed().size }
  @entry_end = start + fields.position()
  @value_start = if value_size is some(size) { @entry_end - size } else { none }
}
