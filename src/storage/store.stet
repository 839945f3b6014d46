// An ordered key-value store in a folder, as a log-structured merge tree.
//
// The file `manifest` lists the runs and holds the most recent entries. A transaction commits by
// replacing it, so there's no log to replay and nothing to repair after a crash. Writers take
// turns, and readers never wait.
import bytes { Bytes }
import file_trees
import io
import sorted { SortedMap }
import xxh
import ./homes { Home }
import ./runs { Run, RunInfo }
import ./sealing { Damaged, met_no_damage, seal, unseal }

const manifest_name = "manifest"

// Entries stay in the manifest until they take more than this, so a small commit saves one file.
const max_recent_bytes = 32 * 1024

data Entry { key: List<u8>, value: List<u8>? }
data Manifest { runs: List<RunInfo> = [], recent: List<Entry> = [] }

Manifest is Bytes { is_saved = true }

// The store as of one commit, with any changes that a transaction has made since.
pub type Store {
  home: Home,
  runs: List<Run> = [],  // The newest is first.
  recent: SortedMap<List<u8>, List<u8>?> = SortedMap.new(),

  // The durable manifest that the runs and the recent entries match. It's none whenever they may
  // not match one, so that `catch_up` loads them again after a failure.
  manifest: List<u8>? = none,
}
  claim @recent.is_valid()

// What the next commit will save for a key, if it's one that was recently put or removed.
pub spec type Pending = untouched | removed | put([u8])

pub spec fn Store.pending(self, key: List<u8>) -> Pending {
  entry = @recent.get(key) else return :untouched
  if entry is some(value) { :put(value) } else { :removed }
}

// Makes a store with one entry, in a folder that's missing or empty.
pub fn create(path: Path, key: [u8], value: [u8]) {
  var store = Store { home: Home(path, io.Folder.open_or_create(path)) }
  _lock = store.home.lock()
  if store.home.folder.list_names().any(name => not file_trees.is_unfinished(name)) {
    // An earlier try may have failed just before its last sync, and the caller will now use it.
    store.home.folder.sync()
    fail io.error(path, :not_empty)
  }

  store.put(key, value)
  store.commit(max_recent_bytes)
}

// Returns the latest commit, ready for transactions. It stays readable whatever others commit.
pub fn open_to_edit(path: Path) -> Store {
  claim if succeeds { Store.catch_up returned _ }

  open_by(path, () => io.Folder.open_to_edit(path))
}

// The same, for a caller that makes no transaction.
pub fn open_to_read(path: Path) -> Store {
  claim if succeeds { Store.catch_up returned _ }

  open_by(path, () => io.Folder.open_to_read(path))
}

fn open_by(path: Path, open_folder: fn() -> io.Folder fails io.Error) -> Store {
  claim if succeeds { Store.catch_up returned _ and met_no_damage() }

  // A folder that can't be opened is reported as an empty one is, by the file that a store needs.
  folder = open_folder() catch e { fail io.error("{path}/{manifest_name}", e.reason) }

  var store = Store { home: Home(path, folder) }
  store.catch_up() catch io.Error(e) { store.home.fail_as_moved_or_with(e) }
  store
}

fn Store.catch_up(edit self) {
  // A commit is made durable before it's used.
  claim if succeeds {
    after Store.load returned _ { io.Folder.sync(path: "") returned _ }
  }

  var manifest = @home.folder.read(manifest_name)
  while @manifest != manifest {
    @load(manifest) catch io.Error { reason: :missing, path, .. } {
      // A later commit may have merged that run away.
      later = @home.folder.read(manifest_name)
      if later == manifest { fail Damaged { place: path } }
      manifest = later
      continue
    }

    // The writer may not have synced the new manifest's name yet, or may have been killed first.
    // Nothing may be shown that a power cut could still take back.
    @home.folder.sync()
    @manifest = manifest
  }
}

fn Store.load(edit self, manifest: [u8]) {
  claim if succeeds { unseal(manifest, 0) is not none }

  contents = unseal(manifest, 0) else fail Damaged { place: manifest_name }
  saved = bytes.try_decode<Manifest>(contents) else fail Damaged { place: manifest_name }
  @runs = saved.runs.map(info => runs.open(@home.folder, info))
  @manifest = none  // This commit may not be durable until `catch_up` has synced it.
  @recent.clear()
  for entry in saved.recent { _ = @recent.put(entry.key, entry.value) }
}

pub fn Store.get(self, key: [u8]) -> List<u8>? {
  // A transaction reads its own writes.
  claim if @pending(key) is :put(value) { succeeds and result == value }
  claim if @pending(key) is :removed { succeeds and result is none }

  // A damaged run is never passed over for an older one.
  claim if succeeds { met_no_damage() }

  if @recent.get(key) is some(value) { return value }
  for run in @runs {
    reader = run.read_from(key)
    if not reader.is_done and reader.key() == key { return reader.value().map(value => copy value) }
  }

  none
}

// Visits the entries whose keys begin with `prefix` and are `from` or later, in order, for as long
// as `visit` returns true.
pub fn Store.scan<E>(
  self,
  prefix: [u8],
  from: [u8],
  visit: fn([u8], [u8]) -> Bool fails E | io.Error | Damaged,
) {
  require from.starts_with(prefix)

  @merge(@runs.size, from, (key, value) => {
    key.starts_with(prefix) and if value is some(contents) { visit(key, contents) } else { true }
  })
}

// Visits every entry whose key begins with `prefix`, in order, apart from any before `from`.
pub fn Store.scan_all<E>(
  self,
  prefix: [u8],
  visit: fn([u8], [u8]) fails E | io.Error | Damaged,
  from: [u8]? = none,
) {
  @scan(prefix, from else prefix, (key, value) => {
    visit(key, value)
    true
  })
}

// Visits each key from `from` on with its latest value, which is none if it was removed. It looks
// at the recent entries and the newest `run_count` runs.
fn Store.merge<E>(
  self,
  run_count: Size,
  from: [u8],
  visit: fn([u8], [u8]?) -> Bool fails E | io.Error | Damaged,
) {
  var readers = List<runs.Reader>(), key = List<u8>()
  for run in @runs[..run_count] { readers.push(run.read_from(from)) }
  var recent = @recent.iter().at_least(from), next_recent = recent.next()

  loop {
    readers.retain(reader => not reader.is_done)

    // Of several readers at the least key, this is the first, and so the newest.
    least = readers.find_min_by(reader => reader.key())
    key.clear()
    if next_recent is some(entry)
        and (least is not some(at) or entry.key[..] <= readers[at].key()) {
      key.extend(entry.key)
      if not visit(key, entry.value) { return }
      next_recent = recent.next()
    } else {
      at = least else return
      key.extend(readers[at].key())
      if not visit(key, readers[at].value()) { return }
    }

    for edit reader in readers {
      if reader.key() == key { reader.advance() }
    }
  }
}

pub fn Store.put(edit self, take key: List<u8>, take value: List<u8>) {
  claim every other: List<u8> {
    @pending(other) == if other == key { :put(value) } else { (old self).pending(other) }
  }

  _ = @recent.put(key, value)
}

pub fn Store.remove(edit self, take key: List<u8>) {
  claim every other: List<u8> {
    @pending(other) == if other == key { :removed } else { (old self).pending(other) }
  }

  _ = @recent.put(key, none)
}

// Waits for other writers, and runs `work` on the latest commit. All of its changes are durable if
// this succeeds. If it fails or is killed, they're either all saved or all lost.
pub fn Store.transact<T: Owned, E>(
  edit self,
  recent_limit: Size = max_recent_bytes,
  work: fn(edit Store) -> T fails E | io.Error | Damaged,
) -> T {
  claim before io.Folder.lock(_, _, is_shared) { not is_shared }
  claim before Store.catch_up {
    io.Folder.lock returned _ and after io.Folder.lock returned _ { Home.fail_if_moved returned _ }
  }

  claim before Store.commit { Store.catch_up returned _ }

  {
    _lock = @home.lock()
    @catch_up()
    @manifest = none  // If this transaction fails, the next has to discard its changes.
    outcome = work(edit self)
    @commit(recent_limit)
    outcome
  } catch io.Error(e) {
    @home.fail_as_moved_or_with(e)
  }
}

fn Store.commit(edit self, recent_limit: Size) {
  // It only succeeds once the manifest is durable, and removes no run before then.
  claim if succeeds { io.Folder.save returned _ }
  claim before io.Folder.remove { io.Folder.save returned _ }

  // It only removes a file that's named just as one of the store's runs is, up to its next.
  claim before io.Folder.remove(_, name) {
    last runs.number_in returned some(found)
      and 1 <= found <= ((old @runs).first()?.info.number else 0) + 1
      and name == "{found}.run"
  }

  // Neither the manifest nor a new run is saved in the quick way that skips the syncs.
  claim before io.Folder.save(durable: durable) { durable }
  claim before io.Folder.save_with(durable: durable) { durable }

  next_run = if @runs.first() is some(newest) { newest.info.number + 1 } else { 1 }
  recent_size = @recent_size()
  if recent_size > recent_limit { @write_run(next_run, recent_size) }
  @save_manifest()
  @remove_unlisted_runs(next_run)
}

fn Store.recent_size(self) -> Size {
  var size = 0
  for entry in @recent.iter() { size += entry.key.size + (entry.value?.size else 0) }
  size
}

// This is the moment at which a commit takes effect.
fn Store.save_manifest(edit self) {
  var manifest = bytes.encode(Manifest {
    runs: @runs.map(run => run.info),
    recent: @recent.iter().map((key, value) => Entry { key, value }),
  })

  seal(edit manifest, 0)
  @home.folder.save(manifest_name, manifest)
  @manifest = manifest
}

// Returns how many of the newest runs to merge with the recent entries. Each run that's left is
// larger than all that's newer, so there are only about log n of them.
fn runs_to_merge(sizes: [Size], recent_size: Size) -> Size {
  var count = 0, newer = recent_size
  for position, size in sizes {
    if size <= newer { count = position + 1 }
    newer += size
  }

  count
}

expect runs_to_merge([20, 40], 10) == 0
expect runs_to_merge([10, 100], 10) == 1
expect runs_to_merge([20, 25, 100], 10) == 2

// Replaces the recent entries and the runs that are due for a merge with one run.
fn Store.write_run(edit self, number: Size, recent_size: Size) {
  run_count = runs_to_merge(@runs.map(run => run.info.size), recent_size)
  has_older_runs = run_count < @runs.size
  fingerprint = @fingerprint_of_merge(run_count)
  info = runs.write(
    @home.folder,
    number,
    fingerprint,
    add => @merge(run_count, [], (key, value) => {
      if value is not none or has_older_runs { add(key, value) }
      true
    }),
  )

  @runs.remove_range(0, run_count)
  @runs.insert(0, runs.open(@home.folder, info))
  @recent.clear()
}

// A run's fingerprint is needed before its first block is written, so it's a hash of what goes into
// the merge. It has to cover everything that decides which entries `write_run` writes.
fn Store.fingerprint_of_merge(self, run_count: Size) -> u64 {
  var hash = u64(@runs.size - run_count)
  for run in @runs[..run_count] { hash = xxh.xxh64(run.fingerprint().le_bytes(), hash) }
  for entry in @recent.iter() {
    hash = xxh.xxh64(entry.key, hash)
    hash = if entry.value is some(value) { xxh.xxh64(value, hash) } else { ~hash }
  }

  hash
}

// This also finds the runs that a crash left behind. A reader that has one open can go on with it.
// The store hasn't used a number above `highest`, so a file with such a name is someone else's.
fn Store.remove_unlisted_runs(self, highest: Size) {
  // It never removes a run that the store still uses, or a file that isn't a run.
  claim before io.Folder.remove {
    last runs.number_in returned some(found) and every run in @runs { run.info.number != found }
  }

  for name in @home.folder.list_names() {
    number = runs.number_in(name) else continue
    if number <= highest and not @runs.any(run => run.info.number == number) {
      @home.folder.remove(name)
    }
  }
}
