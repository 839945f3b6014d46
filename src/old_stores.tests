// A store in each format so far. Don't make them again: if a test of one fails, a change has cut
// users off from their stores.

// The first version wrote this, with a lower max_recent_bytes to get a small run. It applied
// demo/morning.jsonl with --rows 2 --reserve 1, trimmed through 3, and cancelled train 15 as seq 7.
const first_store = embed "first_store/"

// The first version with senders and fingerprints wrote this, in the same way. 時刻表 sent the
// demo's six updates, and 指令 cancelled train 15 as its seq 1.
const second_store = embed "second_store/"

// The first version with journeys wrote this, from `schedule_all(loop_train)` with --rows 1 and
// --reserve 0, and trimmed all its changes.
const third_store = embed "third_store/"

pub type OldStore = first | second | third

// Visits each file's name and contents.
pub fn OldStore.for_each_file(self, visit: fn(Str, [u8])) {
  files = match self {
    :first => first_store[..]
    :second => second_store[..]
    :third => third_store[..]
  }

  for (name, contents) in files { visit(name, contents) }
}
