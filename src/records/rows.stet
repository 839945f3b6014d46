// The table and its index.
part of records

fn decode_row(saved: [u8]) -> Departure { decode(saved, "table") }

pub fn read_row(store: Store, id: DepartureId) -> Departure? {
  claim if succeeds { met_no_damage() }

  decode_row(try store.get(keys.row(id)))
}

// Visits each station's rows together.
pub fn for_each_row<E>(store: Store, visit: fn(Departure) fails E | io.Error | Damaged) {
  store.scan_all(keys.whole_table(), (_, saved) => visit(decode_row(saved)))
}

// Returns a group's first `count` departures whose rank is `from` or later.
pub fn read_index(store: Store, id: BoardId, from: Rank, count: RowCount) -> List<Departure> {
  claim if succeeds { met_no_damage() }

  var found = List<Departure>()
  store.scan(keys.index_prefix(id), keys.index_entry(id, from), (_, row_key) => {
    found.push(decode_row(store.get(row_key) else fail Damaged { place: "index" }))
    found.size < count
  })

  found
}

// Changes the table, the stops and the index together. An index entry's value is its row's key.
pub fn write_row(edit store: Store, change: RowChange) {
  // The new row is saved, with its stop and an entry for each board that covers it. The old row,
  // its stop and its entries are removed, and nothing else is touched.
  claim every key: List<u8> {
    store.pending(key)
      == if change.after is some(after) and holds(key, after) {
        :put(bytes.encode(after))
      } else if change.after is some(after) and indexes(key, after) {
        :put(keys.row(after.id()))
      } else if change.before is some(before) and (holds(key, before) or indexes(key, before)) {
        :removed
      } else {
        (old store).pending(key)
      }
  }

  claim every number: Size {
    store.pending(keys.board_change(number)) == (old store).pending(keys.board_change(number))
  }

  claim every name: Name {
    store.pending(keys.sender(name)) == (old store).pending(keys.sender(name))
  }

  if change.before is some(before) { remove_row(edit store, before) }
  if change.after is some(after) { put_row(edit store, after) }
}

spec fn holds(key: List<u8>, row: Departure) -> Bool {
  key == keys.row(row.id()) or key == keys.stop(row.id())
}

spec fn indexes(key: List<u8>, row: Departure) -> Bool {
  any id: BoardId { id.covers(row) and key == keys.index_entry(id, row.rank()) }
}

fn remove_row(edit store: Store, row: Departure) {
  claim every key: List<u8> {
    store.pending(key)
      == if holds(key, row) or indexes(key, row) { :removed } else { (old store).pending(key) }
  }

  id = row.id()
  store.remove(keys.row(id))
  store.remove(keys.stop(id))
  for at, board in row.boards() {
    invariant every key: List<u8> {
      store.pending(key)
        == if holds(key, row)
            or row.boards()[..at].any(done => key == keys.index_entry(done, row.rank())) {
              :removed
            } else {
              (old store).pending(key)
            }
    }

    store.remove(keys.index_entry(board, row.rank()))
  }
}

fn put_row(edit store: Store, row: Departure) {
  claim every key: List<u8> {
    store.pending(key)
      == if holds(key, row) {
        :put(bytes.encode(row))
      } else if indexes(key, row) {
        :put(keys.row(row.id()))
      } else {
        (old store).pending(key)
      }
  }

  id = row.id()
  row_key = keys.row(id)
  encoded = bytes.encode(row)
  store.put(row_key, encoded)
  store.put(keys.stop(id), encoded)
  for at, board in row.boards() {
    invariant every key: List<u8> {
      store.pending(key)
        == if holds(key, row) {
          :put(bytes.encode(row))
        } else if row.boards()[..at].any(done => key == keys.index_entry(done, row.rank())) {
          :put(row_key)
        } else {
          (old store).pending(key)
        }
    }

    store.put(keys.index_entry(board, row.rank()), row_key)
  }
}
