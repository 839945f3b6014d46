// Each row has a second copy, its stop, which is kept with its train's others so that one scan
// reads a journey. `write_row` keeps them up to date.
part of records

fn decode_stop(saved: [u8]) -> Departure { decode(saved, "journeys") }

pub fn for_each_stop(store: Store, visit: fn(Departure)) {
  store.scan_all(keys.all_stops(), (key, saved) => {
    stop = decode_stop(saved)
    if key != keys.stop(stop.id()) { fail Damaged { place: "journeys" } }
    visit(stop)
  })
}

// Returns all of a train's stops, in order. In a store that has none yet, it reads the whole table.
pub fn read_stops(store: Store, summary: Summary, train: Train) -> List<Departure> {
  var stops = List<Departure>()
  if summary.has_stops {
    store.scan_all(keys.stops_of(train), (_, saved) => stops.push(decode_stop(saved)))
  } else {
    for_each_row(store, row => if row.train == train { stops.push(row) })
    stops.sort_by(stop => (stop.scheduled, stop.station[..]))
  }

  stops
}

// Returns the stops after this one on its journey, in order. It reads no further than the first
// that's at the station `until`.
pub fn read_later_stops(store: Store, start: Departure, until: Name?) -> List<Departure> {
  var later = List<Departure>()
  just_after = keys.stop(start.id()) + [0]
  store.scan(keys.stops_of(start.train), just_after, (_, saved) => {
    stop = decode_stop(saved)
    if not journeys.continues(later.last() else start, stop) { return false }

    is_last = stop.station == until
    later.push(stop)
    not is_last
  })

  later
}

// Returns the stops before this one on its journey, in order. The store only scans forward, so it
// looks back by the longest gap at a time, until it finds nothing there.
pub fn read_earlier_stops(store: Store, start: Departure) -> List<Departure> {
  var latest_first = List<Departure>()
  loop {
    var found = read_stops_just_before(store, (latest_first.last() else start).id())
    if found.is_empty() { break }
    found.reverse()
    latest_first.append(found)
  }

  latest_first.reverse()
  latest_first
}

fn read_stops_just_before(store: Store, id: DepartureId) -> List<Departure> {
  from = Time { minutes: max(id.scheduled.minutes - journeys.longest_gap, 0) }
  end = keys.stop(id)
  var found = List<Departure>()
  store.scan(keys.stops_of(id.train), keys.stops_at(id.train, from), (key, saved) => {
    if key >= end[..] { return false }
    found.push(decode_stop(saved))
    true
  })

  found
}

// Gives every row its stop, if the store is one that an earlier version wrote.
pub fn add_missing_stops(edit store: Store) {
  // It touches no row, index entry, board, change or sender, and keeps the summary's counts.
  claim every key: List<u8> {
    key == keys.summary()
      or key.starts_with(keys.all_stops())
      or store.pending(key) == (old store).pending(key)
  }

  claim before write_summary(_, written) {
    last read_summary returned was and written == Summary { ..was, has_stops: true }
  }

  summary = read_summary(store)
  if summary.has_stops { return }

  var stops = List<(List<u8>, List<u8>)>()
  for_each_row(store, row => {
    invariant every entry in stops { entry.0.starts_with(keys.all_stops()) }

    stops.push((keys.stop(row.id()), bytes.encode(row)))
  })

  for (key, value) in take stops { store.put(key, value) }
  write_summary(edit store, Summary { ..summary, has_stops: true })
}
