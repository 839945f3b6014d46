// Where each kind of record is in the store. A key's first byte says which kind it is.
import ./departures { BoardId, DepartureId, Name, Rank, Train }
import ./times { Time }

part key_order

pub fn summary() -> List<u8> { ['s'] }

pub fn whole_table() -> List<u8> { ['t'] }
pub fn all_boards() -> List<u8> { ['b'] }
pub fn whole_index() -> List<u8> { ['i'] }
pub fn whole_feed() -> List<u8> { ['c'] }
pub fn all_senders() -> List<u8> { ['q'] }
pub fn all_stops() -> List<u8> { ['j'] }

// A station's departures are together in the table.
pub fn row(id: DepartureId) -> List<u8> {
  claim result
    == ['t'] + name_bytes(id.station) + number_bytes(id.scheduled.minutes) + number_bytes(id.train)

  var key = whole_table()
  put_name(edit key, id.station)
  put_number(edit key, id.scheduled.minutes)
  put_number(edit key, id.train)
  key
}

pub fn board(id: BoardId) -> List<u8> { for_board(all_boards(), id) }

// The index has an entry for each departure on each of its boards, in the board's order.
pub fn index_prefix(id: BoardId) -> List<u8> { for_board(whole_index(), id) }

pub fn index_entry(id: BoardId, rank: Rank) -> List<u8> {
  claim result == ['i'] + board_bytes(id) + rank_bytes(rank)

  var key = index_prefix(id)
  put_number(edit key, rank.expected.minutes)
  put_number(edit key, rank.train)
  put_number(edit key, rank.scheduled.minutes)
  key
}

// A train's stops are together, in order of scheduled time and then of station name.
pub fn stops_of(train: Train) -> List<u8> {
  var key = all_stops()
  put_number(edit key, train)
  key
}

pub fn stops_at(train: Train, scheduled: Time) -> List<u8> {
  var key = stops_of(train)
  put_number(edit key, scheduled.minutes)
  key
}

// The name has no length before it, which would put short names first.
pub fn stop(id: DepartureId) -> List<u8> {
  claim result
    == ['j'] + number_bytes(id.train) + number_bytes(id.scheduled.minutes) + id.station.bytes

  var key = stops_at(id.train, id.scheduled)
  key.extend(id.station)
  key
}

pub fn board_change(number: Size) -> List<u8> {
  claim result == ['c'] + number_bytes(number)

  var key = whole_feed()
  put_number(edit key, number)
  key
}

pub fn sender(name: Name) -> List<u8> {
  claim result == ['q'] + name.bytes

  var key = all_senders()
  key.extend(name)
  key
}

fn for_board(take key: List<u8>, id: BoardId) -> List<u8> {
  claim result == old key + board_bytes(id)

  put_name(edit key, id.station)
  put_name(edit key, id.platform)
  put_name(edit key, id.direction)
  key
}

// A name is never empty, so a length of 0 means none.
fn put_name(edit key: List<u8>, name: Name?) {
  claim key == old key + name_bytes(name)

  put_number(edit key, name?.size else 0)
  if name is some(text) { key.extend(text) }
}

// Writes a count of bytes and then the bytes, highest first, so that keys sort as the numbers do.
fn put_number(edit key: List<u8>, number: Int) {
  claim key == old key + number_bytes(number)

  digits = u64(number).be_bytes()
  start = digits.find_where(digit => digit != 0) else digits.size
  proof without_leading_zeros(digits, start)
  key.push(u8(digits.size - start))
  key.extend(digits[start..])
}

test "the index is in order of rank" (id: BoardId, a: Rank, b: Rank, shared_fields: u8) {
  var other = b
  if shared_fields % 3 >= 1 { other.expected = a.expected }
  if shared_fields % 3 == 2 { other.train = a.train }
  expect (index_entry(id, a) < index_entry(id, other)) == (a < other)
}

test "a board's part of the index has no other board's entries" (a: BoardId, b: BoardId, at: Rank) {
  expect index_entry(a, at).starts_with(index_prefix(b)) == (a == b)
}

test "names that run together, or that swap places, give different keys" {
  expect board(BoardId { station: "a1" }) != board(BoardId { station: "a", platform: "1" })
  expect board(BoardId { station: "a", platform: "1" })
    != board(BoardId { station: "a", direction: "1" })
}
