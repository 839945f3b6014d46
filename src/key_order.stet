// The proof that keys sort as their records do, and that no two records share a key.
part of keys

// A scan of the index from a board's key for one rank finds just that board's entries, from that
// rank on, and finds them in the board's order.
pub proof fn index_is_in_board_order(id: BoardId, from: Rank, other: BoardId, rank: Rank) {
  claim index_entry(other, rank).starts_with(index_prefix(id)) == (other == id)
  claim (index_entry(id, rank) < index_entry(id, from)) == (rank < from)
  claim (index_entry(other, rank) == index_entry(id, from)) == (other == id and rank == from)

  spec key = index_entry(other, rank)
  if key.starts_with(index_prefix(id)) {
    boards_differ(other, rank_bytes(rank), id, key[index_prefix(id).size..])
  }

  ranks_sort(rank, from)
}

// No departure or board is saved over another.
pub proof fn rows_have_their_own_keys(a: DepartureId, b: DepartureId) {
  claim (row(a) == row(b)) == (a == b)

  names_differ(
    a.station,
    number_bytes(a.scheduled.minutes) + number_bytes(a.train),
    b.station,
    number_bytes(b.scheduled.minutes) + number_bytes(b.train),
  )
  numbers_sort(
    a.scheduled.minutes,
    number_bytes(a.train),
    b.scheduled.minutes,
    number_bytes(b.train),
  )
}

// A scan of one train's stops finds no other train's, and finds them by scheduled time and then by
// station name. None is saved over another.
pub proof fn stops_are_in_journey_order(a: DepartureId, b: DepartureId) {
  claim stop(a).starts_with(stops_of(b.train)) == (a.train == b.train)
  claim (stop(a) < stop(b))
    == ((a.train, a.scheduled.minutes, a.station) < (b.train, b.scheduled.minutes, b.station))
  claim (stop(a) == stop(b)) == (a == b)

  spec rest_of_a = number_bytes(a.scheduled.minutes) + a.station.bytes
  if stop(a).starts_with(stops_of(b.train)) {
    numbers_sort(a.train, rest_of_a, b.train, stop(a)[stops_of(b.train).size..])
  }

  numbers_sort(a.train, rest_of_a, b.train, number_bytes(b.scheduled.minutes) + b.station.bytes)
  numbers_sort(a.scheduled.minutes, a.station.bytes, b.scheduled.minutes, b.station.bytes)
}

pub proof fn boards_have_their_own_keys(a: BoardId, b: BoardId) {
  claim (board(a) == board(b)) == (a == b)

  boards_differ(a, [], b, [])
}

pub proof fn senders_have_their_own_keys(a: Name, b: Name) {
  claim (sender(a) == sender(b)) == (a == b)
}

// Board changes are stored in order of number, and none is saved over another.
pub proof fn changes_are_in_number_order(a: Size, b: Size) {
  claim (board_change(a) < board_change(b)) == (a < b)
  claim (board_change(a) == board_change(b)) == (a == b)

  numbers_sort(a, [], b, [])
}

// Each kind of record has a range of keys to itself, which a scan of that kind covers.
pub proof fn kinds_are_apart(
  departure: DepartureId,
  id: BoardId,
  rank: Rank,
  number: Size,
  name: Name,
) {
  claim row(departure)[..1] == whole_table() and board(id)[..1] == all_boards()
  claim index_entry(id, rank)[..1] == whole_index() and board_change(number)[..1] == whole_feed()
  claim sender(name)[..1] == all_senders() and stop(departure)[..1] == all_stops()

  spec kinds = [
    summary()[..1],
    whole_table(),
    all_boards(),
    whole_index(),
    whole_feed(),
    all_senders(),
    all_stops(),
  ]
  claim every j in 0..kinds.size {
    every i in 0..j { kinds[i] != kinds[j] }
  }
}

// A number's digits in base 256, highest first, with no leading zero.
spec fn digits_of(number: Int) -> [u8] {
  decreases number
  claim if number >= 0 { big_endian(result) == number }

  if number <= 0 { [] } else { digits_of(number / 256) + [u8(number % 256)] }
}

spec fn number_bytes(number: Int) -> [u8] { [u8(digits_of(number).size % 256)] + digits_of(number) }

spec fn name_bytes(name: Name?) -> [u8] {
  if name is some(text) { number_bytes(text.size) + text.bytes } else { number_bytes(0) }
}

spec fn board_bytes(id: BoardId) -> [u8] {
  name_bytes(id.station) + name_bytes(id.platform) + name_bytes(id.direction)
}

spec fn rank_bytes(rank: Rank) -> [u8] {
  number_bytes(rank.expected.minutes)
    + number_bytes(rank.train)
    + number_bytes(rank.scheduled.minutes)
}

proof fn without_leading_zeros(digits: [u8], start: Int) {
  require 0 <= start <= digits.size
  require every i in 0..start { digits[i] == 0 }
  require start == digits.size or digits[start] != 0
  claim digits_of(big_endian(digits)) == digits[start..]
  decreases digits.size

  if digits.size > 0 {
    without_leading_zeros(digits[..digits.size - 1], min(start, digits.size - 1))
  }
}

proof fn larger_has_more_digits(a: Int, b: Int) {
  require 0 <= a <= b
  claim digits_of(a).size <= digits_of(b).size
  decreases b

  if a > 0 { larger_has_more_digits(a / 256, b / 256) }
}

// Whatever follows two numbers only counts if they're equal.
proof fn numbers_sort(a: Int, after_a: [u8], b: Int, after_b: [u8]) {
  require 0 <= a <= Int.max_value(), 0 <= b <= Int.max_value()
  claim (number_bytes(a) + after_a).less(number_bytes(b) + after_b)
    == (a < b or (a == b and after_a.less(after_b)))
  claim (number_bytes(a) + after_a == number_bytes(b) + after_b) == (a == b and after_a == after_b)

  larger_has_more_digits(min(a, b), max(a, b))
  larger_has_more_digits(max(a, b), Int.max_value())
  prove digits_of(Int.max_value()).size == 8

  // The count of digits comes first, and decides the order unless it's the same for both.
  if digits_of(a).size == digits_of(b).size { big_endian_order(digits_of(a), digits_of(b)) }
}

proof fn names_differ(a: Name?, after_a: [u8], b: Name?, after_b: [u8]) {
  claim (name_bytes(a) + after_a == name_bytes(b) + after_b) == (a == b and after_a == after_b)

  spec x = if a is some(text) { text.bytes } else { [] }
  spec y = if b is some(text) { text.bytes } else { [] }
  numbers_sort(x.size, x + after_a, y.size, y + after_b)
}

proof fn boards_differ(a: BoardId, after_a: [u8], b: BoardId, after_b: [u8]) {
  claim (board_bytes(a) + after_a == board_bytes(b) + after_b) == (a == b and after_a == after_b)

  names_differ(
    a.station,
    name_bytes(a.platform) + name_bytes(a.direction) + after_a,
    b.station,
    name_bytes(b.platform) + name_bytes(b.direction) + after_b,
  )
  names_differ(
    a.platform,
    name_bytes(a.direction) + after_a,
    b.platform,
    name_bytes(b.direction) + after_b,
  )
  names_differ(a.direction, after_a, b.direction, after_b)
}

proof fn ranks_sort(a: Rank, b: Rank) {
  claim rank_bytes(a).less(rank_bytes(b)) == (a < b)
  claim (rank_bytes(a) == rank_bytes(b)) == (a == b)

  numbers_sort(
    a.expected.minutes,
    number_bytes(a.train) + number_bytes(a.scheduled.minutes),
    b.expected.minutes,
    number_bytes(b.train) + number_bytes(b.scheduled.minutes),
  )
  numbers_sort(
    a.train,
    number_bytes(a.scheduled.minutes),
    b.train,
    number_bytes(b.scheduled.minutes),
  )
  numbers_sort(a.scheduled.minutes, [], b.scheduled.minutes, [])
}
