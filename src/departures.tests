import ./samples { departure }

test "a tie goes to the lower train number, as a number" {
  expect departure(9, 5).rank() < departure(10, 5).rank()
  expect departure(9, 5).rank() < departure(10, 0, delay: 5).rank()
  expect departure(10, 5).rank() < departure(9, 5, delay: 1).rank()
}

test "a train that's a day late comes before the next day's" {
  expect departure(9, 0, delay: 1440).rank() < departure(9, 1440).rank()
}

test "a delay reaches each of the train's four boards once" {
  change = RowChange { before: departure(1, 0), after: departure(1, 0, delay: 3) }
  expect change.affected_boards() == departure(1, 0).boards()
}

test "a train that changes platform leaves one board and joins another" {
  (before, after) = (departure(1, 0), departure(1, 0, platform: "2"))
  change = RowChange { before, after }
  expect change.affected_boards().size == 6
  expect change.seen_by(BoardId { station: "東京" }) == change
  expect change.seen_by(BoardId { station: "東京", platform: "1" })
    == RowChange { before, after: none }
  expect change.seen_by(BoardId { station: "東京", platform: "2" })
    == RowChange { before: none, after }
}
