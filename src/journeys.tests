import ./samples { departure }

test "a gap of 361 minutes begins a journey, whatever the delays" {
  (first, second, third) = (departure(1, 0), departure(1, 360, delay: 300), departure(1, 721))
  expect split([first, second, third]) == [[first, second], [third]]
  expect split([]).is_empty()
}
