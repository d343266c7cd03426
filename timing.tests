import ./plain { Moves }

test "the delay makes up for the item that moves earliest" {
  expect from_shifts([3, 1, -1, -3]).delay() == 3
  expect from_shifts([3, 1, -1, -3]).runnable().shifts == [6, 4, 2, 0]
}

test "a pattern that moves nothing earlier needs no delay" {
  pattern = from_shifts(each([0], [7], [5, 3, 1]))
  expect pattern.delay() == 0 and pattern.runnable() == pattern
}

test "the delay is the first that a search finds" (moves: Moves) {
  shifts = plain.shifts_of(moves)
  pattern = from_shifts(shifts)
  expect pattern.delay() == plain.delay(shifts)
  expect pattern.runnable() == from_shifts(shifts.map(shift => shift + plain.delay(shifts)))
}

test "adding the delay is refused if an item would move too far" {
  widest = from_shifts([max_shift, -max_shift])
  expect widest.delay() == max_shift
  expect widest.runnable() fails :shift_too_large(0)
}
