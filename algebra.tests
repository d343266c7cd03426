import ./plain { Moves }

test "the inverse takes each shift back where it lands" {
  expect from_shifts([5, 3, 1]).inverse().shifts == [-1, -3, -5]
  expect from_shifts([4, 4, 1]).inverse().shifts == [-1, -4, -4]
  expect from_shifts([max_shift]).inverse().shifts == [-max_shift]
}

test "a pattern and its inverse undo each other" (moves: Moves) {
  pattern = from_shifts(plain.shifts_of(moves))
  inverse = pattern.inverse()
  for at in -40..40 {
    expect inverse.destination(pattern.destination(at)) == at
    expect pattern.destination(inverse.destination(at)) == at
  }

  expect inverse.inverse() == pattern
}
