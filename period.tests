import ./plain

test "a cycle that's written out several times is the same pattern" {
  pattern = from_shifts([5, 3, 1, 5, 3, 1, 5, 3, 1, 5, 3, 1])
  expect pattern.period() == 3 and pattern == from_shifts([5, 3, 1])
  expect from_shifts([3, 3, 3, 3, 3]).shifts == [3]
}

test "a cycle that only nearly repeats keeps its length" {
  expect from_shifts([1, -1, 1, -1, 1, -1, 0, 0]).period() == 8
  expect from_shifts([0, 1, -1, 0, 1, -1, 0]).period() == 7
}

test "every cycle of two shifts, up to 12 long, has the period that a search finds" {
  for size in 1..=12 {
    for bits in 0..1 << size {
      // A shift of a whole cycle collides with nothing.
      shifts = List.filled_by(size, item => ((bits >> item) & 1) * size)
      expect from_shifts(shifts).shifts == shifts[..plain.period(shifts)]
    }
  }
}
