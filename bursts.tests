import ./plain { Moves, Recording }

type SmallSize = Int where 1 <= it <= 9

// Runs a sender. Generated patterns and small codewords repeat together within 45 items, which have
// all left 34 ticks later.
fn record(pattern: Pattern) -> Recording {
  var sender = Reorderer<Int>.new(pattern)
  List.filled_by(100, tick => sender.step(tick))
}

test "the quiet time is the longest that a codeword takes to leave" {
  expect convolutional(12, 17).quiet_time(204) == 2447
  expect transpose(16, 255).quiet_time(255) == 4064
  expect transpose(3, 3).quiet_time(2) == 5
  expect from_shifts([5, 3, 1]).quiet_time(2) == 5
  expect identity().quiet_time(255) == 254 and identity().quiet_time(1) == 0
  expect from_shifts([max_shift, -max_shift]).quiet_time(2) == (1 << 61) - 1
}

test "the quiet time is what a running sender needs" (moves: Moves, size: SmallSize) {
  pattern = from_shifts(plain.shifts_of(moves))
  expect pattern.quiet_time(size) == plain.quiet_time(record(pattern), size)
}

test "a question is refused if its cycle is over the caller's limit" {
  pattern = transpose(3, 3)
  expect pattern.quiet_time(2, max_period: 18) == 5

  limit = each(17, 0, Int.min_value())
  expect pattern.quiet_time(2, max_period: limit) fails :period_too_long(limit)
}

test "a question is refused at once if its cycle is over 2^60, whatever the caller's limit" {
  pattern = transpose(3, 3)
  size = each(max_shift, max_shift / 8)  // Only the first makes a cycle that's too long for an Int.
  expect pattern.quiet_time(size) fails :period_too_long(max_shift)
  expect pattern.quiet_time(size, max_period: Int.max_value()) fails :period_too_long(max_shift)
}
