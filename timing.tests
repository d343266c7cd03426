import ./generators { Moves, pattern_of, shifts_of }
import ./plain

test "the delay makes up for the item that moves earliest" {
  expect from_shifts([3, 1, -1, -3]).delay() == 3
  expect from_shifts([3, 1, -1, -3]).runnable().shifts == [6, 4, 2, 0]
}

test "a pattern that moves nothing earlier needs no delay" {
  pattern = from_shifts(each([0], [7], [5, 3, 1]))
  expect pattern.delay() == 0 and pattern.runnable() == pattern
}

test "the delay is the first that a search finds" (moves: Moves) {
  shifts = shifts_of(moves)
  pattern = from_shifts(shifts)
  expect pattern.delay() == plain.delay(shifts)
  expect pattern.runnable() == from_shifts(shifts.map(shift => shift + plain.delay(shifts)))
}

test "adding the delay is refused if an item would move too far" {
  widest = from_shifts([max_shift, -max_shift])
  expect widest.delay() == max_shift
  expect widest.runnable() fails :shift_too_large(0)
}

test "a juggling pattern's storage is its balls" {
  expect from_shifts(each([3], [5, 3, 1], [4, 4, 1], [5, 1], [6, 0])).storage() == 3
  expect from_shifts([9, 7, 5, 3, 1]).storage() == 5
  expect identity().storage() == 0
}

test "the storage is the most that a run holds" (moves: Moves) {
  shifts = shifts_of(moves)
  expect from_shifts(shifts).storage() == plain.storage(shifts)
}

test "the storage of the longest waits doesn't overflow" {
  expect from_shifts([max_shift]).storage() == max_shift
  shifts = List.filled_by(1024, item => if item == 0 { -max_shift } else { max_shift })
  expect from_shifts(shifts).storage() == 2 * max_shift / 1024 * 1023
}

fn cost(pattern: Pattern) -> (Int, Int) { (pattern.latency(), pattern.receiver_storage()) }

test "well-known interleavers have their latency and receiver's storage" {
  expect cost(convolutional(12, 17)) == (2244, 1122)
  expect cost(transpose(16, 255)) == (7620, 3810)
  expect cost(identity()) == (0, 0)
}

test "a receiver's storage needn't be the sender's" {
  pattern = from_shifts([5, 3, 1])
  expect cost(pattern) == (5, 2) and pattern.storage() == 3
  expect cost(from_shifts([7])) == (7, 0) and cost(from_shifts([-7])) == (0, 0)
}

test "delay lines with a negative step need a delay" {
  pattern = convolutional(4, -2)
  expect pattern.shifts == [0, -8, -16, -24]
  expect pattern.delay() == 24 and pattern.storage() == 12 and cost(pattern) == (24, 12)
}

test "the cost is given even where the receiver is refused" {
  widest = from_shifts([max_shift, -max_shift])
  expect Reorderer<Int>.undoing(widest) fails :shift_too_large(_)
  expect cost(widest) == (1 << 61, 1 << 60)
}

test "the cost is what a running sender and receiver take" (moves: Moves) {
  pattern = pattern_of(moves)
  var sender = Reorderer<Int>.new(pattern), receiver = Reorderer<Int>.undoing(pattern)
  var held = 0, most_held = 0
  for tick in 0..200 {
    sent = sender.step(tick)
    if sent is not none { held += 1 }
    if receiver.step(sent) is some(entered) {
      expect tick - entered == pattern.latency()
      held -= 1
    }

    most_held = max(most_held, held)
  }

  expect most_held == pattern.receiver_storage() and receiver.slots.size == most_held
}
