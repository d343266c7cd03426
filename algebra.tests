import ./generators { Moves, pattern_of, shifts_of }
import ./plain

test "the inverse takes each shift back where it lands" {
  expect from_shifts([5, 3, 1]).inverse().shifts == [-1, -3, -5]
  expect from_shifts([4, 4, 1]).inverse().shifts == [-1, -4, -4]
  expect from_shifts([max_shift]).inverse().shifts == [-max_shift]
}

test "a pattern and its inverse undo each other" (moves: Moves) {
  pattern = pattern_of(moves)
  inverse = pattern.inverse()
  for at in -40..40 {
    expect inverse.destination(pattern.destination(at)) == at
    expect pattern.destination(inverse.destination(at)) == at
  }

  expect inverse.inverse() == pattern
}

test "patterns of different periods compose, in the order that's written" {
  pairs = from_shifts([1, -1])
  triples = from_shifts([2, 0, -2])
  expect pairs.then(triples).shifts == [1, 1, 3, -3, -1, -1]
  expect triples.then(pairs).shifts == [3, -1, -1, 1, 1, -3]
}

test "a composition moves each item as its parts do" (first: Moves, second: Moves) {
  (a, b) = (shifts_of(first), shifts_of(second))
  both = from_shifts(a).then(from_shifts(b))
  for at in -40..40 {
    expect both.destination(at) == plain.destination(b, plain.destination(a, at))
  }

  expect both.period() == plain.period(both.shifts)
}

test "patterns form a group" (first: Moves, second: Moves, third: Moves) {
  [a, b, c] = [first, second, third].map(moves => pattern_of(moves)) else {
    panic("there are three")
  }

  expect a.then(b).then(c) == a.then(b.then(c))
  expect a.then(identity()) == a and identity().then(a) == a
  expect a.then(a.inverse()) == identity() and a.inverse().then(a) == identity()
  expect a.then(b).inverse() == b.inverse().then(a.inverse())
}

test "a composition is refused if its common period is over the caller's limit" {
  fours = from_shifts([3, -1, -1, -1])
  sixes = from_shifts([5, -1, -1, -1, -1, -1])
  expect fours.then(sixes, max_period: 12).period() == 12
  expect fours.then(sixes, max_period: 11) fails :period_too_long(11)
}

test "the limit is on the common period, even if the result's would be less" {
  swap = from_shifts([1, -1])
  expect swap.then(swap, max_period: 2) == identity()
  expect swap.then(swap, max_period: 1) fails :period_too_long(1)
}

test "a composition is refused if it moves an item too far" {
  far = from_shifts([0, max_shift])
  expect far.then(far) fails :shift_too_large(1)
  expect far.then(far.inverse()) == identity()
}
