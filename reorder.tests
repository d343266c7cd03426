import ./generators { Amounts }
import ./plain

test "shifts repeat in both directions" {
  pattern = from_shifts([5, 3, 1])
  expect [-3, -2, -1, 0, 1, 2, 3].map(at => pattern.destination(at)) == [2, 1, 0, 5, 4, 3, 8]
}

test "a collision is refused with its pair" {
  expect from_shifts([5, 4, 3]) fails :collision(Collision { first: 0, second: 1, destination: 5 })
}

test "a collision between different cycles is refused with its pair" {
  expect from_shifts([3, 0]) fails :collision(Collision { first: 0, second: 3, destination: 3 })
  expect from_shifts([0, 5]) fails :collision(Collision { first: 1, second: 6, destination: 6 })
  expect from_shifts([-3, 0]) fails :collision(Collision { first: 1, second: 4, destination: 1 })
}

test "an empty cycle is refused" { expect from_shifts([]) fails :empty }

test "shifts and positions work up to their limits" {
  pattern = from_shifts([max_shift, -max_shift])
  expect pattern.destination(max_position) == max_position + max_shift
  expect pattern.destination(1 - max_position) == 1 - max_position - max_shift
  expect from_shifts([
    0,
    each(max_shift + 1, -max_shift - 1, Int.min_value()),
  ]) fails :shift_too_large(1)
}

test "a cycle is refused exactly when a search of the stream finds a collision" (amounts: Amounts) {
  shifts = amounts.map(amount => Int(amount))
  pattern = from_shifts(shifts) catch :collision(pair) {
    expect 0 <= pair.first < pair.second
    expect plain.destination(shifts, pair.first) == pair.destination
    expect plain.destination(shifts, pair.second) == pair.destination
    return
  }

  expect not plain.has_collision(shifts)
  for at in -20..20 {
    expect pattern.destination(at) == plain.destination(shifts, at)
  }
}

test "problems read as sentences" {
  expect "{Problem.empty}" == "a pattern needs at least one item in its cycle"
  expect "{Problem.period_too_long(9)}" == "the cycle would be longer than max_period, which is 9"
  expect "{Problem.shift_too_large(2)}" == "item 2 would move by more than 2^60 positions"
  expect "{Problem.collision(Collision { first: 0, second: 3, destination: 4 })}"
    == "items 0 and 3 would both go to position 4"
}
