import ./generators { Moves, SmallLength, SmallSize, pattern_of, shifts_of }
import ./plain

type SmallTick = Int where -40 <= it <= 40

fn pairs(damage: [Erasures]) -> List<(Int, List<Int>)> {
  damage.map(erasures => (erasures.codeword, erasures.places))
}

test "a burst's damage is listed by codeword" {
  expect pairs(transpose(2, 3).damage(3, 6, 4)) == [(0, [2]), (1, [2]), (2, [0]), (3, [0])]
}

test "a burst can hit codewords before the first" {
  expect pairs(convolutional(3, 1).damage(3, 0, 6))
    == [(-2, [2]), (-1, [1, 2]), (0, [0, 1]), (1, [0])]
}

test "the damage is what a search of the stream finds" (
  moves: Moves,
  size: SmallSize,
  first_tick: SmallTick,
  length: SmallLength,
) {
  shifts = shifts_of(moves)
  expect pairs(from_shifts(shifts).damage(size, first_tick, length))
    == plain.damage(shifts, size, first_tick, length)
}

test "the damage is what a running receiver finds spoiled" (
  moves: Moves,
  size: SmallSize,
  length: SmallLength,
) {
  pattern = pattern_of(moves)
  first_tick = 40  // The sender's first gaps have all left by then.
  var sender = Reorderer<Bool>.new(pattern), receiver = Reorderer<Bool>.undoing(pattern)
  var received = List<Bool>()
  for tick in 0..150 {
    is_hit = first_tick <= tick < first_tick + length
    sent = sender.step(false).map(_ => is_hit)
    if receiver.step(sent) is some(is_spoiled) { received.push(is_spoiled) }
  }

  var expected = List.filled(received.size, false)
  for erasures in pattern.damage(size, first_tick, length) {
    for place in erasures.places { expected[erasures.codeword * size + place] = true }
  }

  expect received == expected
}

test "the damage is exact at the furthest ticks, under the widest shifts" {
  // Even items leave 2^61 ticks after they arrive, and odd ones leave at once.
  widest = from_shifts([max_shift, -max_shift])
  expect pairs(widest.damage(1, -max_position, 2))
    == [(-max_position - 2 * max_shift, [0]), (1 - max_position, [0])]
  expect pairs(widest.damage(max_shift, max_position, 4)) == [(2, [0, 2]), (4, [1, 3])]
  expect pairs(identity().damage(max_shift, max_position, 2)) == [(4, [0, 1])]
}

test "the damage isn't limited by how long codewords and the pattern take to repeat together" {
  expect pairs(transpose(3, 3).damage(max_shift, 3, 3)) == [(-1, [max_shift - 1]), (0, [0, 3])]
}
