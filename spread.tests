import ./generators { Moves, shifts_of }
import ./plain

type SmallReach = Int where 1 <= it <= 15
type CycleBits = Int where 0 <= it <= 54

test "delays and reversals leave neighbors together" {
  expect from_shifts(each([0], [9], [3, 1, -1, -3])).spread() == 1
}

test "the spread counts neighbors on either side of a cycle's end" {
  // Items 0, 1, 2 and 3 go to 0, 4, 2 and 3.
  expect from_shifts([0, 3, 0]).spread() == 1
}

test "a longer reach counts more items as neighbors" {
  pattern = from_shifts([0, 6, 12])
  expect [1, 2, 3].map(reach => pattern.spread(reach)) == [7, 4, 3]
}

test "the search stops once neighbors touch" {
  expect from_shifts([0, 6, 12]).spread(max_shift) == 1
}

test "the spread of the widest shifts doesn't overflow" {
  expect from_shifts([max_shift, -max_shift]).spread() == 2 * max_shift - 1
}

test "the spread is the least that a search finds" (moves: Moves, reach: SmallReach) {
  shifts = shifts_of(moves)
  expect from_shifts(shifts).spread(reach) == plain.spread(shifts, reach)
  expect plain.far_spread(shifts, reach) == plain.spread(shifts, reach)
}

test "a long reach is quick on a short cycle, however far its items move" {
  // The two lanes end up 2^41 apart, so within this reach only a lane's own items stay close.
  expect convolutional(2, 1 << 40).spread(1 << 40) == 2
}

test "the spread comes back for shifts and reaches of any size" (moves: Moves, bits: CycleBits) {
  cycles = 1 << bits
  shifts = shifts_of(moves)
  far = List.filled_by(shifts.size, item => shifts[item] + item * cycles * shifts.size)
  pattern = from_shifts(far)

  // Items of different lanes first come close at about a multiple of `cycles` periods.
  for lanes_apart in 0..=shifts.size {
    for offset in -30..=30 {
      reach = Reach.of(lanes_apart * cycles * shifts.size + offset) else continue
      expect pattern.spread(reach) == plain.far_spread(far, reach)
    }
  }

  expect pattern.spread(max_shift) == 1
}
