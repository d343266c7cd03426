import ./generators { Amount, Amounts, Moves, shifts_of }
import ./plain

type Side = Int where 1 <= it <= 8

test "a block repeats from the start of each block" {
  pattern = block([2, 0, 1])
  expect [-1, 0, 1, 2, 3, 4, 5].map(at => pattern.destination(at)) == [-2, 2, 0, 1, 5, 3, 4]
}

test "items may cross a block's boundaries" { expect block([-1, 1, 3]).shifts == [-1, 0, 1] }

test "a block sends its items to their destinations" (moves: Moves) {
  shifts = shifts_of(moves)
  destinations = List.filled_by(shifts.size, item => plain.destination(shifts, item))
  expect block(destinations) == from_shifts(shifts)
}

test "a block is refused if it collides with itself or with another block" {
  expect block([1, 0, 1]) fails :collision(Collision { first: 0, second: 2, destination: 1 })
  expect block([0, 1, 3]) fails :collision(Collision { first: 2, second: 3, destination: 3 })
}

test "a transpose writes by rows and reads by columns" (rows: Side, columns: Side) {
  pattern = transpose(rows, columns)
  var position = 0
  for start in [0, rows * columns] {
    for column in 0..columns {
      for row in 0..rows {
        expect pattern.destination(start + row * columns + column) == position
        position += 1
      }
    }
  }

  expect pattern.inverse() == transpose(columns, rows)
  expect pattern.delay() == (rows - 1) * (columns - 1)
  expect pattern.storage() == (rows - 1) * (columns - 1)
}

test "a single row or column moves nothing" {
  expect transpose(1, 7) == identity() and transpose(7, 1) == identity()
}

test "a transpose is refused if its block is over the caller's limit" {
  expect transpose(3, 4, max_period: 12).period() == 12
  expect transpose(3, 4, max_period: 11) fails :period_too_long(11)
  expect transpose(1, 1, max_period: 0) fails :period_too_long(0)
  expect transpose(1, 1, max_period: Int.min_value()) fails :period_too_long(Int.min_value())
}

test "a transpose of two valid counts is refused if its block is over 2^60 items" {
  expect transpose(1073741824, 1073741825) fails :period_too_long(max_shift)
  expect transpose(max_shift, max_shift) fails :period_too_long(max_shift)
  expect transpose(max_shift, 2, max_period: Int.max_value()) fails :period_too_long(max_shift)
}

test "delay lines hold items for whole turns" {
  expect delay_lines([0, 2, 1]).shifts == [0, 6, 3]
  expect delay_lines([0, 2, 1]).storage() == 3
  expect delay_lines([0, -2, -1]) == delay_lines([0, 2, 1]).inverse()
  expect delay_lines([4, 4]) == delay_lines([8])
}

test "delay lines give each item back in its own lane" (lengths: Amounts) {
  pattern = delay_lines(lengths.map(length => Int(length)))
  for turn in -3..3 {
    for lane, length in lengths {
      expect pattern.destination(turn * lengths.size + lane)
        == (turn + length) * lengths.size + lane
    }
  }
}

test "a convolutional interleaver's lines grow by a step" (lanes: Side, step: Amount) {
  expect convolutional(lanes, step) == delay_lines(List.filled_by(lanes, lane => lane * step))
}

test "the builders accept the largest shifts" {
  expect block([max_shift, 1 - max_shift]).shifts == [max_shift, -max_shift]
  expect delay_lines([max_shift / 2, -max_shift / 2]).shifts == [max_shift, -max_shift]
  expect convolutional(2, max_shift / 2).shifts == [0, max_shift]
  expect convolutional(1, each(Int.min_value(), Int.max_value())) == identity()
}

test "the DVB interleaver has its well-known latency and memory" {
  interleaver = convolutional(12, 17)
  expect interleaver.period() == 12 and interleaver.delay() == 0
  expect interleaver.storage() == 1122 and interleaver.inverse().storage() == 1122
  expect interleaver.then(interleaver.inverse().runnable()) == from_shifts([2244])
  expect interleaver.spread() == 205
}

test "the builders refuse empty cycles, and shifts that are too large" {
  expect block([]) fails :empty
  expect delay_lines([]) fails :empty
  expect block([0, each(Int.min_value(), Int.max_value())]) fails :shift_too_large(1)
  expect delay_lines([0, each(max_shift, Int.max_value())]) fails :shift_too_large(1)
  expect convolutional(2, max_shift) fails :shift_too_large(1)
  expect convolutional(3, Int.max_value()) fails :shift_too_large(2)
}

test "too many delay lines are refused, and don't use up memory first" {
  expect convolutional(1 << 40, 1) fails :shift_too_large(_)
}

test "a huge interleaver that moves nothing is the identity" {
  expect convolutional(1 << 40, 0) == identity()
  expect transpose(1, 1 << 40) == identity() and transpose(1 << 40, 1) == identity()
}

// Running out of memory breaks no claim, so these two try counts of every size. They leave out only
// the calls whose answer is a long cycle, which does need its memory.
type CountBits = Int where 0 <= it <= 60

const longest_built = 1 << 12

test "any number of lanes needs memory only for the answer" (bits: CountBits, step: Int) {
  lanes = max(1, (1 << bits) - each(0, 1))
  longest_line = (lanes - 1).checked_mul(step)
  widest = longest_line?.checked_mul(lanes) else Int.max_value()
  if Shift.of(widest) is none {
    expect convolutional(lanes, step) fails :shift_too_large(_)
  } else if widest == 0 {
    expect convolutional(lanes, step) == identity()
  } else if lanes <= longest_built {
    expect convolutional(lanes, step).period() == lanes
  }
}

test "any size of table needs memory only for the answer" (
  row_bits: CountBits,
  column_bits: CountBits,
) {
  (rows, columns) = (1 << row_bits, 1 << column_bits)
  if row_bits + column_bits > 60 {
    expect transpose(rows, columns) fails :period_too_long(max_shift)
  } else if rows == 1 or columns == 1 {
    expect transpose(rows, columns) == identity()
  } else if rows * columns <= longest_built {
    expect transpose(rows, columns).period() == rows * columns
  }
}
