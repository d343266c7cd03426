// Builds patterns from blocks and delay lines.

part of reorder

// A number of rows, columns or lanes.
pub type Count = Int where 1 <= it <= max_shift

// Makes the pattern that sends item `i` of each block to `destinations[i]`, counted from the start
// of that block. A destination may be outside the block. If your table lists where each output
// comes from instead, take the inverse of this.
pub fn block(destinations: [Int]) -> Pattern fails Problem {
  var shifts = List<Int>()
  shifts.reserve(destinations.size)
  for item, destination in destinations {
    shifts.push(destination.checked_sub(item) else fail :shift_too_large(item))
  }

  from_shifts(shifts)
}

// Makes a block interleaver, which writes each block into a table by rows and reads it by columns.
// It also stripes a stream across `columns` lanes, with `rows` items of each lane together.
//
// A block of more than `max_period` items is refused. The default is also the highest limit, and
// keeps every shift in range. Pass a lower one to refuse a block that you have no memory for.
pub fn transpose(rows: Count, columns: Count, max_period: Int = max_shift) -> Pattern
    fails Problem {
  claim fails == (rows * columns > min(max_period, max_shift))
  claim if fails {
    fails Problem.period_too_long(limit) and limit == min(max_period, max_shift)
  }

  limit = min(max_period, max_shift)
  if rows > limit / columns { fail :period_too_long(limit) }
  size = rows * columns
  var shifts = List<Shift>()
  shifts.reserve(size)
  for item in 0..size { shifts.push(item % columns * rows + item / columns - item) }

  proof transpose_is_collision_free(rows, columns, shifts)
  shortened(shifts)
}

// Makes a bank of delay lines. Items are dealt to the lanes in turn, and lane `i` gives each back
// `lengths[i]` turns later. A negative length moves its lane earlier.
pub fn delay_lines(lengths: [Int]) -> Pattern fails Problem {
  var shifts = List<Int>()
  shifts.reserve(lengths.size)
  for lane, length in lengths {
    shifts.push(length.checked_mul(lengths.size) else fail :shift_too_large(lane))
  }

  from_shifts(shifts)
}

// Makes a convolutional interleaver, in which each delay line is `step` longer than the one before,
// and the first has no length.
pub fn convolutional(lanes: Count, step: Int) -> Pattern fails Problem {
  var lengths = List<Int>()
  lengths.reserve(lanes)
  for lane in 0..lanes {
    lengths.push(lane.checked_mul(step) else fail :shift_too_large(lane))
  }

  delay_lines(lengths)
}
