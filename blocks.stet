// Builds patterns from blocks and delay lines.

part of reorder

// A number of rows, columns or lanes.
pub type Count = Int where 1 <= it <= max_shift

// Where a block sends the item at a position: to its destination, counted from its block's start.
spec fn sent_by_block(destinations: [Int], position: Int) -> Int {
  if destinations.size == 0 { return position }
  item = phase_of(position, destinations.size)
  position - item + destinations[item]
}

// Makes the pattern that sends item `i` of each block to `destinations[i]`, counted from the start
// of that block. A destination may be outside the block. If your table lists where each output
// comes from instead, take the inverse of this.
pub fn block(destinations: [Int]) -> Pattern fails Problem {
  claim if succeeds {
    every position: Int {
      moved(result.shifts, position) == sent_by_block(destinations, position)
    }
  }

  claim never fails Problem.period_too_long(_)
  claim (fails Problem.empty) == (destinations.size == 0)
  claim if fails Problem.collision(pair) {
    0 <= pair.first < pair.second
      and sent_by_block(destinations, pair.first) == pair.destination
      and sent_by_block(destinations, pair.second) == pair.destination
  }

  claim (fails Problem.shift_too_large(_))
    == any item, destination in destinations { is_too_far(destination - item) }
  claim if fails Problem.shift_too_large(item) {
    0 <= item < destinations.size and is_too_far(destinations[item] - item)
  }

  var shifts = List<Int>()
  shifts.reserve(destinations.size)
  for item, destination in destinations {
    shifts.push(destination.checked_sub(item) else fail :shift_too_large(item))
  }

  from_shifts(shifts)
}

// Where a transpose sends the item at a position. It's written at some row and column of its
// block's table, and read after all the earlier columns, and after the earlier rows of its own.
spec fn sent_by_table(rows: Int, columns: Int, position: Int) -> Int {
  if columns <= 0 { return position }
  item = phase_of(position, rows * columns)
  (row, column) = (item / columns, item % columns)
  position - item + column * rows + row
}

// Makes a block interleaver, which writes each block into a table by rows and reads it by columns.
// It also stripes a stream across `columns` lanes, with `rows` items of each lane together.
//
// A block of more than `max_period` items is refused. The default is also the highest limit, and
// keeps every shift in range. Pass a lower one to refuse a block that you have no memory for.
pub fn transpose(rows: Count, columns: Count, max_period: Int = max_shift) -> Pattern
    fails Problem {
  claim if succeeds {
    every position: Int {
      moved(result.shifts, position) == sent_by_table(rows, columns, position)
    }
  }

  claim fails == (rows * columns > min(max_period, max_shift))
  claim if fails {
    fails Problem.period_too_long(limit) and limit == min(max_period, max_shift)
  }

  limit = min(max_period, max_shift)
  if rows > limit / columns { fail :period_too_long(limit) }
  if rows == 1 or columns == 1 { return identity() }
  size = rows * columns
  var shifts = List<Shift>()
  shifts.reserve(size)
  for item in 0..size { shifts.push(item % columns * rows + item / columns - item) }

  proof transpose_is_collision_free(rows, columns, shifts)
  shortened(shifts)
}

// Where delay lines send the item at a position. A turn deals one item to each lane.
spec fn sent_by_lines(lengths: [Int], position: Int) -> Int {
  if lengths.size == 0 { return position }
  (turn, lane) = (position.floor_div(lengths.size), phase_of(position, lengths.size))
  (turn + lengths[lane]) * lengths.size + lane
}

// Makes a bank of delay lines. Items are dealt to the lanes in turn, and lane `i` gives each back
// `lengths[i]` turns later. A negative length moves its lane earlier.
pub fn delay_lines(lengths: [Int]) -> Pattern fails Problem {
  claim if succeeds {
    every position: Int {
      moved(result.shifts, position) == sent_by_lines(lengths, position)
    }
  }

  claim not fails Problem.collision(_) and not fails Problem.period_too_long(_)
  claim (fails Problem.empty) == (lengths.size == 0)
  claim (fails Problem.shift_too_large(_))
    == any length in lengths { is_too_far(length * lengths.size) }
  claim if fails Problem.shift_too_large(lane) {
    0 <= lane < lengths.size and is_too_far(lengths[lane] * lengths.size)
  }

  var shifts = List<Int>()
  shifts.reserve(lengths.size)
  for lane, length in lengths {
    shifts.push(length.checked_mul(lengths.size) else fail :shift_too_large(lane))
  }

  proof delay_lines_keep_apart(lengths, shifts)
  from_shifts(shifts)
}

// Makes a convolutional interleaver, in which each delay line is `step` longer than the one before,
// and the first has no length.
pub fn convolutional(lanes: Count, step: Int) -> Pattern fails Problem {
  claim if succeeds {
    every position: Int {
      moved(result.shifts, position) == position + phase_of(position, lanes) * step * lanes
    }
  }

  claim fails == is_too_far((lanes - 1) * step * lanes)
  claim if fails {
    fails Problem.shift_too_large(lane) and 0 <= lane < lanes and is_too_far(lane * step * lanes)
  }

  // There may be too many lanes to list, so the answers that need no list come first.
  if lanes == 1 or step == 0 { return identity() }
  last = lanes - 1
  max_step = max_shift / lanes / last
  if step < -max_step or step > max_step { fail :shift_too_large(last) }
  delay_lines(List.filled_by(lanes, lane => lane * step))
}
