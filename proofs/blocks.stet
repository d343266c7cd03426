// Why a block interleaver and a bank of delay lines can't collide.

part of reorder

spec fn transposed(rows: Int, columns: Int, item: Int) -> Int {
  if columns > 0 { item % columns * rows + item / columns } else { item }
}

proof fn transposes_back(rows: Int, columns: Int, item: Int) {
  require rows > 0, columns > 0, 0 <= item < rows * columns
  claim 0 <= transposed(rows, columns, item) < rows * columns
  claim transposed(columns, rows, transposed(rows, columns, item)) == item
}

proof fn transpose_is_collision_free(rows: Int, columns: Int, shifts: [Int]) {
  require rows > 0, columns > 0, shifts.size == rows * columns
  require every item, shift in shifts { item + shift == transposed(rows, columns, item) }
  claim is_collision_free(shifts)

  size = shifts.size
  prove every item in 0..size { transposed(columns, rows, landing(shifts, item)) == item } by {
    transposes_back(rows, columns, item)
  }
}

// Each item stays in its own lane.
proof fn delay_lines_keep_apart(lengths: [Int], shifts: [Int]) {
  require shifts.size == lengths.size
  require every lane, shift in shifts { shift == lengths[lane] * lengths.size }
  claim every pair: Collision { not collides(shifts, pair) }

  prove every lane in 0..shifts.size { landing(shifts, lane) == lane }

  prove every pair: Collision { not collides(shifts, pair) } by {
    if shifts.size > 0 and pair.first != pair.second {
      stays_apart(shifts, pair.first, pair.second)
    }
  }
}
