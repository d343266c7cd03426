// Lemmas about frames that wrap round.

part of reorder

// Wrapping round a whole number of periods leaves an item in its phase, so the inverse moves it
// back by the right amount.
proof fn whole_periods_come_back(shifts: [Int], inverse: [Int], size: Int, item: Int) {
  require shifts.size > 0, is_inverse(shifts, inverse), size % shifts.size == 0, 0 <= item < size
  claim comes_back(shifts, inverse, size, item)

  destination = moved(shifts, item)
  laps = destination.floor_div(size)
  there_and_back(shifts, inverse, item)
  repeats_at_multiples(inverse, size, -laps, destination)
  phase_is_unique(moved(inverse, wrapped(shifts, size, item)), size, -laps, item)
}

proof fn whole_periods_are_restored(pattern: Pattern, size: Int) {
  claim if size % pattern.period() == 0 { pattern.restores_frames(size) }

  if size % pattern.period() == 0 {
    inverse = pattern.inverse().shifts
    prove every item in 0..size { comes_back(pattern.shifts, inverse, size, item) } by {
      whole_periods_come_back(pattern.shifts, inverse, size, item)
    }
  }
}
