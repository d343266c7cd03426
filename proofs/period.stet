// Why the search for the shortest period finds it, and changes no move.

part of reorder

// This is a step of Euclid's algorithm, and is why the shortest period divides the size.
proof fn remainder_repeats(shifts: [Int], step: Int) {
  require shifts.size > 0, step > 0
  claim if repeats_every(shifts, step) { repeats_every(shifts, shifts.size % step) }

  if repeats_every(shifts, step) {
    rest = shifts.size % step
    prove every item in 0..shifts.size {
      moved(shifts, item + rest) == moved(shifts, item) + rest
    } by {
      repeats_many_times(shifts, step, shifts.size / step, item + rest)
    }
  }
}

proof fn repeat_matches(shifts: [Int], step: Int, item: Int) {
  require repeats_every(shifts, step), 0 <= item <= item + step < shifts.size
  claim shifts[item] == shifts[item + step]

  repeats_everywhere(shifts, step, item)
}

// If the cycle repeated at a step of at most `item`, the mismatch would have shown that much
// sooner.
proof fn mismatch_rules_out(shifts: [Int], candidate: Int, item: Int) {
  require matches_up_to(shifts, candidate, item), 0 <= item < shifts.size - candidate
  require shifts[item] != shifts[item + candidate]
  claim not repeats_every(shifts, candidate)
  claim every step in 1..=item { not repeats_every(shifts, step) }

  prove every step in 1..=item { not repeats_every(shifts, step) } by {
    if repeats_every(shifts, step) {
      // Both sides of the mismatch equal the shifts one step back, which matched each other.
      repeat_matches(shifts, step, item - step)
      repeat_matches(shifts, step, item - step + candidate)
    }
  }
}

proof fn matches_first_cycle(shifts: [Int], step: Int, item: Int) {
  require step > 0, matches_up_to(shifts, step, shifts.size - step), 0 <= item < shifts.size
  claim shifts[item] == shifts[phase_of(item, step)]
  decreases item

  if item >= step { matches_first_cycle(shifts, step, item - step) }
}

proof fn matching_divisor_repeats(shifts: [Int], step: Int) {
  require 0 < step <= shifts.size, shifts.size % step == 0
  require matches_up_to(shifts, step, shifts.size - step)
  claim repeats_every(shifts, step)

  size = shifts.size
  prove every item in 0..size { moved(shifts, item + step) == moved(shifts, item) + step } by {
    if item + step >= size {
      phase_is_unique(item, step, size / step - 1, item + step - size)
      matches_first_cycle(shifts, step, item)
    }
  }
}

proof fn first_cycle_moves_alike(shifts: [Int], period: Int, position: Int) {
  require 0 < period <= shifts.size, repeats_every(shifts, period)
  claim moved(shifts[..period], position) == moved(shifts, position)

  phase = phase_of(position, period)
  repeats_many_times(shifts, period, position.floor_div(period), phase)
}

proof fn first_cycle_is_a_pattern(shifts: [Int], period: Int) {
  require 0 < period <= shifts.size, repeats_every(shifts, period), is_collision_free(shifts)
  require every step in 1..period { not repeats_every(shifts, step) }
  claim is_collision_free(shifts[..period]) and is_shortest(shifts[..period])

  cycle = shifts[..period]
  prove every a in 0..period {
    every b in 0..a { landing(cycle, a) != landing(cycle, b) }
  } by {
    if landing(cycle, a) == landing(cycle, b) {
      other = meeting(cycle, a, b)
      same_landing_collides(cycle, a, b)
      first_cycle_moves_alike(shifts, period, a)
      stays_apart(shifts, a, other)
    }
  }

  // If the first cycle repeated sooner, so would the whole list.
  prove every step in 1..period { not repeats_every(cycle, step) } by {
    if repeats_every(cycle, step) {
      // The two move every item alike.
      prove every item in 0..shifts.size {
        moved(shifts, item + step) == moved(shifts, item) + step
      }
    }
  }
}

proof fn shares_period(a: Pattern, b: Pattern) {
  require every position: Int { moved(a.shifts, position) == moved(b.shifts, position) }
  claim b.shifts.size <= a.shifts.size

  step = a.shifts.size
  prove every item in 0..b.shifts.size {
    moved(b.shifts, item + step) == moved(b.shifts, item) + step
  }
}
