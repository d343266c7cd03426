// Lemmas about inverses and compositions.

part of reorder

proof fn there_and_back(shifts: [Int], inverse: [Int], position: Int) {
  require shifts.size > 0, is_inverse(shifts, inverse)
  claim moved(inverse, moved(shifts, position)) == position

  lands_like_its_phase(shifts, position)
}

proof fn back_and_there(shifts: [Int], inverse: [Int], position: Int) {
  require shifts.size > 0, is_collision_free(shifts), is_inverse(shifts, inverse)
  claim moved(shifts, moved(inverse, position)) == position

  phase = phase_of(position, shifts.size)
  every_phase_is_reached(shifts, phase)
  prove every item in 0..shifts.size {
    if landing(shifts, item) == phase { moved(shifts, moved(inverse, position)) == position }
  } by {
    same_phase_after_adding(position, moved(shifts, item), -shifts[item], shifts.size)
  }
}

proof fn inverse_is_a_pattern(shifts: [Int], inverse: [Int]) {
  require shifts.size > 0, is_collision_free(shifts), is_shortest(shifts)
  require is_inverse(shifts, inverse)
  claim is_collision_free(inverse) and is_shortest(inverse)

  size = shifts.size
  prove every a in 0..size {
    every b in 0..a { landing(inverse, a) != landing(inverse, b) }
  } by {
    if landing(inverse, a) == landing(inverse, b) {
      same_landing_collides(inverse, a, b)
      back_and_there(shifts, inverse, a)
    }
  }

  prove every step in 1..size { not repeats_every(inverse, step) } by {
    if repeats_every(inverse, step) {
      prove every item in 0..size { moved(shifts, item + step) == moved(shifts, item) + step } by {
        there_and_back(shifts, inverse, item)
        repeats_everywhere(inverse, step, moved(shifts, item))
      }
    }
  }
}

spec fn is_composition(first: [Int], second: [Int], both: [Int]) -> Bool {
  first.size > 0
    and second.size > 0
    and both.size > 0
    and both.size % first.size == 0
    and both.size % second.size == 0
    and every item, shift in both { shift == combined_shift(first, second, item) }
}

proof fn composes_everywhere(first: [Int], second: [Int], both: [Int], position: Int) {
  require is_composition(first, second, both)
  claim moved(both, position) == moved(second, moved(first, position))

  phase = phase_of(position, both.size)
  cycles = position.floor_div(both.size)
  repeats_at_multiples(first, both.size, cycles, phase)
  repeats_at_multiples(second, both.size, cycles, moved(first, phase))
}

proof fn composition_is_collision_free(first: [Int], second: [Int], both: [Int]) {
  require is_composition(first, second, both), is_collision_free(first), is_collision_free(second)
  claim is_collision_free(both)

  prove every a in 0..both.size {
    every b in 0..a { landing(both, a) != landing(both, b) }
  } by {
    if landing(both, a) == landing(both, b) {
      other = meeting(both, a, b)
      same_landing_collides(both, a, b)
      composes_everywhere(first, second, both, a)
      stays_apart(first, a, other)
      stays_apart(second, moved(first, a), moved(first, other))
    }
  }
}
