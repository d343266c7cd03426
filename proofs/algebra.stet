// Lemmas about inverses and compositions.

part of reorder

// As many items as phases land in different phases, so each phase gets one.
proof fn every_phase_is_reached(shifts: [Int], phase: Int) {
  require is_collision_free(shifts), 0 <= phase < shifts.size
  claim any item in 0..shifts.size { landing(shifts, item) == phase }

  pigeonhole_in_range(range_list(0, shifts.size), item => landing(shifts, item), 0, shifts.size)
}

proof fn there_and_back(shifts: [Int], inverse: [Int], position: Int) {
  require shifts.size > 0, is_inverse(shifts, inverse)
  claim moved(inverse, moved(shifts, position)) == position

  lands_like_its_phase(shifts, position)
}

proof fn back_and_there(shifts: [Int], inverse: [Int], position: Int) {
  require shifts.size > 0, is_collision_free(shifts), is_inverse(shifts, inverse)
  claim moved(shifts, moved(inverse, position)) == position

  phase = phase_of(position, shifts.size)
  every_phase_is_reached(shifts, phase)
  prove every item in 0..shifts.size {
    if landing(shifts, item) == phase { moved(shifts, moved(inverse, position)) == position }
  } by {
    phase_is_unique(item, shifts.size, 0, item)
    same_phase_after_adding(position, moved(shifts, item), -shifts[item], shifts.size)
  }
}

proof fn inverse_is_a_pattern(shifts: [Int], inverse: [Int]) {
  require shifts.size > 0, is_collision_free(shifts), is_shortest(shifts)
  require is_inverse(shifts, inverse)
  claim is_collision_free(inverse) and is_shortest(inverse)

  size = shifts.size
  prove every a in 0..size {
    every b in 0..a { landing(inverse, a) != landing(inverse, b) }
  } by {
    if landing(inverse, a) == landing(inverse, b) {
      same_landing_collides(inverse, a, b)
      back_and_there(shifts, inverse, a)
      back_and_there(shifts, inverse, meeting(inverse, a, b))
    }
  }

  prove every step in 1..size { not repeats_every(inverse, step) } by {
    if repeats_every(inverse, step) {
      prove every item in 0..size { moved(shifts, item + step) == moved(shifts, item) + step } by {
        there_and_back(shifts, inverse, item)
        repeats_everywhere(inverse, step, moved(shifts, item))
        back_and_there(shifts, inverse, moved(shifts, item) + step)
      }

      prove repeats_every(shifts, step)
    }
  }
}
