// Lemmas about any cycle of shifts: where its items land, and how it repeats along the stream.

part of reorder

// An item lands in the same phase as the item of the first cycle that it repeats.
proof fn lands_like_its_phase(shifts: [Int], position: Int) {
  require shifts.size > 0
  claim landing(shifts, position) == landing(shifts, phase_of(position, shifts.size))

  phase = phase_of(position, shifts.size)
  same_phase_after_adding(position, phase, shifts[phase], shifts.size)
}

proof fn stays_apart(shifts: [Int], a: Int, b: Int) {
  require shifts.size > 0, is_collision_free(shifts), a != b
  claim moved(shifts, a) != moved(shifts, b)

  lands_like_its_phase(shifts, a)
}

// The repeat of item `b` that item `a` meets, if they land in the same phase.
spec fn meeting(shifts: [Int], a: Int, b: Int) -> Int { b + moved(shifts, a) - moved(shifts, b) }

proof fn same_landing_collides(shifts: [Int], a: Int, b: Int) {
  require 0 <= b < a < shifts.size, landing(shifts, a) == landing(shifts, b)
  claim meeting(shifts, a, b) != a and moved(shifts, meeting(shifts, a, b)) == moved(shifts, a)

  same_phase_after_adding(moved(shifts, a), moved(shifts, b), -shifts[b], shifts.size)
}

// As many items as phases land in different phases, so each phase gets one.
proof fn every_phase_is_reached(shifts: [Int], phase: Int) {
  require is_collision_free(shifts), 0 <= phase < shifts.size
  claim any item in 0..shifts.size { landing(shifts, item) == phase }

  pigeonhole_in_range(range_list(0, shifts.size), item => landing(shifts, item), 0, shifts.size)
}

proof fn repeats_everywhere(shifts: [Int], step: Int, position: Int) {
  require shifts.size > 0, repeats_every(shifts, step)
  claim moved(shifts, position + step) == moved(shifts, position) + step

  phase = phase_of(position, shifts.size)
  same_phase_after_adding(position, phase, step, shifts.size)
}

proof fn repeats_many_times(shifts: [Int], step: Int, times: Int, position: Int) {
  require shifts.size > 0, repeats_every(shifts, step)
  claim moved(shifts, position + times * step) == moved(shifts, position) + times * step
  decreases if times < 0 { -times } else { times }

  if times > 0 {
    repeats_many_times(shifts, step, times - 1, position)
    repeats_everywhere(shifts, step, position + (times - 1) * step)
  } else if times < 0 {
    repeats_many_times(shifts, step, times + 1, position)
  }
}

proof fn repeats_at_multiples(shifts: [Int], multiple: Int, times: Int, position: Int) {
  require shifts.size > 0, multiple % shifts.size == 0
  claim moved(shifts, position + times * multiple) == moved(shifts, position) + times * multiple

  repeats_many_times(shifts, shifts.size, times * (multiple / shifts.size), position)
}
