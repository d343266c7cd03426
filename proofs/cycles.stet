// Lemmas that carry a fact about one cycle over to the whole stream.

part of reorder

proof fn phase_is_unique(position: Int, period: Int, cycles: Int, phase: Int) {
  require 0 <= phase < period, position == cycles * period + phase
  claim phase_of(position, period) == phase
}

proof fn same_phase_after_adding(a: Int, b: Int, amount: Int, period: Int) {
  require period > 0, phase_of(a, period) == phase_of(b, period)
  claim phase_of(a + amount, period) == phase_of(b + amount, period)

  cycles = a.floor_div(period) - b.floor_div(period) + (b + amount).floor_div(period)
  phase_is_unique(a + amount, period, cycles, phase_of(b + amount, period))
}

proof fn next_phase(position: Int, period: Int) {
  require period > 0

  spec next = phase_of(position, period) + 1
  claim phase_of(position + 1, period) == if next == period { 0 } else { next }

  if next == period {
    phase_is_unique(position + 1, period, position.floor_div(period) + 1, 0)
  } else {
    phase_is_unique(position + 1, period, position.floor_div(period), next)
  }
}

// An item lands in the same phase as the item of the first cycle that it repeats.
proof fn lands_like_its_phase(shifts: [Int], position: Int) {
  require shifts.size > 0
  claim landing(shifts, position) == landing(shifts, phase_of(position, shifts.size))

  phase = phase_of(position, shifts.size)
  same_phase_after_adding(position, phase, shifts[phase], shifts.size)
}

proof fn stays_apart(shifts: [Int], a: Int, b: Int) {
  require shifts.size > 0, is_collision_free(shifts), a != b
  claim moved(shifts, a) != moved(shifts, b)

  lands_like_its_phase(shifts, a)
  lands_like_its_phase(shifts, b)
}

// The repeat of item `b` that item `a` meets, if they land in the same phase.
spec fn meeting(shifts: [Int], a: Int, b: Int) -> Int { b + moved(shifts, a) - moved(shifts, b) }

proof fn same_landing_collides(shifts: [Int], a: Int, b: Int) {
  require 0 <= b < a < shifts.size, landing(shifts, a) == landing(shifts, b)
  claim meeting(shifts, a, b) != a and moved(shifts, meeting(shifts, a, b)) == moved(shifts, a)

  phase_is_unique(a, shifts.size, 0, a)
  phase_is_unique(b, shifts.size, 0, b)
  same_phase_after_adding(moved(shifts, a), moved(shifts, b), -shifts[b], shifts.size)
}
