// Lemmas that carry a fact about one cycle over to the whole stream.

part of reorder

proof fn phase_is_unique(position: Int, period: Int, cycles: Int, phase: Int) {
  require 0 <= phase < period, position == cycles * period + phase
  claim phase_of(position, period) == phase
}

proof fn same_phase_after_adding(a: Int, b: Int, amount: Int, period: Int) {
  require period > 0, phase_of(a, period) == phase_of(b, period)
  claim phase_of(a + amount, period) == phase_of(b + amount, period)

  cycles = a.floor_div(period) - b.floor_div(period) + (b + amount).floor_div(period)
  phase_is_unique(a + amount, period, cycles, phase_of(b + amount, period))
}

// An item lands in the same phase as the item of the first cycle that it repeats.
proof fn lands_like_its_phase(shifts: [Int], position: Int) {
  require shifts.size > 0
  claim landing(shifts, position) == landing(shifts, phase_of(position, shifts.size))

  phase = phase_of(position, shifts.size)
  same_phase_after_adding(position, phase, shifts[phase], shifts.size)
}

proof fn stays_apart(shifts: [Int], a: Int, b: Int) {
  require shifts.size > 0, is_collision_free(shifts), a != b
  claim moved(shifts, a) != moved(shifts, b)

  lands_like_its_phase(shifts, a)
}

// The repeat of item `b` that item `a` meets, if they land in the same phase.
spec fn meeting(shifts: [Int], a: Int, b: Int) -> Int { b + moved(shifts, a) - moved(shifts, b) }

proof fn same_landing_collides(shifts: [Int], a: Int, b: Int) {
  require 0 <= b < a < shifts.size, landing(shifts, a) == landing(shifts, b)
  claim meeting(shifts, a, b) != a and moved(shifts, meeting(shifts, a, b)) == moved(shifts, a)

  same_phase_after_adding(moved(shifts, a), moved(shifts, b), -shifts[b], shifts.size)
}
