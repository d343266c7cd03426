// Lemmas about the arithmetic of phases, which need no pattern.

part of reorder

proof fn phase_is_unique(position: Int, period: Int, cycles: Int, phase: Int) {
  require 0 <= phase < period, position == cycles * period + phase
  claim phase_of(position, period) == phase
}

proof fn same_phase_after_adding(a: Int, b: Int, amount: Int, period: Int) {
  require period > 0, phase_of(a, period) == phase_of(b, period)
  claim phase_of(a + amount, period) == phase_of(b + amount, period)

  cycles = a.floor_div(period) - b.floor_div(period) + (b + amount).floor_div(period)
  phase_is_unique(a + amount, period, cycles, phase_of(b + amount, period))
}

proof fn phase_moves_on(tick: Int, period: Int) {
  require period > 0

  spec phase = phase_of(tick, period)
  claim phase_of(tick + 1, period) == if phase + 1 == period { 0 } else { phase + 1 }
  claim (tick + 1).floor_div(period)
    == tick.floor_div(period) + if phase + 1 == period { 1 } else { 0 }
}
