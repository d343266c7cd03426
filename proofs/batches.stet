// Why a pass over each batch answers for every codeword of the stream.

part of reorder

spec fn start_phase(period: Int, codeword_size: Int, codeword: Int) -> Int {
  phase_of(codeword * codeword_size, period)
}

// Each codeword that's listed starts in that phase, and every codeword's phase has one that's no
// higher, unless it's negative.
spec fn is_by_phase(by_phase: [Int], codeword_size: Int) -> Bool {
  by_phase.size > 0
    and every phase, codeword in by_phase {
      codeword * codeword_size <= max_shift
        and (codeword < 0 or start_phase(by_phase.size, codeword_size, codeword) == phase)
    }
    and every codeword: Int {
      lowest = by_phase[start_phase(by_phase.size, codeword_size, codeword)]
      lowest >= 0 and (codeword < 0 or lowest <= codeword)
    }
}

proof fn start_phase_repeats(period: Int, codeword_size: Int, codewords: Int, codeword: Int) {
  require period > 0, codewords > 0, codewords * codeword_size % period == 0
  claim start_phase(period, codeword_size, codeword)
    == start_phase(period, codeword_size, phase_of(codeword, codewords))

  earlier = phase_of(codeword, codewords) * codeword_size
  periods = codeword.floor_div(codewords) * (codewords * codeword_size / period)
  prove codeword * codeword_size == earlier + periods * period
  phase_is_unique(
    codeword * codeword_size,
    period,
    periods + earlier.floor_div(period),
    phase_of(earlier, period),
  )
}

// A codeword leaves just as the run of items from its phase does, but some whole periods later.
proof fn leaves_like_its_phase(schedule: Schedule, codeword_size: Int, codeword: Int) {
  require schedule.shifts.size > 0

  spec period = schedule.shifts.size
  spec phase = start_phase(period, codeword_size, codeword)
  claim every place in 0..codeword_size {
    schedule.leaves(codeword_size, codeword, place)
      == schedule.due(phase + place) + codeword * codeword_size - phase
  } by {
    periods = (codeword * codeword_size).floor_div(period)
    repeats_at_multiples(schedule.shifts, period, periods, phase + place)
  }
}

spec fn is_extent(shifts: [Int], from: Int, to: Int, extent: Extent) -> Bool {
  (every item in from..to { extent.first <= moved(shifts, item) <= extent.last })
    and (any item in from..to { moved(shifts, item) == extent.first })
    and any item in from..to { moved(shifts, item) == extent.last }
}

// No two of the `size` items from `start` on are sent more than this many ticks apart.
spec fn run_is_within(shifts: [Int], start: Int, size: Int, ticks: Int) -> Bool {
  every a in start..start + size {
    every b in start..start + size { moved(shifts, b) - moved(shifts, a) <= ticks }
  }
}

proof fn spans_like_its_phase(schedule: Schedule, codeword_size: Int, codeword: Int, ticks: Int) {
  require schedule.shifts.size > 0

  spec phase = start_phase(schedule.shifts.size, codeword_size, codeword)
  claim schedule.leaves_within(codeword_size, codeword, ticks)
    == run_is_within(schedule.shifts, phase, codeword_size, ticks)

  leaves_like_its_phase(schedule, codeword_size, codeword)
  prove every item in phase..phase + codeword_size {
    schedule.due(item)
      == schedule.leaves(codeword_size, codeword, item - phase) - codeword * codeword_size + phase
  }
}
