// Why a sender's and a receiver's storage add up to the latency: a pattern's storage is its average
// wait, and each item's waits at the two ends add up to the latency.

part of reorder

proof fn crossings_add_up(schedule: Schedule, count: Int) {
  require schedule.is_sound(), 0 <= count <= schedule.period()

  spec shifts = schedule.shifts
  spec delay = schedule.delay
  claim schedule.crossings(count) * shifts.size
      + range_list(0, count).sum(item => phase_of(landing(shifts, item) + delay, shifts.size))
    == range_list(0, count).sum(item => item) + shifts[..count].sum() + count * delay

  decreases count

  if count > 0 {
    item = count - 1
    crossings_add_up(schedule, item)
    same_phase_after_adding(moved(shifts, item), landing(shifts, item), delay, shifts.size)
  }
}

// This is the juggler's rule that the number of balls is the average throw.
proof fn storage_is_average_wait(pattern: Pattern) {
  claim (pattern.storage() - pattern.delay()) * pattern.period() == pattern.shifts.sum()

  schedule = pattern.schedule()
  (shifts, delay, period) = (schedule.shifts, schedule.delay, schedule.period())
  crossings_add_up(schedule, period)
  landings_sum_alike(shifts, phase => phase_of(phase + delay, period))
  turned_phases_sum_alike(period, delay)
  phases = range_list(0, period)
  prove phases.sum(item => phase_of(landing(shifts, item) + delay, period))
    == phases.sum(item => item)
  prove shifts[..period].sum() == pattern.shifts.sum()
  prove schedule.crossings(period) * period == pattern.shifts.sum() + period * delay
  prove pattern.storage() == schedule.crossings(period)
}

proof fn inverse_negates_sum(shifts: [Int], inverse: [Int]) {
  require is_collision_free(shifts), is_inverse(shifts, inverse)
  claim inverse.sum() == -shifts.sum()

  phases = range_list(0, shifts.size)
  landings_sum_alike(shifts, phase => inverse.get(phase) else 0)
  prove phases.map(phase => inverse.get(phase) else 0) == inverse
  prove phases.map(item => inverse.get(landing(shifts, item)) else 0) == shifts.map(shift => -shift)
  prove phases.sum(phase => inverse.get(phase) else 0) == inverse.sum()
}

proof fn runnable_adds_delay(pattern: Pattern, runnable: Pattern) {
  require is_runnable_form(pattern, runnable)
  claim runnable.shifts == pattern.shifts.map(shift => shift + pattern.delay())

  prove repeats_every(runnable.shifts, pattern.period())
  prove repeats_every(pattern.shifts, runnable.period())
}

proof fn storages_add_up(pattern: Pattern, runnable: Pattern) {
  require is_runnable_form(pattern, runnable)
  claim pattern.storage() + runnable.inverse().storage() == runnable.inverse().delay()

  inverse = runnable.inverse()
  runnable_adds_delay(pattern, runnable)
  prove runnable.shifts.sum() == pattern.shifts.sum() + pattern.delay() * pattern.period()
  inverse_negates_sum(runnable.shifts, inverse.shifts)
  storage_is_average_wait(pattern)
  storage_is_average_wait(inverse)  // The two averages of the shifts then cancel out.
}
