// Lemmas about any schedule that a pattern can have.

part of reorder

proof fn one_item_is_due(schedule: Schedule, tick: Int) {
  require schedule.is_sound()
  claim schedule.due(schedule.leaver(tick)) == tick
  claim tick - 2 * max_shift <= schedule.leaver(tick) <= tick

  shifts = schedule.shifts
  phase = phase_of(tick - schedule.delay, shifts.size)
  every_phase_is_reached(shifts, phase)
  prove every item in 0..shifts.size {
    if landing(shifts, item) == phase { schedule.due(tick - schedule.delay - shifts[item]) == tick }
  } by {
    same_phase_after_adding(tick - schedule.delay, moved(shifts, item), -shifts[item], shifts.size)
  }
}

proof fn next_is_in_range(schedule: Schedule, phase: Int) {
  require schedule.is_sound(), 0 <= phase < schedule.period()
  claim 0 <= schedule.next(phase) < schedule.period() and schedule.share(phase) >= 0
  claim schedule.due(phase) == schedule.share(phase) * schedule.period() + schedule.next(phase)
  claim schedule.due(phase) >= phase
}

proof fn next_is_distinct(schedule: Schedule, a: Int, b: Int) {
  require schedule.is_sound(), 0 <= a < schedule.period(), 0 <= b < schedule.period()
  claim if a != b { schedule.next(a) != schedule.next(b) }

  if schedule.next(a) == schedule.next(b) {
    same_phase_after_adding(schedule.due(a), schedule.due(b), -schedule.delay, schedule.period())
  }
}
