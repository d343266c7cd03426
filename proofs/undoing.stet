// Why the inverse of a runnable pattern restores what a Reorderer gives out.

part of reorder

spec fn is_runnable_form(pattern: Pattern, runnable: Pattern) -> Bool {
  every position: Int {
    moved(runnable.shifts, position) == moved(pattern.shifts, position) + pattern.delay()
  }
}

// A position in a claim has only 64 bits, and an item can be moved beyond those.
proof fn runs_alike_everywhere(pattern: Pattern, runnable: Pattern, position: Int) {
  require is_runnable_form(pattern, runnable)
  claim moved(runnable.shifts, position) == moved(pattern.shifts, position) + pattern.delay()

  step = pattern.period()
  repeats_many_times(runnable.shifts, step, position.floor_div(step), phase_of(position, step))
}

proof fn inverse_undoes_schedule(pattern: Pattern, runnable: Pattern) {
  require is_runnable_form(pattern, runnable)
  claim runnable.inverse().schedule().undoes(pattern.schedule())

  sender = pattern.schedule()
  receiver = runnable.inverse().schedule()
  prove every tick: Int {
    receiver.due(sender.due(tick)) == tick + receiver.delay
      and sender.due(receiver.due(tick) - receiver.delay) == tick
  } by {
    inverse_undoes(runnable, tick)
    runs_alike_everywhere(pattern, runnable, moved(receiver.shifts, tick))
  }
}

proof fn inverse_delay_is_longest_wait(pattern: Pattern, runnable: Pattern) {
  require is_runnable_form(pattern, runnable)
  claim pattern.shifts.max() == runnable.inverse().delay() - pattern.delay()

  inverse = runnable.inverse()
  prove every item, shift in pattern.shifts { 0 <= shift + pattern.delay() <= inverse.delay() } by {
    inverse_undoes(runnable, item)
  }

  prove every item, shift in inverse.shifts {
    pattern.shifts[phase_of(item + shift, pattern.period())] + pattern.delay() == -shift
  } by {
    inverse_undoes(runnable, item)
  }
}
