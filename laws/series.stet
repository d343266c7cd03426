// The law of one sender that feeds another.

part of proved

// The pattern of two senders in series, as README.md gives it. Its sender gives out each item on
// the very tick that the second of them would.
pub fn in_series(first: Pattern, second: Pattern) -> Pattern fails Problem {
  claim if succeeds {
    every arrival: Position {
      result.schedule().due(arrival) == due_in_series(first, second, arrival)
    }
  }

  claim not fails Problem.empty and not fails Problem.collision(_)
  claim if fails Problem.shift_too_large(_) { waits_too_long(first, second) }

  proof long_wait_stays_long(first, second)
  (early, late) = (first.runnable(), second.runnable())
  prove every arrival: Position {
    moved(late.shifts, moved(early.shifts, arrival)) == due_in_series(first, second, arrival)
  }

  series = early.then(late)

  // No item moves earlier, so the sender for the series adds no delay of its own.
  prove every item, shift in series.shifts { shift >= 0 } by {
    prove moved(series.shifts, item) == due_in_series(first, second, item)
  }

  series
}

spec fn due_in_series(first: Pattern, second: Pattern, arrival: Int) -> Int {
  second.schedule().due(first.schedule().due(arrival))
}

spec fn waits_too_long(first: Pattern, second: Pattern) -> Bool {
  any arrival: Int {
    due_in_series(first, second, arrival) - arrival > reorder.max_shift
  }
}

// An item that waits too long in either sender does so in the series.
proof fn long_wait_stays_long(first: Pattern, second: Pattern) {
  claim every item, shift in first.shifts {
    if shift + first.delay() > reorder.max_shift { waits_too_long(first, second) }
  } by {
    prove due_in_series(first, second, item) - item > reorder.max_shift
  }

  claim every item, shift in second.shifts {
    if shift + second.delay() > reorder.max_shift { waits_too_long(first, second) }
  } by {
    arrival = moved(first.inverse().shifts, item - first.delay())
    reorder.inverse_undoes(first, item - first.delay())
    prove due_in_series(first, second, arrival) - arrival > reorder.max_shift
  }
}
