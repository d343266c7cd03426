// Why a Reorderer finds each item when it's due: the tick at which an item leaves uses the same
// slot as the tick at which it arrived, and no other item has that slot in between.

part of reorder

// The slot that a phase uses in a given cycle, if it has this rotation before cycle 0.
spec fn Rotation.slot_in(self, cycle: Int) -> Int {
  @start + phase_of(@above - @start - 1 - cycle, @end - @start)
}

spec fn Rotation.next_slot(self) -> Int {
  (if @above > @start { @above } else { @end }) - 1
}

// The slot that's used at a tick, if its item has to wait.
spec fn slot_at(layout: [Rotation], tick: Int) -> Int {
  if layout.size == 0 { return 0 }
  layout[phase_of(tick, layout.size)].slot_in(tick.floor_div(layout.size))
}

proof fn leaves_from_its_slot(
  schedule: Schedule,
  layout: [Rotation],
  slot_count: Int,
  arrival: Int,
) {
  require is_layout(schedule, layout, slot_count)
  claim slot_at(layout, schedule.due(arrival)) == slot_at(layout, arrival)

  period = layout.size
  phase = phase_of(arrival, period)
  cycle = arrival.floor_div(period)
  prove is_linked(schedule, layout, phase, slot_count)
  phase_is_unique(
    schedule.due(arrival),
    period,
    cycle + schedule.share(phase),
    schedule.next(phase),
  )
  prove schedule.due(arrival).floor_div(period) == cycle + schedule.share(phase)
  rotation = layout[phase]
  size = rotation.end - rotation.start
  offset = rotation.above - rotation.start - 1 - cycle
  if size > 0 {
    phase_is_unique(offset - size, size, offset.floor_div(size) - 1, phase_of(offset, size))
  }
}

// At tick 0, each waiting item is in its phase's share, and the older ones are higher.
proof fn starts_in_its_share(
  schedule: Schedule,
  layout: [Rotation],
  slot_count: Int,
  arrival: Int,
) {
  require is_layout(schedule, layout, slot_count), schedule.is_waiting(arrival, 0)

  spec phase = phase_of(arrival, layout.size)
  spec age = -1 - arrival.floor_div(layout.size)
  claim 0 <= age < schedule.share(phase) and slot_at(layout, arrival) == layout[phase].above + age

  prove 0 <= age < schedule.share(phase)
}

// A new item takes the slot of one that was waiting, so it can't meet any of the others.
proof fn no_slot_is_shared(
  schedule: Schedule,
  layout: [Rotation],
  slot_count: Int,
  a: Int,
  b: Int,
  tick: Int,
) {
  require is_layout(schedule, layout, slot_count), tick >= 0, a != b
  require schedule.is_waiting(a, tick), schedule.is_waiting(b, tick)
  claim slot_at(layout, a) != slot_at(layout, b)
  decreases tick

  if tick == 0 {
    // Both begin in their phases' shares, and those don't overlap.
    starts_in_its_share(schedule, layout, slot_count, a)
    starts_in_its_share(schedule, layout, slot_count, b)
  } else if max(a, b) < tick - 1 {
    no_slot_is_shared(schedule, layout, slot_count, a, b, tick - 1)
  } else {
    leaver = schedule.leaver(tick - 1)
    one_item_is_due(schedule, tick - 1)
    leaves_from_its_slot(schedule, layout, slot_count, leaver)
    no_slot_is_shared(schedule, layout, slot_count, min(a, b), leaver, tick - 1)
  }
}

// A phase that began with the rotation `first` is ready for a given cycle.
spec fn is_ready(first: Rotation, now: Rotation, cycle: Int) -> Bool {
  now.start == first.start
    and now.end == first.end
    and if now.start < now.end { now.next_slot() == first.slot_in(cycle) }
}

// Each phase is ready for its next turn, at the start of a tick.
spec fn have_turned(layout: [Rotation], rotations: [Rotation], tick: Int) -> Bool {
  layout.size > 0 and rotations.size == layout.size and every phase, rotation in rotations {
    is_ready(
      layout[phase],
      rotation,
      tick.floor_div(layout.size) + if phase < phase_of(tick, layout.size) { 1 } else { 0 },
    )
  }
}

proof fn next_slot_is_ready(
  schedule: Schedule,
  layout: [Rotation],
  rotations: [Rotation],
  slot_count: Int,
  tick: Int,
) {
  require is_layout(schedule, layout, slot_count), have_turned(layout, rotations, tick)

  spec rotation = rotations[phase_of(tick, layout.size)]
  claim (rotation.start >= rotation.end) == (schedule.due(tick) == tick)
  claim if rotation.start < rotation.end {
    rotation.next_slot() == slot_at(layout, tick) and 0 <= slot_at(layout, tick) < slot_count
  }
}

proof fn rotations_turn(layout: [Rotation], before: [Rotation], after: [Rotation], tick: Int) {
  require have_turned(layout, before, tick), after.size == before.size
  require every phase, rotation in before {
    if phase == phase_of(tick, layout.size) and rotation.start < rotation.end {
      after[phase].start == rotation.start
        and after[phase].end == rotation.end
        and after[phase].above == rotation.next_slot()
    } else {
      after[phase] == rotation
    }
  }

  claim have_turned(layout, after, tick + 1)

  turning = phase_of(tick, layout.size)
  first = layout[turning]
  cycle = tick.floor_div(layout.size)
  if first.start < first.end {
    phase_moves_on(first.above - first.start - 2 - cycle, first.end - first.start)
  }
}

// What arrived at a tick. The stream before tick 0 is all gaps.
spec fn arrived<T: Exact>(given: [T?], tick: Int) -> T? {
  if 0 <= tick < given.size { given[tick] } else { none }
}

// Each waiting item or gap is in its slot. None waits for longer than two of the largest shifts.
spec fn holds_waiting_items<T: Exact>(
  schedule: Schedule,
  layout: [Rotation],
  slots: [T?],
  given: [T?],
) -> Bool {
  every arrival in -2 * max_shift..given.size {
    if schedule.due(arrival) >= given.size {
      0 <= slot_at(layout, arrival) < slots.size
        and identical(slots[slot_at(layout, arrival)], arrived(given, arrival))
    }
  }
}

proof fn due_item_is_in_slot<T: Exact>(
  schedule: Schedule,
  layout: [Rotation],
  slots: [T?],
  given: [T?],
) {
  require is_layout(schedule, layout, slots.size),
    holds_waiting_items(schedule, layout, slots, given)

  spec tick = given.size
  spec leaver = schedule.leaver(tick)
  claim schedule.due(leaver) == tick and leaver <= tick
  claim every arrival in 0..=tick {
    if schedule.due(arrival) == tick { arrival == leaver }
  }

  claim if leaver < tick {
    0 <= slot_at(layout, tick) < slots.size
      and identical(slots[slot_at(layout, tick)], arrived(given, leaver))
  }

  one_item_is_due(schedule, tick)
  leaves_from_its_slot(schedule, layout, slots.size, leaver)
  prove every arrival in 0..=tick {
    if arrival != leaver { schedule.due(arrival) != tick }
  } by {
    stays_apart(schedule.shifts, arrival, leaver)
  }
}

proof fn slots_stay_right<T: Exact>(
  schedule: Schedule,
  layout: [Rotation],
  before: [T?],
  after: [T?],
  given: [T?],
  item: T?,
) {
  require is_layout(schedule, layout, before.size),
    holds_waiting_items(schedule, layout, before, given)
  require if schedule.due(given.size) == given.size {
    identical(after, before)
  } else {
    0 <= slot_at(layout, given.size) < before.size
      and identical(after, before.with_item_at(slot_at(layout, given.size), item))
  }

  claim holds_waiting_items(schedule, layout, after, given + [item])

  tick = given.size
  prove every arrival in -2 * max_shift..tick {
    if schedule.due(arrival) > tick and schedule.due(tick) > tick {
      slot_at(layout, arrival) != slot_at(layout, tick)
    }
  } by {
    no_slot_is_shared(schedule, layout, before.size, arrival, tick, tick + 1)
  }
}

// How many of the items, leaving out gaps, are due at a tick or later.
spec fn still_to_leave<T: Exact>(schedule: Schedule, given: [T?], tick: Int) -> Int {
  claim result >= 0

  if given.size == 0 { return 0 }
  last = given.size - 1
  still_to_leave(schedule, given[..last], tick)
    + Int(given[last] is not none and schedule.due(last) >= tick)
}

proof fn none_to_leave<T: Exact>(schedule: Schedule, given: [T?], tick: Int) {
  claim (still_to_leave(schedule, given, tick) == 0)
    == every arrival, item in given { item is none or schedule.due(arrival) < tick }
  decreases given.size

  if given.size > 0 { none_to_leave(schedule, given[..given.size - 1], tick) }
}

proof fn one_goes<T: Exact>(schedule: Schedule, given: [T?], leaver: Int, tick: Int) {
  require schedule.is_sound(), schedule.due(leaver) == tick
  claim still_to_leave(schedule, given, tick + 1)
    == still_to_leave(schedule, given, tick) - Int(arrived(given, leaver) is not none)
  decreases given.size

  if given.size > 0 {
    last = given.size - 1
    one_goes(schedule, given[..last], leaver, tick)
    if last != leaver { stays_apart(schedule.shifts, last, leaver) }
  }
}

proof fn one_comes_and_one_goes<T: Exact>(schedule: Schedule, given: [T?], item: T?) {
  require schedule.is_sound()

  spec tick = given.size
  claim still_to_leave(schedule, given + [item], tick + 1)
    == still_to_leave(schedule, given, tick)
      + Int(item is not none)
      - Int(arrived(given + [item], schedule.leaver(tick)) is not none)

  one_item_is_due(schedule, tick)
  one_goes(schedule, given + [item], schedule.leaver(tick), tick)
}
