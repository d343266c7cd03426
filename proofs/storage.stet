// Why the items that are waiting always number `crossings`: one arrives and one leaves on each
// tick, so their number never changes, and at tick 0 they can be counted a cycle at a time.

part of reorder

proof fn earlier_items_have_left(schedule: Schedule, earlier: Int, from: Int, tick: Int) {
  require schedule.period() > 0, earlier <= from <= tick, schedule.is_long_before(from, tick)
  claim schedule.waiting(earlier, tick, tick) == schedule.waiting(from, tick, tick)
  decreases from - earlier

  if earlier < from { earlier_items_have_left(schedule, earlier + 1, from, tick) }
}

proof fn one_arrives(schedule: Schedule, from: Int, tick: Int) {
  require from <= tick, schedule.due(tick) >= tick
  claim schedule.waiting(from, tick + 1, tick) == schedule.waiting(from, tick, tick) + 1
  decreases tick - from

  if from < tick { one_arrives(schedule, from + 1, tick) }
}

proof fn one_leaves(schedule: Schedule, from: Int, to: Int, leaver: Int) {
  require schedule.is_sound()

  spec tick = schedule.due(leaver)
  claim schedule.waiting(from, to, tick)
    == schedule.waiting(from, to, tick + 1) + if from <= leaver < to { 1 } else { 0 }

  decreases to - from

  if from < to {
    one_leaves(schedule, from + 1, to, leaver)
    if from != leaver { stays_apart(schedule.shifts, from, leaver) }
  }
}

proof fn waiting_is_steady(schedule: Schedule, from: Int, tick: Int, later: Int) {
  require schedule.is_sound(), schedule.is_long_before(from, tick), tick <= later
  claim schedule.waiting(from, later, later) == schedule.waiting(from, tick, tick)
  decreases later - tick

  if tick < later {
    leaver = schedule.leaver(tick)
    one_item_is_due(schedule, tick)
    one_arrives(schedule, from, tick)
    one_leaves(schedule, from, tick + 1, leaver)
    waiting_is_steady(schedule, from, tick + 1, later)
  }
}

// This is `crossings`, with no item counted more than `limit` times.
spec fn capped_crossings(schedule: Schedule, count: Int, limit: Int) -> Int {
  if count <= 0 or count > schedule.period() { return 0 }
  capped_crossings(schedule, count - 1, limit) + min(schedule.share(count - 1), limit)
}

// Going back one more cycle finds one more repeat of each item that waits for long enough.
proof fn count_one_cycle(schedule: Schedule, cycles: Int, count: Int) {
  require cycles > 0, 0 <= count <= schedule.period(), schedule.is_sound()

  spec start = -cycles * schedule.period()
  claim schedule.waiting(start, 0, 0) - schedule.waiting(start + count, 0, 0)
    == capped_crossings(schedule, count, cycles) - capped_crossings(schedule, count, cycles - 1)

  decreases count

  if count > 0 {
    item = count - 1
    count_one_cycle(schedule, cycles, item)
  }
}

proof fn count_cycles(schedule: Schedule, cycles: Int) {
  require cycles >= 0, schedule.is_sound()
  claim schedule.waiting(-cycles * schedule.period(), 0, 0)
    == capped_crossings(schedule, schedule.period(), cycles)
  decreases cycles

  if cycles > 0 {
    count_cycles(schedule, cycles - 1)
    count_one_cycle(schedule, cycles, schedule.period())
  }
}

proof fn cap_is_not_reached(schedule: Schedule, count: Int, cycles: Int) {
  require schedule.is_sound(), schedule.is_long_before(-cycles * schedule.period(), 0)
  claim capped_crossings(schedule, count, cycles) == schedule.crossings(count)
  decreases count

  if 0 < count <= schedule.period() { cap_is_not_reached(schedule, count - 1, cycles) }
}

proof fn waiting_is_crossings(schedule: Schedule, from: Int, tick: Int) {
  require schedule.is_sound(), schedule.is_long_before(from, tick)
  claim schedule.waiting(from, tick, tick) == schedule.crossings(schedule.period())

  // This start of a cycle is long before both the given tick and tick 0.
  cycles = max(max(-from, tick - from), 0)
  start = -cycles * schedule.period()
  earlier_items_have_left(schedule, start, from, tick)
  waiting_is_steady(schedule, start, min(tick, 0), max(tick, 0))
  count_cycles(schedule, cycles)
  cap_is_not_reached(schedule, schedule.period(), cycles)
}
