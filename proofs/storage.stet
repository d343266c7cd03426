// Why the items that are waiting always number `crossings`: one arrives and one leaves on each
// tick, so their number never changes, and at tick 0 they can be counted a cycle at a time.

part of reorder

spec fn can_run(shifts: [Int], inverse: [Int], delay: Int) -> Bool {
  shifts.size > 0
    and is_collision_free(shifts)
    and is_inverse(shifts, inverse)
    and every shift in shifts { shift + delay >= 0 }
}

proof fn earlier_items_have_left(shifts: [Int], delay: Int, earlier: Int, from: Int, tick: Int) {
  require shifts.size > 0, earlier <= from <= tick, is_long_before(shifts, delay, from, tick)
  claim waiting(shifts, delay, earlier, tick, tick) == waiting(shifts, delay, from, tick, tick)
  decreases from - earlier

  if earlier < from {
    earlier_items_have_left(shifts, delay, earlier + 1, from, tick)
  }
}

proof fn one_arrives(shifts: [Int], delay: Int, from: Int, tick: Int) {
  require from <= tick, moved(shifts, tick) + delay >= tick
  claim waiting(shifts, delay, from, tick + 1, tick) == waiting(shifts, delay, from, tick, tick) + 1
  decreases tick - from

  if from < tick { one_arrives(shifts, delay, from + 1, tick) }
}

proof fn one_leaves(shifts: [Int], delay: Int, from: Int, to: Int, leaver: Int) {
  require shifts.size > 0, is_collision_free(shifts)

  spec tick = moved(shifts, leaver) + delay
  claim waiting(shifts, delay, from, to, tick)
    == waiting(shifts, delay, from, to, tick + 1) + if from <= leaver < to { 1 } else { 0 }

  decreases to - from

  if from < to {
    one_leaves(shifts, delay, from + 1, to, leaver)
    if from != leaver { stays_apart(shifts, from, leaver) }
  }
}

proof fn waiting_is_steady(
  shifts: [Int],
  inverse: [Int],
  delay: Int,
  from: Int,
  tick: Int,
  later: Int,
) {
  require can_run(shifts, inverse, delay), is_long_before(shifts, delay, from, tick), tick <= later
  claim waiting(shifts, delay, from, later, later) == waiting(shifts, delay, from, tick, tick)
  decreases later - tick

  if tick < later {
    leaver = moved(inverse, tick - delay)
    back_and_there(shifts, inverse, tick - delay)
    one_arrives(shifts, delay, from, tick)
    one_leaves(shifts, delay, from, tick + 1, leaver)
    waiting_is_steady(shifts, inverse, delay, from, tick + 1, later)
  }
}

// This is `crossings`, with no item counted more than `limit` times.
spec fn capped_crossings(shifts: [Int], delay: Int, count: Int, limit: Int) -> Int {
  if count <= 0 or count > shifts.size { return 0 }
  capped_crossings(shifts, delay, count - 1, limit)
    + min((count - 1 + shifts[count - 1] + delay) / shifts.size, limit)
}

// Going back one more cycle finds one more repeat of each item that waits for long enough.
proof fn count_one_cycle(shifts: [Int], delay: Int, cycles: Int, count: Int) {
  require cycles > 0, 0 <= count <= shifts.size, every shift in shifts { shift + delay >= 0 }

  spec start = -cycles * shifts.size
  claim waiting(shifts, delay, start, 0, 0) - waiting(shifts, delay, start + count, 0, 0)
    == capped_crossings(shifts, delay, count, cycles)
      - capped_crossings(shifts, delay, count, cycles - 1)

  decreases count

  if count > 0 {
    item = count - 1
    count_one_cycle(shifts, delay, cycles, item)
  }
}

proof fn count_cycles(shifts: [Int], delay: Int, cycles: Int) {
  require cycles >= 0, shifts.size > 0, every shift in shifts { shift + delay >= 0 }
  claim waiting(shifts, delay, -cycles * shifts.size, 0, 0)
    == capped_crossings(shifts, delay, shifts.size, cycles)
  decreases cycles

  if cycles > 0 {
    count_cycles(shifts, delay, cycles - 1)
    count_one_cycle(shifts, delay, cycles, shifts.size)
  }
}

proof fn cap_is_not_reached(shifts: [Int], delay: Int, count: Int, cycles: Int) {
  require every shift in shifts { shift + delay >= 0 }
  require is_long_before(shifts, delay, -cycles * shifts.size, 0)
  claim capped_crossings(shifts, delay, count, cycles) == crossings(shifts, delay, count)
  decreases count

  if 0 < count <= shifts.size { cap_is_not_reached(shifts, delay, count - 1, cycles) }
}

proof fn waiting_is_crossings(shifts: [Int], inverse: [Int], delay: Int, from: Int, tick: Int) {
  require can_run(shifts, inverse, delay), is_long_before(shifts, delay, from, tick)
  claim waiting(shifts, delay, from, tick, tick) == crossings(shifts, delay, shifts.size)

  // This start of a cycle is long before both the given tick and tick 0.
  cycles = max(max(-from, tick - from), 0)
  start = -cycles * shifts.size
  earlier_items_have_left(shifts, delay, start, from, tick)
  waiting_is_steady(shifts, inverse, delay, start, min(tick, 0), max(tick, 0))
  count_cycles(shifts, delay, cycles)
  cap_is_not_reached(shifts, delay, shifts.size, cycles)
}
