// Lemmas about sums whose terms come in another order.

part of reorder

proof fn same_members_sum_alike(a: [Int], b: [Int], value: fn(Int) -> Int) {
  require a.size == b.size, a.all_distinct(member => member), every member in a { b.has(member) }
  claim a.sum(value) == b.sum(value)
  decreases a.size

  if a.last() is some(last) and b.find(last) is some(at) {
    rest = a[..a.size - 1]
    same_members_sum_alike(rest, b.without(at), value)
  }
}

// Each phase is landed in once, so a sum over the landings is a sum over the phases.
proof fn landings_sum_alike(shifts: [Int], value: fn(Int) -> Int) {
  require is_collision_free(shifts)

  spec phases = range_list(0, shifts.size)
  claim phases.sum(item => value(landing(shifts, item))) == phases.sum(value)

  landings = phases.map(item => landing(shifts, item))
  prove every member in landings { phases[member] == member }
  same_members_sum_alike(landings, phases, value)
}

proof fn turned_phases_sum_alike(period: Int, amount: Int) {
  require period > 0

  spec phases = range_list(0, period)
  claim phases.sum(phase => phase_of(phase + amount, period)) == phases.sum(phase => phase)

  turned = phases.map(phase => phase_of(phase + amount, period))
  prove every member in turned { phases[member] == member }
  same_members_sum_alike(turned, phases, phase => phase)
}
