// Runs a pattern on a live stream, in exactly the storage that it reports.

part of reorder

// This is a spec type because a plain list in a `ProofOnly` has to be shown to hold items of
// limited size, which the prover can't do for texts.
spec data History<T: Exact> { items: List<T?> }

pub type Reorderer<T: Owned> {
  slots: List<T?>,
  rotations: List<Rotation>,
  phase: Size,
  held: Int,

  // These exist only in proofs. `layout` has the rotations as they were before the first tick.
  pub readonly schedule: ProofOnly<Schedule>,
  history: ProofOnly<History<T>>,
  layout: ProofOnly<List<Rotation>>,
} where phase < rotations.size
  claim is_layout(@schedule, @layout, @slots.size)
  claim @phase == phase_of(@given().size, @schedule.period())
  claim have_turned(@layout, @rotations, @given().size)
  claim holds_waiting_items(@schedule, @layout, @slots, @given())
  claim @held == @slots.count(slot => slot is not none)
  claim @held == still_to_leave(@schedule, @given(), @given().size)

// The item or gap that went in on each tick so far.
pub spec fn Reorderer.given(self) -> [T?] { @history.items }

// Makes a reorderer that gives out the item of tick `i` at tick `destination(i) + delay()`. The
// first tick is 0. This allocates all `pattern.storage()` slots at once.
pub fn Reorderer.new(pattern: Pattern) -> Reorderer<T> {
  claim never panics
  claim terminates
  claim result.slots.size == pattern.storage()
  claim result.schedule == pattern.schedule() and result.given().size == 0

  storage = pattern.storage()
  var slots = List<T?>()
  slots.reserve(storage)
  for _ in 0..storage { slots.push(none) }
  rotations = share_out(pattern, slots.size)
  Reorderer {
    schedule: proof_only(pattern.schedule()),
    history: proof_only(History<T> { items: [] }),
    layout: proof_only(rotations),
    slots,
    rotations,
    phase: 0,
    held: 0,
  }
}

// Makes a reorderer that restores the order of what `Reorderer.new(pattern)` gives out, if it gets
// each of that one's results in turn, gaps included. That isn't `Reorderer.new(pattern.inverse())`,
// since the first one's delay puts the stream out of step with the cycle.
//
// This receiver takes exactly one tick for each of the sender's. If either has been drained alone,
// make both anew.
pub fn Reorderer.undoing(pattern: Pattern) -> Reorderer<T> fails Problem {
  claim if succeeds {
    result.schedule.undoes(pattern.schedule()) and result.given().size == 0
  }

  claim if succeeds { result.slots.size == pattern.runnable().inverse().storage() }
  claim if succeeds {
    result.schedule.delay == pattern.latency() and result.slots.size == pattern.receiver_storage()
  }

  claim fails == any shift in pattern.shifts { shift + pattern.delay() > max_shift }
  claim succeeds or fails Problem.shift_too_large(_)

  runnable = pattern.runnable()
  proof inverse_undoes_schedule(pattern, runnable)
  proof inverse_delay_is_longest_wait(pattern, runnable)
  proof storages_add_up(pattern, runnable)
  Reorderer<T>.new(runnable.inverse())
}

// Runs one tick. Takes the item that arrives, and returns the one that leaves. None is a gap, which
// moves as an item would, and the stream before the first tick is all gaps.
pub fn Reorderer.step(edit self, take item: T?) -> T? {
  spec tick = (old self).given().size
  claim never panics
  claim identical(@given(), (old self).given() + [old item])
  claim @schedule == old @schedule and @slots.size == old @slots.size

  // The item that's due comes out, and nothing else does.
  claim every arrival in 0..=tick {
    if @schedule.due(arrival) == tick { identical(result, @given()[arrival]) }
  }

  claim result is none or any arrival in 0..=tick { @schedule.due(arrival) == tick }

  proof next_slot_is_ready(@schedule, @layout, @rotations, @slots.size, tick)
  proof due_item_is_in_slot(@schedule, @layout, @slots, @given())
  proof one_comes_and_one_goes(@schedule, @given(), item)
  @history = proof_only(History<T> { items: @history.items + [item] })

  edit rotation = @rotations[@phase]
  @phase = if @phase + 1 == @rotations.size { 0 } else { @phase + 1 }
  var leaving = item
  if rotation.start < rotation.end {
    rotation.above =
      (if rotation.above > rotation.start { rotation.above } else { rotation.end }) - 1

    // The claims rule this panic out. A plain index won't do, since an importer's release checks
    // the guards of generic code without those claims.
    edit slot = @slots.get(rotation.above) else panic("a rotation stays inside its orbit's slots")
    if leaving is not none { @held += 1 }
    if slot is not none { @held -= 1 }
    swap(edit slot, edit leaving)
  }

  proof phase_moves_on(tick, @schedule.period())
  proof rotations_turn(@layout, old @rotations, @rotations, tick)
  proof slots_stay_right(@schedule, @layout, old @slots, @slots, (old self).given(), old item)
  leaving
}

// Says whether every item has left. To end a stream, give the sender gaps, and the receiver each of
// its results, until both are empty. The receiver takes exactly one tick for each of the sender's.
// If either has been drained alone, make both anew, or what follows can be garbled with no report.
pub fn Reorderer.is_empty(self) -> Bool {
  claim result
    == every arrival, item in @given() { item is none or @schedule.due(arrival) < @given().size }

  proof none_to_leave(@schedule, @given(), @given().size)
  @held == 0
}
