// What it takes to run a pattern on a live stream.
//
// One item arrives on each tick, so item `i` arrives at tick `i`. Under a delay, it leaves at tick
// `destination(i) + delay`.

part of reorder

// Returns the smallest delay under which no item leaves before it arrives. It's never negative, so
// it's 0 for a pattern that moves no item earlier.
pub fn Pattern.delay(self) -> Int {
  claim 0 <= result <= max_shift
  claim every shift in @shifts { shift + result >= 0 }
  claim result == 0 or any shift in @shifts { shift + result == 0 }

  var delay = 0
  for shift in @shifts { delay = max(delay, -shift) }
  delay
}

// Returns the pattern with its delay added to every shift, so that an item's destination is the
// tick at which it leaves.
pub fn Pattern.runnable(self) -> Pattern fails Problem {
  claim if succeeds {
    every position: Int {
      moved(result.shifts, position) == moved(@shifts, position) + @delay()
    }
  }

  claim if fails Problem.shift_too_large(item) {
    moved(@shifts, item) + @delay() - item > max_shift
  }

  claim succeeds or fails Problem.shift_too_large(_)
  claim fails == any shift in @shifts { shift + @delay() > max_shift }

  @then(Pattern { shifts: [@delay()] })
}

// When each item of a stream leaves, under a pattern and its delay. It exists only in proofs.
pub spec data Schedule { shifts: List<Int>, delay: Int }

pub spec fn Pattern.schedule(self) -> Schedule { Schedule { shifts: @shifts, delay: @delay() } }

// The tick at which an item leaves, given the tick at which it arrives.
pub spec fn Schedule.due(self, arrival: Int) -> Int { moved(@shifts, arrival) + @delay }

// Whatever leaves `sender` and goes straight into this schedule comes out in its first order, and
// this schedule's delay after it first arrived.
pub spec fn Schedule.undoes(self, sender: Schedule) -> Bool {
  every tick: Int {
    @due(sender.due(tick)) == tick + @delay and sender.due(@due(tick) - @delay) == tick
  }
}

// How many of the items in `from..to` are still there at the start of a tick.
spec fn waiting(shifts: [Int], delay: Int, from: Int, to: Int, tick: Int) -> Int {
  decreases to - from

  if from >= to { return 0 }
  is_there = moved(shifts, from) + delay >= tick
  waiting(shifts, delay, from + 1, to, tick) + if is_there { 1 } else { 0 }
}

// Every item before `from` has left by the start of the tick.
spec fn is_long_before(shifts: [Int], delay: Int, from: Int, tick: Int) -> Bool {
  every shift in shifts { from + shift + delay <= tick }
}

// How many cycles begin while each of the first `count` items waits, added up.
spec fn crossings(shifts: [Int], delay: Int, count: Int) -> Int {
  if count <= 0 or count > shifts.size { return 0 }
  crossings(shifts, delay, count - 1) + (count - 1 + shifts[count - 1] + delay) / shifts.size
}

// Returns how many items are waiting between any two ticks, under the pattern's delay. For a
// juggler that's the number of balls.
pub fn Pattern.storage(self) -> Int {
  claim result == crossings(@shifts, @delay(), @period())

  // An item that waits across `n` starts of a cycle has `n` repeats waiting at each of them.
  delay = @delay()
  var total = 0
  for item, shift in @shifts {
    // This is the count that `storage_is_exact` shows to be the items waiting.
    invariant total == crossings(@shifts, delay, item)
    invariant 0 <= total and total * @period() <= item * (@period() + 2 * max_shift)

    total += (item + shift + delay) / @period()
  }

  total
}

// Returns the ticks from an item's entering the sender to its leaving the receiver that restores
// the stream. Every item takes as long as the one that waits longest in the sender.
pub fn Pattern.latency(self) -> Int {
  claim @shifts.max() == result - @delay()

  var furthest = @shifts[0]
  for shift in @shifts { furthest = max(furthest, shift) }
  furthest + @delay()
}

// Returns how many items are waiting between any two ticks in the receiver that restores the
// stream. This answers even if `Reorderer.undoing` would refuse the pattern.
pub fn Pattern.receiver_storage(self) -> Int {
  // One item enters the link on each tick and stays for the latency, at one end or the other.
  @latency() - @storage()
}

// Under the reported delay, no item of the stream leaves before it arrives.
pub proof fn delay_is_enough(pattern: Pattern, position: Int) {
  claim moved(pattern.shifts, position) + pattern.delay() >= position
}

// Under any smaller delay, some item would.
pub proof fn delay_is_least(pattern: Pattern, smaller: Int) {
  require 0 <= smaller < pattern.delay()
  claim any item in 0..pattern.period() { moved(pattern.shifts, item) + smaller < item }
}

// At the start of every tick, the items that have arrived and haven't left number exactly the
// reported storage.
pub proof fn storage_is_exact(pattern: Pattern, from: Int, tick: Int) {
  require is_long_before(pattern.shifts, pattern.delay(), from, tick)
  claim waiting(pattern.shifts, pattern.delay(), from, tick, tick) == pattern.storage()

  waiting_is_crossings(pattern.shifts, pattern.inverse().shifts, pattern.delay(), from, tick)
}
