// What it takes to run a pattern on a live stream.
//
// One item arrives on each tick, so item `i` arrives at tick `i`. Under a delay, it leaves at tick
// `destination(i) + delay`.

part of reorder

// Returns the smallest delay under which no item leaves before it arrives. It's never negative, so
// it's 0 for a pattern that moves no item earlier.
pub fn Pattern.delay(self) -> Int {
  claim 0 <= result <= max_shift
  claim every shift in @shifts { shift + result >= 0 }
  claim result == 0 or any shift in @shifts { shift + result == 0 }

  var delay = 0
  for shift in @shifts { delay = max(delay, -shift) }
  delay
}

// Returns the pattern with its delay added to every shift, so that an item's destination is the
// tick at which it leaves.
pub fn Pattern.runnable(self) -> Pattern fails Problem {
  claim if succeeds {
    every position: Int {
      moved(result.shifts, position) == moved(@shifts, position) + @delay()
    }
  }

  claim if fails Problem.shift_too_large(item) {
    moved(@shifts, item) + @delay() - item > max_shift
  }

  claim succeeds or fails Problem.shift_too_large(_)
  claim fails == any shift in @shifts { shift + @delay() > max_shift }

  @then(Pattern { shifts: [@delay()] })
}

// Returns how many items are waiting between any two ticks, under the pattern's delay. For a
// juggler that's the number of balls.
pub fn Pattern.storage(self) -> Int {
  spec schedule = @schedule()
  claim result == schedule.crossings(@period())

  // An item that waits across `n` starts of a cycle has `n` repeats waiting at each of them.
  delay = @delay()
  var total = 0
  for item, shift in @shifts {
    // This is the count that `storage_is_exact` shows to be the items waiting.
    invariant total == schedule.crossings(item)
    invariant 0 <= total and total * @period() <= item * (@period() + 2 * max_shift)

    total += (item + shift + delay) / @period()
  }

  total
}

// Returns the ticks from an item's entering the sender to its leaving the receiver that restores
// the stream. Every item takes as long as the one that waits longest in the sender.
pub fn Pattern.latency(self) -> Int {
  claim @shifts.max() == result - @delay()

  var furthest = @shifts[0]
  for shift in @shifts { furthest = max(furthest, shift) }
  furthest + @delay()
}

// Returns how many items are waiting between any two ticks in the receiver that restores the
// stream. This answers even if `Reorderer.undoing` would refuse the pattern.
pub fn Pattern.receiver_storage(self) -> Int {
  // One item enters the link on each tick and stays for the latency, at one end or the other.
  @latency() - @storage()
}

// Under the reported delay, no item of the stream leaves before it arrives.
pub proof fn delay_is_enough(pattern: Pattern, position: Int) {
  claim moved(pattern.shifts, position) + pattern.delay() >= position
}

// Under any smaller delay, some item would.
pub proof fn delay_is_least(pattern: Pattern, smaller: Int) {
  require 0 <= smaller < pattern.delay()
  claim any item in 0..pattern.period() { moved(pattern.shifts, item) + smaller < item }
}

// At the start of every tick, the items that have arrived and haven't left number exactly the
// reported storage.
pub proof fn storage_is_exact(pattern: Pattern, from: Int, tick: Int) {
  require pattern.schedule().is_long_before(from, tick)
  claim pattern.schedule().waiting(from, tick, tick) == pattern.storage()

  waiting_is_crossings(pattern.schedule(), from, tick)
}
