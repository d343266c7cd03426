// What it takes to run a pattern on a live stream.
//
// One item arrives on each tick, so item `i` arrives at tick `i`. Under a delay, it leaves at tick
// `destination(i) + delay`.

part of reorder

// Returns the smallest delay under which no item leaves before it arrives. It's never negative, so
// it's 0 for a pattern that moves no item earlier.
pub fn Pattern.delay(self) -> Int {
  claim 0 <= result <= max_shift
  claim every shift in @shifts { shift + result >= 0 }
  claim result == 0 or any shift in @shifts { shift + result == 0 }

  var delay = 0
  for shift in @shifts { delay = max(delay, -shift) }
  delay
}

// Returns the pattern with its delay added to every shift, so that an item's destination is the
// tick at which it leaves.
pub fn Pattern.runnable(self) -> Pattern fails Problem {
  claim if succeeds {
    every position: Int {
      moved(result.shifts, position) == moved(@shifts, position) + @delay()
    }
  }

  claim if fails Problem.shift_too_large(item) {
    moved(@shifts, item) + @delay() - item > max_shift
  }

  claim succeeds or fails Problem.shift_too_large(_)

  @then(Pattern { shifts: [@delay()] })
}

// Under the reported delay, no item of the stream leaves before it arrives.
pub proof fn delay_is_enough(pattern: Pattern, position: Int) {
  claim moved(pattern.shifts, position) + pattern.delay() >= position
}

// Under any smaller delay, some item would.
pub proof fn delay_is_least(pattern: Pattern, smaller: Int) {
  require 0 <= smaller < pattern.delay()
  claim any item in 0..pattern.period() { moved(pattern.shifts, item) + smaller < item }

  prove every item in 0..pattern.period() {
    moved(pattern.shifts, item) == item + pattern.shifts[item]
  } by {
    phase_is_unique(item, pattern.period(), 0, item)
  }
}
