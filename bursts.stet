// What bursts of errors do to the codewords of an error-correcting code.
//
// The stream is cut into codewords before it's reordered, so codeword `k` is the positions from
// `k * codeword_size` on. A burst is a run of ticks, and hits the items that leave on them.

part of reorder

// The items in a codeword or a frame, or the ticks in a burst.
pub type Length = Int where 1 <= it <= max_shift

// How many items of a codeword its code can mend.
pub type Strength = Int where 0 <= it <= max_shift

// Which bursts a link survives: those up to some length, or all of them.
pub type Survived = up_to(Int) | every_burst

// The burst that begins at `first_tick` hits `hits` items of `codeword`.
pub data WorstBurst { hits: Int, codeword: Int, first_tick: Int }

// Where an item goes, if its codeword starts in the first cycle. Two of these can be subtracted.
type Destination = Int where -max_shift <= it <= 3 * max_shift

// Whether the least common multiple of the period and the codeword's size is over either limit.
spec fn Pattern.is_cycle_too_long(self, codeword_size: Length, max_period: Int) -> Bool {
  @period() * (codeword_size / @period().gcd(codeword_size)) > min(max_period, max_shift)
}

// Returns how many codewords go by before they and the pattern repeat together.
fn Pattern.codewords_in_cycle(self, codeword_size: Length, max_period: Int) -> Int fails Problem {
  claim if succeeds { result > 0 and result * codeword_size <= max_shift }
  claim if succeeds { result * codeword_size % @period() == 0 }
  claim fails == @is_cycle_too_long(codeword_size, max_period)
  claim succeeds or fails Problem.period_too_long(_)

  limit = min(max_period, max_shift)
  items = common_period(@period(), codeword_size, limit) else fail :period_too_long(limit)
  items / codeword_size
}

// Returns the destinations of a codeword's items, in the order that they leave.
fn Pattern.leaving_order(self, codeword_size: Length, codeword: Int) -> List<Destination> {
  proved require 0 <= codeword * codeword_size <= max_shift
  claim result.size == codeword_size
  claim is_leaving_order(@schedule(), codeword, result)

  start = codeword * codeword_size
  var destinations =
    List<Destination>.filled_by(codeword_size, place => @destination(start + place))
  prove destinations == destinations_of(@schedule(), codeword_size, codeword)
  destinations.sort()
  destinations
}

// Returns the most items of one codeword that a burst of this length can hit, wherever it falls.
// The example is the lowest codeword, from 0, that can be hit so hard, and the earliest such burst
// that begins on one of its items. It's limited by `max_period` as `quiet_time` is.
pub fn Pattern.worst_burst(
  self,
  codeword_size: Length,
  length: Length,
  max_period: Int = max_shift,
) -> WorstBurst fails Problem {
  spec schedule = @schedule()
  claim fails == @is_cycle_too_long(codeword_size, max_period)
  claim succeeds or fails Problem.period_too_long(_)
  claim if succeeds {
    every codeword: Int {
      schedule.hits_at_most(codeword_size, codeword, length, result.hits)
    }
  }

  claim if succeeds {
    result.codeword >= 0 and schedule.is_earliest_example(codeword_size, length, result)
  }

  claim if succeeds {
    every lower in 0..result.codeword {
      schedule.hits_at_most(codeword_size, lower, length, result.hits - 1)
    }
  }

  // The example's first tick can be passed to `damage`.
  claim if succeeds { 0 <= result.first_tick <= max_position }

  codewords = @codewords_in_cycle(codeword_size, max_period)
  delay = @delay()
  if @is_worth_batching(codeword_size, codewords) {
    hardest = @hardest_hit_in_batches(codeword_size, codewords, length)
    return @worst_burst_on(codeword_size, hardest.codeword, length, delay)
  }

  var worst = @worst_burst_on(codeword_size, 0, length, delay)
  for codeword in 1..codewords {
    burst = @worst_burst_on(codeword_size, codeword, length, delay)
    if burst.hits > worst.hits { worst = burst }
  }

  prove every codeword: Int {
    schedule.hits_at_most(codeword_size, codeword, length, worst.hits)
  } by {
    hits_repeat(schedule, codeword_size, codewords, codeword, length, worst.hits)
  }

  worst
}

// Returns the worst burst for one codeword. The delay is passed in, since finding it takes a pass
// over the whole period.
fn Pattern.worst_burst_on(
  self,
  codeword_size: Length,
  codeword: Int,
  length: Length,
  delay: Shift,
) -> WorstBurst {
  proved require 0 <= codeword * codeword_size <= max_shift, delay == @delay()
  claim result.codeword == codeword and 0 <= result.first_tick <= max_position
  claim @schedule().hits_at_most(codeword_size, codeword, length, result.hits)
  claim @schedule().is_earliest_example(codeword_size, length, result)

  order = @leaving_order(codeword_size, codeword)
  (start, hits) = densest_run(order, length)
  proof spacing_limits_hits(@schedule(), codeword, order, length, hits)
  worst = WorstBurst { hits, codeword, first_tick: order[start] + delay }
  proof densest_run_is_example(@schedule(), order, length, start, worst)
  worst
}

// Returns the start and the size of the first longest run of items that fit in `length` ticks.
fn densest_run(order: [Destination], length: Length) -> (Int, Int) {
  proved require order.size > 0, is_ascending(order)
  claim is_densest_run(order, length, result.0, result.1)

  var start = 0, size = 1, at = 0
  while at + size < order.size {
    // No item that's been passed begins a longer run, so `at` never has to go back.
    invariant every done in 0..at {
      done + size >= order.size or order[done + size] - order[done] >= length
    }

    decreases order.size - at - size

    // Only a longer run replaces the best so far, so the first wins a tie.
    if order[at + size] - order[at] < length {
      start = at
      size += 1
    } else {
      at += 1
    }
  }

  (start, size)
}

// Returns the longest burst that never hits more than `mends` items of any codeword, wherever it
// falls. It's limited by `max_period` as `quiet_time` is.
pub fn Pattern.longest_burst_survived(
  self,
  codeword_size: Length,
  mends: Strength,
  max_period: Int = max_shift,
) -> Survived fails Problem {
  spec schedule = @schedule()
  claim fails == @is_cycle_too_long(codeword_size, max_period)
  claim succeeds or fails Problem.period_too_long(_)
  claim if succeeds { (result is :every_burst) == (mends >= codeword_size) }
  claim if succeeds and result is :up_to(length) {
    length >= 0 and every codeword: Int {
      schedule.hits_at_most(codeword_size, codeword, length, mends)
    }
  }

  claim if succeeds and result is :up_to(length) {
    any codeword: Int {
      not schedule.hits_at_most(codeword_size, codeword, length + 1, mends)
    }
  }

  codewords = @codewords_in_cycle(codeword_size, max_period)

  // A codeword may be too long to list, so the answers that need no list come first.
  if mends >= codeword_size { return :every_burst }
  if mends == 0 {
    proof one_tick_hits(schedule, codeword_size)
    return :up_to(0)
  }

  if @is_worth_batching(codeword_size, codewords) {
    return :up_to(@longest_burst_in_batches(codeword_size, codewords, mends))
  }

  var longest = @longest_burst_on(codeword_size, 0, mends)
  for codeword in 1..codewords {
    longest = min(longest, @longest_burst_on(codeword_size, codeword, mends))
  }

  prove every codeword: Int {
    schedule.hits_at_most(codeword_size, codeword, longest, mends)
  } by {
    hits_repeat(schedule, codeword_size, codewords, codeword, longest, mends)
  }

  :up_to(longest)
}

// Returns the longest burst that never hits more than `mends` items of one codeword.
fn Pattern.longest_burst_on(self, codeword_size: Length, codeword: Int, mends: Strength) -> Int {
  proved require 0 <= codeword * codeword_size <= max_shift, mends < codeword_size
  claim result >= 0 and @schedule().hits_at_most(codeword_size, codeword, result, mends)
  claim not @schedule().hits_at_most(codeword_size, codeword, result + 1, mends)

  // A burst that begins on an item has to end before the one that leaves `mends` items later.
  order = @leaving_order(codeword_size, codeword)
  var longest = order[mends] - order[0]
  for at in 1..codeword_size - mends {
    invariant every done in 0..at { order[done + mends] - order[done] >= longest }
    invariant any done in 0..at { order[done + mends] - order[done] == longest }

    longest = min(longest, order[at + mends] - order[at])
  }

  proof spacing_limits_hits(@schedule(), codeword, order, longest, mends)
  proof spacing_limits_hits(@schedule(), codeword, order, longest + 1, mends)
  longest
}

// Returns the fewest clean ticks between two bursts that ensure that no codeword is hit by both.
// That's the longest that any codeword takes from its first departure to its last.
//
// It's refused if the least common multiple of the codeword's size and the period is over
// `max_period`. The default is also the highest limit.
pub fn Pattern.quiet_time(self, codeword_size: Length, max_period: Int = max_shift) -> Int
    fails Problem {
  spec schedule = @schedule()
  claim fails == @is_cycle_too_long(codeword_size, max_period)
  claim succeeds or fails Problem.period_too_long(_)
  claim if succeeds {
    every codeword: Int { schedule.leaves_within(codeword_size, codeword, result) }
  }

  claim if succeeds {
    any codeword: Int {
      not schedule.leaves_within(codeword_size, codeword, result - 1)
    }
  }

  codewords = @codewords_in_cycle(codeword_size, max_period)
  if @is_worth_batching(codeword_size, codewords) {
    return @quiet_time_in_batches(codeword_size, codewords)
  }

  var widest = @span(codeword_size, 0)
  for codeword in 1..codewords {
    invariant every done in 0..codeword { schedule.leaves_within(codeword_size, done, widest) }

    widest = max(widest, @span(codeword_size, codeword))
  }

  prove every codeword: Int { schedule.leaves_within(codeword_size, codeword, widest) } by {
    codeword_repeats(schedule, codeword_size, codewords, codeword)
  }

  widest
}

// Returns the ticks from a codeword's first departure to its last.
fn Pattern.span(self, codeword_size: Length, codeword: Int) -> Int {
  proved require 0 <= codeword * codeword_size <= max_shift

  spec schedule = @schedule()
  claim schedule.leaves_within(codeword_size, codeword, result)
  claim not schedule.leaves_within(codeword_size, codeword, result - 1)

  start = codeword * codeword_size
  var first = @destination(start), last = first
  for place in 1..codeword_size {
    invariant every done in 0..place {
      first <= schedule.leaves(codeword_size, codeword, done) - schedule.delay <= last
    }

    invariant any done in 0..place {
      schedule.leaves(codeword_size, codeword, done) - schedule.delay == first
    }

    invariant any done in 0..place {
      schedule.leaves(codeword_size, codeword, done) - schedule.delay == last
    }

    destination = @destination(start + place)
    first = min(first, destination)
    last = max(last, destination)
  }

  last - first
}

// No codeword is hit by both of two bursts that have the quiet time between them.
pub proof fn quiet_time_is_enough(
  pattern: Pattern,
  codeword_size: Length,
  codeword: Int,
  early: Burst,
  late: Burst,
) {
  require Int.min_value() <= codeword <= Int.max_value()

  spec schedule = pattern.schedule()
  claim if pattern.quiet_time(codeword_size) returns quiet
      and early.clean_ticks_before(late) >= quiet {
    schedule.hits(codeword_size, codeword, early) == 0
      or schedule.hits(codeword_size, codeword, late) == 0
  }
}

// With fewer clean ticks between them, some two bursts do hit the same codeword.
pub proof fn quiet_time_is_least(pattern: Pattern, codeword_size: Length, clean: Int) {
  spec schedule = pattern.schedule()
  claim if pattern.quiet_time(codeword_size) returns quiet and 0 <= clean < quiet {
    any codeword: Int { schedule.can_hit_twice(codeword_size, codeword, clean) }
  }

  prove every codeword: Int {
    clean < 0
      or schedule.leaves_within(codeword_size, codeword, clean)
      or schedule.can_hit_twice(codeword_size, codeword, clean)
  } by {
    if clean >= 0 {
      wide_codeword_is_hit_twice(schedule, codeword_size, codeword, clean)
    }
  }
}
