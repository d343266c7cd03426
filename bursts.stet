// What bursts of errors do to the codewords of an error-correcting code.
//
// The stream is cut into codewords before it's reordered, so codeword `k` is the positions from
// `k * codeword_size` on. A burst is a run of ticks, and hits the items that leave on them.
//
// Each question here is answered in one of two ways, whichever is quicker: a codeword at a time, or
// in batches of codewords that overlap. schedule.stet says what the answers mean.

part of reorder

// How many items of a codeword its code can mend.
pub type Strength = Int where 0 <= it <= max_shift

// Which bursts a link survives: those up to some length, or all of them.
pub type Survived = up_to(Int) | every_burst

// The burst that begins at `first_tick` hits `hits` items of `codeword`.
pub data WorstBurst { hits: Int, codeword: Int, first_tick: Int }

// The codewords and the pattern repeat together after this many codewords. This doesn't call
// `period`, since an importer's `must not panic` would then reject `quiet_time`.
spec fn Pattern.is_cycle(self, codeword_size: Int, codewords: Int) -> Bool {
  codewords > 0
    and codewords * codeword_size <= max_shift
    and codewords * codeword_size % @shifts.size == 0
}

// Whether the least common multiple of the period and the codeword's size is over either limit.
spec fn Pattern.is_cycle_too_long(self, codeword_size: Length, max_period: Int) -> Bool {
  @period() * (codeword_size / @period().gcd(codeword_size)) > min(max_period, max_shift)
}

// Returns how many codewords go by before they and the pattern repeat together.
fn Pattern.codewords_in_cycle(self, codeword_size: Length, max_period: Int) -> Int fails Problem {
  claim if succeeds { @is_cycle(codeword_size, result) }
  claim fails == @is_cycle_too_long(codeword_size, max_period)
  claim succeeds or fails Problem.period_too_long(_)

  limit = min(max_period, max_shift)
  items = common_period(@period(), codeword_size, limit) else fail :period_too_long(limit)
  items / codeword_size
}

// Batches are quicker once each item is in about this many codewords.
const least_overlap = 32

fn Pattern.is_worth_batching(self, codeword_size: Length, codewords: Int) -> Bool {
  proved require 0 <= codewords * codeword_size <= max_shift

  codewords * codeword_size / least_overlap > @period() + codeword_size
}

// Returns the most items of one codeword that a burst of this length can hit, wherever it falls.
// The example is the lowest codeword, from 0, that can be hit so hard, and the earliest such burst
// that begins on one of its items. It's limited by `max_period` as `quiet_time` is.
pub fn Pattern.worst_burst(
  self,
  codeword_size: Length,
  length: Length,
  max_period: Int = max_shift,
) -> WorstBurst fails Problem {
  claim fails == @is_cycle_too_long(codeword_size, max_period)
  claim succeeds or fails Problem.period_too_long(_)
  claim if succeeds { @schedule().is_worst_burst(codeword_size, length, result) }

  // The example's first tick can be passed to `damage`.
  claim if succeeds { 0 <= result.first_tick <= max_position }

  codewords = @codewords_in_cycle(codeword_size, max_period)
  if @is_worth_batching(codeword_size, codewords) {
    @worst_burst_by_batches(codeword_size, codewords, length)
  } else {
    @worst_burst_by_codewords(codeword_size, codewords, length)
  }
}

// Returns the longest burst that never hits more than `mends` items of any codeword, wherever it
// falls. It's limited by `max_period` as `quiet_time` is.
pub fn Pattern.longest_burst_survived(
  self,
  codeword_size: Length,
  mends: Strength,
  max_period: Int = max_shift,
) -> Survived fails Problem {
  claim fails == @is_cycle_too_long(codeword_size, max_period)
  claim succeeds or fails Problem.period_too_long(_)
  claim if succeeds { (result is :every_burst) == (mends >= codeword_size) }
  claim if succeeds and result is :up_to(length) {
    @schedule().is_longest_burst(codeword_size, mends, length)
  }

  codewords = @codewords_in_cycle(codeword_size, max_period)

  // A codeword may be too long to list, so the answers that need no list come first.
  if mends >= codeword_size { return :every_burst }
  if mends == 0 {
    proof one_tick_hits(@schedule(), codeword_size)
    return :up_to(0)
  }

  if @is_worth_batching(codeword_size, codewords) {
    :up_to(@longest_burst_by_batches(codeword_size, codewords, mends))
  } else {
    :up_to(@longest_burst_by_codewords(codeword_size, codewords, mends))
  }
}

// Returns the fewest clean ticks between two bursts that ensure that no codeword is hit by both.
// That's the longest that any codeword takes from its first departure to its last.
//
// It's refused if the least common multiple of the codeword's size and the period is over
// `max_period`. The default is also the highest limit.
pub fn Pattern.quiet_time(self, codeword_size: Length, max_period: Int = max_shift) -> Int
    fails Problem {
  claim fails == @is_cycle_too_long(codeword_size, max_period)
  claim succeeds or fails Problem.period_too_long(_)
  claim if succeeds { @schedule().is_quiet_time(codeword_size, result) }

  codewords = @codewords_in_cycle(codeword_size, max_period)
  if @is_worth_batching(codeword_size, codewords) {
    @quiet_time_by_batches(codeword_size, codewords)
  } else {
    @quiet_time_by_codewords(codeword_size, codewords)
  }
}

// No codeword is hit by both of two bursts that have the quiet time between them.
pub proof fn quiet_time_is_enough(
  pattern: Pattern,
  codeword_size: Length,
  codeword: Int,
  early: Burst,
  late: Burst,
) {
  require Int.min_value() <= codeword <= Int.max_value()

  spec schedule = pattern.schedule()
  claim if pattern.quiet_time(codeword_size) returns quiet
      and early.clean_ticks_before(late) >= quiet {
    schedule.hits(codeword_size, codeword, early) == 0
      or schedule.hits(codeword_size, codeword, late) == 0
  }
}

// With fewer clean ticks between them, some two bursts do hit the same codeword.
pub proof fn quiet_time_is_least(pattern: Pattern, codeword_size: Length, clean: Int) {
  spec schedule = pattern.schedule()
  claim if pattern.quiet_time(codeword_size) returns quiet and 0 <= clean < quiet {
    any codeword: Int { schedule.can_hit_twice(codeword_size, codeword, clean) }
  }

  prove every codeword: Int {
    clean < 0
      or schedule.leaves_within(codeword_size, codeword, clean)
      or schedule.can_hit_twice(codeword_size, codeword, clean)
  } by {
    if clean >= 0 {
      wide_codeword_is_hit_twice(schedule, codeword_size, codeword, clean)
    }
  }
}
