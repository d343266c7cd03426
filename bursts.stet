// What bursts of errors do to the codewords of an error-correcting code.
//
// The stream is cut into codewords before it's reordered, so codeword `k` is the positions from
// `k * codeword_size` on. A burst is a run of ticks, and hits the items that leave on them.

part of reorder

// The items in a codeword, or the ticks in a burst.
pub type Length = Int where 1 <= it <= max_shift

// How many items of a codeword its code can mend.
pub type Strength = Int where 0 <= it <= max_shift

// Which bursts a link survives: those up to some length, or all of them.
pub type Survived = up_to(Int) | every_burst

// The burst that begins at `first_tick` hits `hits` items of `codeword`.
pub data WorstBurst { hits: Int, codeword: Int, first_tick: Int }

// Returns how many codewords go by before they and the pattern repeat together.
fn Pattern.codewords_in_cycle(self, codeword_size: Length, max_period: Int) -> Int fails Problem {
  claim if succeeds { result > 0 and result * codeword_size <= max_shift }

  limit = min(max_period, max_shift)
  items = common_period(@period(), codeword_size, limit) else fail :period_too_long(limit)
  items / codeword_size
}

// Returns the destinations of a codeword's items, in the order that they leave.
fn Pattern.leaving_order(self, codeword_size: Length, codeword: Int) -> List<Int> {
  proved require 0 <= codeword * codeword_size <= max_shift

  start = codeword * codeword_size
  var destinations = List.filled_by(codeword_size, place => @destination(start + place))
  destinations.sort()
  destinations
}

// Returns the most items of one codeword that a burst of this length can hit, wherever it falls.
// The example is the lowest codeword, from 0, that can be hit so hard, and the earliest such burst
// that begins on one of its items. It's limited by `max_period` as `quiet_time` is.
pub fn Pattern.worst_burst(
  self,
  codeword_size: Length,
  length: Length,
  max_period: Int = max_shift,
) -> WorstBurst fails Problem {
  codewords = @codewords_in_cycle(codeword_size, max_period)
  delay = @delay()
  var worst = WorstBurst { hits: 0, codeword: 0, first_tick: 0 }
  for codeword in 0..codewords {
    destinations = @leaving_order(codeword_size, codeword)
    for at, first in destinations {
      // Only a burst that hits one more item replaces the worst so far, so the earliest wins a tie.
      while at + worst.hits < codeword_size and destinations[at + worst.hits] - first < length {
        worst = WorstBurst { hits: worst.hits + 1, codeword, first_tick: first + delay }
      }
    }
  }

  worst
}

// Returns the longest burst that never hits more than `mends` items of any codeword, wherever it
// falls. It's limited by `max_period` as `quiet_time` is.
pub fn Pattern.longest_burst_survived(
  self,
  codeword_size: Length,
  mends: Strength,
  max_period: Int = max_shift,
) -> Survived fails Problem {
  codewords = @codewords_in_cycle(codeword_size, max_period)

  // A codeword may be too long to list, so the answers that need no list come first.
  if mends >= codeword_size { return :every_burst }
  if mends == 0 { return :up_to(0) }

  // A burst that begins on an item has to end before the one that leaves `mends` items later.
  var longest = Int.max_value()
  for codeword in 0..codewords {
    destinations = @leaving_order(codeword_size, codeword)
    for at in 0..codeword_size - mends {
      longest = min(longest, destinations[at + mends] - destinations[at])
    }
  }

  :up_to(longest)
}

// Returns the fewest clean ticks between two bursts that ensure that no codeword is hit by both.
// That's the longest that any codeword takes from its first departure to its last.
//
// This works through the least common multiple of the codeword's size and the period, and is
// refused if that's over `max_period`. The default is also the highest limit.
pub fn Pattern.quiet_time(self, codeword_size: Length, max_period: Int = max_shift) -> Int
    fails Problem {
  var widest = 0
  for codeword in 0..@codewords_in_cycle(codeword_size, max_period) {
    widest = max(widest, @span(codeword_size, codeword))
  }

  widest
}

// Returns the ticks from a codeword's first departure to its last.
fn Pattern.span(self, codeword_size: Length, codeword: Int) -> Int {
  proved require 0 <= codeword * codeword_size <= max_shift

  start = codeword * codeword_size
  var first = @destination(start), last = first
  for item in start + 1..start + codeword_size {
    destination = @destination(item)
    first = min(first, destination)
    last = max(last, destination)
  }

  last - first
}
