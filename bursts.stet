// What bursts of errors do to the codewords of an error-correcting code.
//
// The stream is cut into codewords before it's reordered, so codeword `k` is the positions from
// `k * codeword_size` on. A burst is a run of ticks, and hits the items that leave on them.

part of reorder

// The items in a codeword, or the ticks in a burst.
pub type Length = Int where 1 <= it <= max_shift

// Returns how many codewords go by before they and the pattern repeat together.
fn Pattern.codewords_in_cycle(self, codeword_size: Length, max_period: Int) -> Int fails Problem {
  limit = min(max_period, max_shift)
  items = common_period(@period(), codeword_size, limit) else fail :period_too_long(limit)
  items / codeword_size
}

// Returns the fewest clean ticks between two bursts that ensure that no codeword is hit by both.
// That's the longest that any codeword takes from its first departure to its last.
//
// This works through the least common multiple of the codeword's size and the period, and is
// refused if that's over `max_period`. The default is also the highest limit.
pub fn Pattern.quiet_time(self, codeword_size: Length, max_period: Int = max_shift) -> Int
    fails Problem {
  var widest = 0
  for codeword in 0..@codewords_in_cycle(codeword_size, max_period) {
    widest = max(widest, @span(codeword_size, codeword))
  }

  widest
}

// Returns the ticks from a codeword's first departure to its last.
fn Pattern.span(self, codeword_size: Length, codeword: Int) -> Int {
  start = codeword * codeword_size
  var first = @destination(start), last = first
  for item in start + 1..start + codeword_size {
    destination = @destination(item)
    first = min(first, destination)
    last = max(last, destination)
  }

  last - first
}
