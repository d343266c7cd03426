// Answers the questions about bursts for one codeword.

part of reorder

// Returns the ticks from a codeword's first departure to its last.
fn Pattern.quiet_time_of_one_codeword(self, codeword_size: Length, codeword: Int) -> Int {
  proved require 0 <= codeword * codeword_size <= max_shift

  spec schedule = @schedule()
  claim schedule.leaves_within(codeword_size, codeword, result)
  claim not schedule.leaves_within(codeword_size, codeword, result - 1)

  start = codeword * codeword_size
  @extent_of_run(start, start + codeword_size).span()
}

// Returns the destinations of a codeword's items, in the order that they leave.
fn Pattern.leaving_order(self, codeword_size: Length, codeword: Int) -> List<Destination> {
  proved require 0 <= codeword * codeword_size <= max_shift
  claim result.size == codeword_size
  claim is_leaving_order(@schedule(), codeword, result)

  start = codeword * codeword_size
  var destinations =
    List<Destination>.filled_by(codeword_size, place => @destination(start + place))
  prove destinations == destinations_of(@schedule(), codeword_size, codeword)
  destinations.sort()
  destinations
}

// Returns the longest burst that never hits more than `mends` items of one codeword.
fn Pattern.longest_burst_of_one_codeword(
  self,
  codeword_size: Length,
  codeword: Int,
  mends: Strength,
) -> Int {
  proved require 0 <= codeword * codeword_size <= max_shift, mends < codeword_size
  claim result >= 0 and @schedule().hits_at_most(codeword_size, codeword, result, mends)
  claim not @schedule().hits_at_most(codeword_size, codeword, result + 1, mends)

  // A burst that begins on an item has to end before the one that leaves `mends` items later.
  order = @leaving_order(codeword_size, codeword)
  var longest = order[mends] - order[0]
  for at in 1..codeword_size - mends {
    invariant every done in 0..at { order[done + mends] - order[done] >= longest }
    invariant any done in 0..at { order[done + mends] - order[done] == longest }

    longest = min(longest, order[at + mends] - order[at])
  }

  proof spacing_limits_hits(@schedule(), codeword, order, longest, mends)
  proof spacing_limits_hits(@schedule(), codeword, order, longest + 1, mends)
  longest
}

// Returns the worst burst for one codeword. The delay is passed in, since finding it takes a pass
// over the whole period.
fn Pattern.worst_burst_of_one_codeword(
  self,
  codeword_size: Length,
  codeword: Int,
  length: Length,
  delay: Shift,
) -> WorstBurst {
  proved require 0 <= codeword * codeword_size <= max_shift, delay == @delay()
  claim result.codeword == codeword and 0 <= result.first_tick <= max_position
  claim @schedule().hits_at_most(codeword_size, codeword, length, result.hits)
  claim @schedule().is_earliest_example(codeword_size, length, result)

  order = @leaving_order(codeword_size, codeword)
  (start, hits) = densest_run(order, length)
  proof spacing_limits_hits(@schedule(), codeword, order, length, hits)
  worst = WorstBurst { hits, codeword, first_tick: order[start] + delay }
  proof densest_run_is_example(@schedule(), order, length, start, worst)
  worst
}

// Returns the start and the size of the first longest run of items that fit in `length` ticks.
fn densest_run(order: [Destination], length: Length) -> (Int, Int) {
  proved require order.size > 0, is_ascending(order)
  claim is_densest_run(order, length, result.0, result.1)

  var start = 0, size = 1, at = 0
  while at + size < order.size {
    // No item that's been passed begins a longer run, so `at` never has to go back.
    invariant every done in 0..at {
      done + size >= order.size or order[done + size] - order[done] >= length
    }

    decreases order.size - at - size

    // Only a longer run replaces the best so far, so the first wins a tie.
    if order[at + size] - order[at] < length {
      start = at
      size += 1
    } else {
      at += 1
    }
  }

  (start, size)
}
