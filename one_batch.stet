// Answers the questions about bursts for one batch, in one pass over the items of its codewords.

part of reorder

// The codewords that start in a run of phases. The one at `index` starts in phase `first + index`,
// and is `no_codeword` if none does.
data Batch { first: Size, codewords: List<Entry> }

// An item of a batch, whose `offset` is counted from the batch's first phase.
data Departure { offset: Size, destination: Destination }

// Returns the longest span of a batch's codewords, or 0 if it has none. Each is a head, which ends
// at the item that they all share, and a tail, which begins there.
fn Pattern.quiet_time_of_one_batch(self, batch: Batch, codeword_size: Length) -> Int {
  proved require 1 <= batch.codewords.size <= codeword_size
  claim every index, codeword in batch.codewords {
    codeword == no_codeword or run_is_within(@shifts, batch.first + index, codeword_size, result)
  }

  claim result == 0 or any index, codeword in batch.codewords {
    codeword != no_codeword
      and not run_is_within(@shifts, batch.first + index, codeword_size, result - 1)
  }

  width = batch.codewords.size
  pivot = batch.first + width - 1
  var heads = List.filled(width, @extent_of_item(pivot))
  for index in reverse 0..width - 1 {
    invariant every done in index..width {
      is_extent(@shifts, batch.first + done, pivot + 1, heads[done])
    }

    heads[index] = @extent_of_item(batch.first + index).joined(heads[index + 1])
  }

  // Each tail is one item longer than the last, and this is one short of the first.
  var tail = @extent_of_run(pivot, max(batch.first + codeword_size - 1, pivot + 1)), widest = 0
  for index, codeword in batch.codewords {
    invariant is_extent(
      @shifts,
      pivot,
      max(batch.first + index + codeword_size - 1, pivot + 1),
      tail,
    )
    invariant every done in 0..index {
      batch.codewords[done] == no_codeword
        or run_is_within(@shifts, batch.first + done, codeword_size, widest)
    }

    // Some codeword so far takes just this long.
    invariant widest == 0 or any done in 0..index {
      batch.codewords[done] != no_codeword
        and not run_is_within(@shifts, batch.first + done, codeword_size, widest - 1)
    }

    tail = tail.joined(@extent_of_item(batch.first + index + codeword_size - 1))
    whole = heads[index].joined(tail)

    // The head and the tail make up just the codeword at this index.
    prove is_extent(@shifts, batch.first + index, batch.first + index + codeword_size, whole)
    if codeword != no_codeword { widest = max(widest, whole.span()) }
  }

  widest
}

// Returns the items of a batch's codewords, in the order that they leave.
fn Pattern.departures(self, batch: Batch, codeword_size: Length) -> List<Departure> {
  claim leave_in_order(result) and has_items(result, @shifts, batch, codeword_size)

  var order = List.filled_by(batch.codewords.size + codeword_size - 1, offset => Departure {
    offset,
    destination: @destination(batch.first + offset),
  })

  spec listed = order
  order.sort_by_int(item => item.destination)
  prove every index in 0..batch.codewords.size {
    every burst: Burst {
      hits_among(order, index, codeword_size, burst)
        == run_hits(@shifts, batch.first + index, codeword_size, burst)
    }
  } by {
    listed_items_are_hit(listed, @shifts, batch.first, index, codeword_size, burst)
  }

  order
}

fn Tally.add_item(edit self, item: Departure, codeword_size: Length, amount: Step) {
  proved require @walks + 2 < handicap

  @add(item.offset - codeword_size + 1, item.offset + 1, amount)
}

// Returns the longest burst, up to a limit, that never hits more than `mends` items of any codeword
// in a batch. A burst takes in each item in turn, and lets the oldest go while it hits too many.
fn Pattern.longest_burst_of_one_batch(
  self,
  batch: Batch,
  codeword_size: Length,
  mends: Strength,
  limit: Int,
) -> Int {
  proved require limit >= 0
  claim 0 <= result <= limit
  claim every index, codeword in batch.codewords {
    codeword == no_codeword
      or run_hits_at_most(@shifts, batch.first + index, codeword_size, result, mends)
  }

  claim result == limit or any index, codeword in batch.codewords {
    codeword != no_codeword
      and not run_hits_at_most(@shifts, batch.first + index, codeword_size, result + 1, mends)
  }

  order = @departures(batch, codeword_size)
  var tally = Tally.new(batch.codewords), oldest = 0, longest = limit
  for at, newest in order {
    invariant tally.codewords == batch.codewords and tally.counts(order, oldest, at, codeword_size)
    invariant oldest == 0 or order[at - 1].destination - order[oldest - 1].destination >= longest
    invariant every index, codeword in batch.codewords {
      codeword == no_codeword or at_most_among(order[..at], index, codeword_size, longest, mends)
    }

    // The length is only cut when a burst one tick longer hits too many.
    invariant longest == limit or any index, codeword in batch.codewords {
      codeword != no_codeword and not at_most_among(order, index, codeword_size, longest + 1, mends)
    }

    spec before = longest
    tally.add_item(newest, codeword_size, 1)
    while tally.leader().hits > mends {
      invariant tally.codewords == batch.codewords
        and tally.counts(order, oldest, at + 1, codeword_size)
      invariant 0 <= longest <= before

      decreases at + 1 - oldest

      spec length = newest.destination - order[oldest].destination + 1
      prove every index in 0..batch.codewords.size {
        not at_most_among(order, index, codeword_size, length, tally.hits(index) - 1)
      } by {
        held_items_are_hit(order, oldest, at, index, codeword_size, length)
      }

      longest = min(longest, newest.destination - order[oldest].destination)
      tally.add_item(order[oldest], codeword_size, -1)
      oldest += 1
    }

    prove every index, codeword in batch.codewords {
      if codeword != no_codeword {
        at_most_among(order[..at + 1], index, codeword_size, longest, mends)
      }
    } by {
      newest_is_within(order, oldest, at, index, codeword_size, longest, mends)
    }
  }

  longest
}

// Returns the best score that a burst of this length makes in a batch, or else the one to beat. The
// burst ends on each item in turn, and lets go of those that it no longer reaches.
fn Pattern.worst_burst_of_one_batch(
  self,
  batch: Batch,
  codeword_size: Length,
  length: Length,
  to_beat: Score,
) -> Score {
  proved require to_beat.codeword >= 0, not outranks(0, 0, to_beat)
  claim not to_beat.beats(result)
  claim every index, codeword in batch.codewords {
    codeword == no_codeword
      or run_hits_at_most(
        @shifts,
        batch.first + index,
        codeword_size,
        length,
        result.allows(codeword),
      )
  }

  claim result == to_beat or any index, codeword in batch.codewords {
    codeword != no_codeword
      and codeword == result.codeword
      and not run_hits_at_most(@shifts, batch.first + index, codeword_size, length, result.hits - 1)
  }

  order = @departures(batch, codeword_size)
  var tally = Tally.new(batch.codewords), oldest = 0, worst = to_beat
  for at, newest in order {
    invariant tally.codewords == batch.codewords and tally.counts(order, oldest, at, codeword_size)
    invariant every index, codeword in batch.codewords {
      codeword == no_codeword
        or at_most_among(order[..at], index, codeword_size, length, worst.allows(codeword))
    }

    invariant worst == to_beat or any index, codeword in batch.codewords {
      codeword != no_codeword
        and codeword == worst.codeword
        and not at_most_among(order, index, codeword_size, length, worst.hits - 1)
    }

    tally.add_item(newest, codeword_size, 1)
    while newest.destination - order[oldest].destination >= length {
      invariant tally.codewords == batch.codewords
        and tally.counts(order, oldest, at + 1, codeword_size)
      invariant oldest == 0 or newest.destination - order[oldest - 1].destination >= length
      decreases at - oldest

      tally.add_item(order[oldest], codeword_size, -1)
      oldest += 1
    }

    prove every index in 0..batch.codewords.size {
      not at_most_among(order, index, codeword_size, length, tally.hits(index) - 1)
    } by {
      held_items_are_hit(order, oldest, at, index, codeword_size, length)
    }

    if tally.leader().beats(worst) { worst = tally.leader() }
    prove every index, codeword in batch.codewords {
      if codeword != no_codeword {
        at_most_among(order[..at + 1], index, codeword_size, length, worst.allows(codeword))
      }
    } by {
      newest_is_within(order, oldest, at, index, codeword_size, length, worst.allows(codeword))
    }
  }

  worst
}
