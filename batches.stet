// Answers the questions about bursts where the cycle has many codewords.
//
// A codeword leaves just as any run of items does that starts in the same phase of the period. Move
// all of a cycle's codewords back to their phases, and they overlap. So a batch of those that start
// close together has few items between them, and one pass over those answers for the whole batch.

part of reorder

// The codewords that start in a run of phases. The one at `slot` starts in phase `first + slot`,
// and is -1 if none does.
data Batch { first: Size, codewords: List<Int> }

// An item of a batch, whose `offset` is counted from the batch's first phase.
data Departure { offset: Size, destination: Destination }

// Returns the lowest codeword that starts in each phase, or -1 if none does.
fn Pattern.codewords_by_phase(self, codeword_size: Length, codewords: Int) -> List<Int> {
  proved require @is_cycle(codeword_size, codewords)
  claim result.size == @period() and is_by_phase(result, codeword_size)

  spec period = @period()
  var by_phase = List.filled(@period(), -1)
  for codeword in reverse 0..codewords {
    invariant every done in codeword..codewords {
      0 <= by_phase[start_phase(period, codeword_size, done)] <= done
    }

    by_phase[(codeword * codeword_size).floor_mod(@period())] = codeword
  }

  prove every codeword: Int {
    lowest = by_phase[start_phase(period, codeword_size, codeword)]
    lowest >= 0 and (codeword < 0 or lowest <= codeword)
  } by {
    start_phase_repeats(period, codeword_size, codewords, codeword)
  }

  by_phase
}

// A batch is no wider than a codeword, so all of its codewords hold the item at its last slot.
fn Batch.new(by_phase: [Int], first: Size, codeword_size: Length) -> Batch {
  proved require first < by_phase.size

  Batch { first, codewords: copy by_phase[first..min(first + codeword_size, by_phase.size)] }
}

fn Pattern.quiet_time_by_batches(self, codeword_size: Length, codewords: Int) -> Int {
  proved require @is_cycle(codeword_size, codewords)

  spec schedule = @schedule()
  claim schedule.is_quiet_time(codeword_size, result)

  by_phase = @codewords_by_phase(codeword_size, codewords)
  var widest = 0, first = 0
  while first < by_phase.size {
    invariant every phase in 0..first {
      by_phase[phase] < 0 or run_is_within(@shifts, phase, codeword_size, widest)
    }

    invariant any phase, codeword in by_phase {
      codeword >= 0 and not run_is_within(@shifts, phase, codeword_size, widest - 1)
    }

    decreases by_phase.size - first

    batch = Batch.new(by_phase, first, codeword_size)
    widest = max(widest, @quiet_time_of_one_batch(batch, codeword_size))
    first += batch.codewords.size
  }

  prove every codeword: Int {
    phase = start_phase(@period(), codeword_size, codeword)
    schedule.leaves_within(codeword_size, codeword, widest)
      and schedule.leaves_within(codeword_size, codeword, widest - 1)
        == run_is_within(@shifts, phase, codeword_size, widest - 1)
  } by {
    spans_like_its_phase(schedule, codeword_size, codeword, widest)
  }

  widest
}

// Returns the longest span of a batch's codewords, or 0 if it has none. Each is a head, which ends
// at the item that they all share, and a tail, which begins there.
fn Pattern.quiet_time_of_one_batch(self, batch: Batch, codeword_size: Length) -> Int {
  proved require 1 <= batch.codewords.size <= codeword_size
  claim every slot, codeword in batch.codewords {
    codeword < 0 or run_is_within(@shifts, batch.first + slot, codeword_size, result)
  }

  claim result == 0 or any slot, codeword in batch.codewords {
    codeword >= 0 and not run_is_within(@shifts, batch.first + slot, codeword_size, result - 1)
  }

  width = batch.codewords.size
  pivot = batch.first + width - 1
  var heads = List.filled(width, @extent_of_item(pivot))
  for slot in reverse 0..width - 1 {
    invariant every done in slot..width {
      is_extent(@shifts, batch.first + done, pivot + 1, heads[done])
    }

    heads[slot] = @extent_of_item(batch.first + slot).joined(heads[slot + 1])
  }

  // Each tail is one item longer than the last, and this is one short of the first.
  var tail = @extent_of_run(pivot, max(batch.first + codeword_size - 1, pivot + 1)), widest = 0
  for slot, codeword in batch.codewords {
    invariant is_extent(
      @shifts,
      pivot,
      max(batch.first + slot + codeword_size - 1, pivot + 1),
      tail,
    )
    invariant every done in 0..slot {
      batch.codewords[done] < 0 or run_is_within(@shifts, batch.first + done, codeword_size, widest)
    }

    invariant widest == 0 or any done in 0..slot {
      batch.codewords[done] >= 0
        and not run_is_within(@shifts, batch.first + done, codeword_size, widest - 1)
    }

    tail = tail.joined(@extent_of_item(batch.first + slot + codeword_size - 1))
    whole = heads[slot].joined(tail)

    // The head and the tail make up just this slot's codeword.
    prove is_extent(@shifts, batch.first + slot, batch.first + slot + codeword_size, whole)
    if codeword >= 0 { widest = max(widest, whole.span()) }
  }

  widest
}

// Returns the items of a batch's codewords, in the order that they leave.
fn Pattern.departures(self, batch: Batch, codeword_size: Length) -> List<Departure> {
  claim leave_in_order(result) and has_items(result, @shifts, batch, codeword_size)

  var order = List.filled_by(batch.codewords.size + codeword_size - 1, offset => Departure {
    offset,
    destination: @destination(batch.first + offset),
  })

  spec listed = order
  order.sort_by_int(item => item.destination)
  prove every slot in 0..batch.codewords.size {
    every burst: Burst {
      hits_among(order, slot, codeword_size, burst)
        == run_hits(@shifts, batch.first + slot, codeword_size, burst)
    }
  } by {
    listed_items_are_hit(listed, @shifts, batch.first, slot, codeword_size, burst)
  }

  order
}

fn Tally.add_item(edit self, item: Departure, codeword_size: Length, amount: Step) {
  proved require @walks + 2 < handicap

  @add(item.offset - codeword_size + 1, item.offset + 1, amount)
}

fn Pattern.longest_burst_by_batches(
  self,
  codeword_size: Length,
  codewords: Int,
  mends: Strength,
) -> Int {
  proved require @is_cycle(codeword_size, codewords), mends < codeword_size

  spec schedule = @schedule()
  claim schedule.is_longest_burst(codeword_size, mends, result)

  by_phase = @codewords_by_phase(codeword_size, codewords)
  var longest = @longest_burst_of_one_codeword(codeword_size, 0, mends), first = 0
  proof is_hit_like_its_phase(schedule, codeword_size, 0, longest + 1, mends)
  while first < by_phase.size {
    invariant every phase in 0..first {
      by_phase[phase] < 0 or run_hits_at_most(@shifts, phase, codeword_size, longest, mends)
    }

    invariant any phase, codeword in by_phase {
      codeword >= 0 and not run_hits_at_most(@shifts, phase, codeword_size, longest + 1, mends)
    }

    decreases by_phase.size - first

    batch = Batch.new(by_phase, first, codeword_size)
    longest = @longest_burst_of_one_batch(batch, codeword_size, mends, longest)
    first += batch.codewords.size
  }

  prove every codeword: Int {
    phase = start_phase(@period(), codeword_size, codeword)
    schedule.hits_at_most(codeword_size, codeword, longest, mends)
      and schedule.hits_at_most(codeword_size, codeword, longest + 1, mends)
        == run_hits_at_most(@shifts, phase, codeword_size, longest + 1, mends)
  } by {
    is_hit_like_its_phase(schedule, codeword_size, codeword, longest, mends)
  }

  longest
}

// Returns the longest burst, up to a limit, that never hits more than `mends` items of any codeword
// in a batch. A burst takes in each item in turn, and lets the oldest go while it hits too many.
fn Pattern.longest_burst_of_one_batch(
  self,
  batch: Batch,
  codeword_size: Length,
  mends: Strength,
  limit: Int,
) -> Int {
  proved require limit >= 0
  claim 0 <= result <= limit
  claim every slot, codeword in batch.codewords {
    codeword < 0 or run_hits_at_most(@shifts, batch.first + slot, codeword_size, result, mends)
  }

  claim result == limit or any slot, codeword in batch.codewords {
    codeword >= 0
      and not run_hits_at_most(@shifts, batch.first + slot, codeword_size, result + 1, mends)
  }

  order = @departures(batch, codeword_size)
  var tally = Tally.new(batch.codewords), oldest = 0, longest = limit
  for at, newest in order {
    invariant tally.codewords == batch.codewords and tally.counts(order, oldest, at, codeword_size)
    invariant oldest == 0 or order[at - 1].destination - order[oldest - 1].destination >= longest
    invariant every slot, codeword in batch.codewords {
      codeword < 0 or at_most_among(order[..at], slot, codeword_size, longest, mends)
    }

    invariant longest == limit or any slot, codeword in batch.codewords {
      codeword >= 0 and not at_most_among(order, slot, codeword_size, longest + 1, mends)
    }

    spec before = longest
    tally.add_item(newest, codeword_size, 1)
    while tally.leader().hits > mends {
      invariant tally.codewords == batch.codewords
        and tally.counts(order, oldest, at + 1, codeword_size)
      invariant 0 <= longest <= before

      decreases at + 1 - oldest

      spec length = newest.destination - order[oldest].destination + 1
      prove every slot in 0..batch.codewords.size {
        not at_most_among(order, slot, codeword_size, length, tally.hits(slot) - 1)
      } by {
        held_items_are_hit(order, oldest, at, slot, codeword_size, length)
      }

      longest = min(longest, newest.destination - order[oldest].destination)
      tally.add_item(order[oldest], codeword_size, -1)
      oldest += 1
    }

    prove every slot, codeword in batch.codewords {
      if codeword >= 0 {
        at_most_among(order[..at + 1], slot, codeword_size, longest, mends)
      }
    } by {
      newest_is_within(order, oldest, at, slot, codeword_size, longest, mends)
    }
  }

  longest
}

// The batches only pick out the codeword, whose example is then found as any other's would be.
fn Pattern.worst_burst_by_batches(
  self,
  codeword_size: Length,
  codewords: Int,
  length: Length,
) -> WorstBurst {
  proved require @is_cycle(codeword_size, codewords)

  spec schedule = @schedule()
  claim schedule.is_worst_burst(codeword_size, length, result)
  claim 0 <= result.first_tick <= max_position

  by_phase = @codewords_by_phase(codeword_size, codewords)
  var worst = Score { hits: 0, codeword: 0 }, first = 0
  while first < by_phase.size {
    invariant every phase in 0..first {
      by_phase[phase] < 0
        or run_hits_at_most(@shifts, phase, codeword_size, length, worst.allows(by_phase[phase]))
    }

    decreases by_phase.size - first

    batch = Batch.new(by_phase, first, codeword_size)
    worst = @worst_burst_of_one_batch(batch, codeword_size, length, worst)
    first += batch.codewords.size
  }

  prove schedule.hits(codeword_size, 0, Burst { first_tick: 0, length }) >= 0
  proof is_hit_like_its_phase(schedule, codeword_size, worst.codeword, length, worst.hits - 1)
  prove every codeword: Int {
    schedule.hits_at_most(codeword_size, codeword, length, worst.hits)
      and if 0 <= codeword < worst.codeword {
        schedule.hits_at_most(codeword_size, codeword, length, worst.hits - 1)
      }
  } by {
    is_hit_like_its_phase(schedule, codeword_size, codeword, length, worst.hits)
    is_hit_like_its_phase(schedule, codeword_size, codeword, length, worst.hits - 1)
  }

  example = @worst_burst_of_one_codeword(codeword_size, worst.codeword, length, @delay())
  prove not schedule.hits_at_most(codeword_size, worst.codeword, length, worst.hits - 1)
  prove schedule.hits_at_most(codeword_size, worst.codeword, length, worst.hits)
  prove example.hits == worst.hits
  example
}

// Returns the best score that a burst of this length makes in a batch, or else the one to beat. The
// burst ends on each item in turn, and lets go of those that it no longer reaches.
fn Pattern.worst_burst_of_one_batch(
  self,
  batch: Batch,
  codeword_size: Length,
  length: Length,
  to_beat: Score,
) -> Score {
  proved require to_beat.codeword >= 0, not outranks(0, 0, to_beat)
  claim not to_beat.beats(result)
  claim every slot, codeword in batch.codewords {
    codeword < 0
      or run_hits_at_most(
        @shifts,
        batch.first + slot,
        codeword_size,
        length,
        result.allows(codeword),
      )
  }

  claim result == to_beat or any slot, codeword in batch.codewords {
    codeword >= 0
      and codeword == result.codeword
      and not run_hits_at_most(@shifts, batch.first + slot, codeword_size, length, result.hits - 1)
  }

  order = @departures(batch, codeword_size)
  var tally = Tally.new(batch.codewords), oldest = 0, worst = to_beat
  for at, newest in order {
    invariant tally.codewords == batch.codewords and tally.counts(order, oldest, at, codeword_size)
    invariant every slot, codeword in batch.codewords {
      codeword < 0
        or at_most_among(order[..at], slot, codeword_size, length, worst.allows(codeword))
    }

    invariant worst == to_beat or any slot, codeword in batch.codewords {
      codeword >= 0
        and codeword == worst.codeword
        and not at_most_among(order, slot, codeword_size, length, worst.hits - 1)
    }

    tally.add_item(newest, codeword_size, 1)
    while newest.destination - order[oldest].destination >= length {
      invariant tally.codewords == batch.codewords
        and tally.counts(order, oldest, at + 1, codeword_size)
      invariant oldest == 0 or newest.destination - order[oldest - 1].destination >= length
      decreases at - oldest

      tally.add_item(order[oldest], codeword_size, -1)
      oldest += 1
    }

    prove every slot in 0..batch.codewords.size {
      not at_most_among(order, slot, codeword_size, length, tally.hits(slot) - 1)
    } by {
      held_items_are_hit(order, oldest, at, slot, codeword_size, length)
    }

    if tally.leader().beats(worst) { worst = tally.leader() }
    prove every slot, codeword in batch.codewords {
      if codeword >= 0 {
        at_most_among(order[..at + 1], slot, codeword_size, length, worst.allows(codeword))
      }
    } by {
      newest_is_within(order, oldest, at, slot, codeword_size, length, worst.allows(codeword))
    }
  }

  worst
}
