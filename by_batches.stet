// Answers the questions about bursts where the cycle has many codewords.
//
// A codeword leaves just as any run of items does that starts in the same phase of the period. Move
// all of a cycle's codewords back to their phases, and they overlap. So a batch of those that start
// close together has few items between them, and one pass over those answers for the whole batch.

part of reorder

// A walk over a cycle's batches, which has been through the phases before `first`.
type Batches { by_phase: List<Entry>, codeword_size: Length, first: Size }

Batches is Iterator {
  // A batch is no wider than a codeword, so all of its codewords hold the item at its last index.
  fn next(edit self) -> Batch? {
    // An importer needs these claims to prove that a loop over the batches ends.
    claim @by_phase == old @by_phase and @codeword_size == old @codeword_size
    claim (result is none) == (old @first >= @by_phase.size)
    claim if result is some(batch) {
      batch.first == old @first
        and batch.first < @first <= min(batch.first + @codeword_size, @by_phase.size)
        and batch.codewords == @by_phase[batch.first..@first]
    }

    if @first >= @by_phase.size { return none }
    end = min(@first + @codeword_size, @by_phase.size)
    batch = Batch { first: @first, codewords: copy @by_phase[@first..end] }
    @first = end
    batch
  }
}

// Returns the lowest codeword that starts in each phase, or `no_codeword` if none does.
fn Pattern.codewords_by_phase(self, codeword_size: Length, codewords: Int) -> List<Entry> {
  proved require @is_cycle(codeword_size, codewords)
  claim result.size == @period() and is_by_phase(result, codeword_size)

  spec period = @period()
  var by_phase = List<Entry>.filled(@period(), no_codeword)
  for codeword in reverse 0..codewords {
    invariant every done in codeword..codewords {
      0 <= by_phase[start_phase(period, codeword_size, done)] <= done
    }

    by_phase[(codeword * codeword_size).floor_mod(@period())] = codeword
  }

  prove every codeword: Int {
    lowest = by_phase[start_phase(period, codeword_size, codeword)]
    lowest != no_codeword and (codeword < 0 or lowest <= codeword)
  } by {
    start_phase_repeats(period, codeword_size, codewords, codeword)
  }

  by_phase
}

fn Pattern.batches(self, codeword_size: Length, codewords: Int) -> Batches {
  proved require @is_cycle(codeword_size, codewords)

  Batches { by_phase: @codewords_by_phase(codeword_size, codewords), codeword_size, first: 0 }
}

fn Pattern.quiet_time_by_batches(self, codeword_size: Length, codewords: Int) -> Int {
  proved require @is_cycle(codeword_size, codewords)

  spec schedule = @schedule()
  claim schedule.is_quiet_time(codeword_size, result)

  batches = @batches(codeword_size, codewords)
  spec by_phase = batches.by_phase
  var widest = 0
  for batch in batches {
    invariant every phase in 0.._rest.first {
      by_phase[phase] == no_codeword or run_is_within(@shifts, phase, codeword_size, widest)
    }

    invariant any phase, codeword in by_phase {
      codeword != no_codeword and not run_is_within(@shifts, phase, codeword_size, widest - 1)
    }

    decreases by_phase.size - _rest.first

    widest = max(widest, @quiet_time_of_one_batch(batch, codeword_size))
  }

  prove every codeword: Int {
    phase = start_phase(@period(), codeword_size, codeword)
    schedule.leaves_within(codeword_size, codeword, widest)
      and schedule.leaves_within(codeword_size, codeword, widest - 1)
        == run_is_within(@shifts, phase, codeword_size, widest - 1)
  } by {
    spans_like_its_phase(schedule, codeword_size, codeword, widest)
  }

  widest
}

fn Pattern.longest_burst_by_batches(
  self,
  codeword_size: Length,
  codewords: Int,
  mends: Strength,
) -> Int {
  proved require @is_cycle(codeword_size, codewords), mends < codeword_size

  spec schedule = @schedule()
  claim schedule.is_longest_burst(codeword_size, mends, result)

  batches = @batches(codeword_size, codewords)
  spec by_phase = batches.by_phase
  var longest = @longest_burst_of_one_codeword(codeword_size, 0, mends)
  proof is_hit_like_its_phase(schedule, codeword_size, 0, longest + 1, mends)
  for batch in batches {
    invariant every phase in 0.._rest.first {
      by_phase[phase] == no_codeword
        or run_hits_at_most(@shifts, phase, codeword_size, longest, mends)
    }

    invariant any phase, codeword in by_phase {
      codeword != no_codeword
        and not run_hits_at_most(@shifts, phase, codeword_size, longest + 1, mends)
    }

    decreases by_phase.size - _rest.first

    longest = @longest_burst_of_one_batch(batch, codeword_size, mends, longest)
  }

  prove every codeword: Int {
    phase = start_phase(@period(), codeword_size, codeword)
    schedule.hits_at_most(codeword_size, codeword, longest, mends)
      and schedule.hits_at_most(codeword_size, codeword, longest + 1, mends)
        == run_hits_at_most(@shifts, phase, codeword_size, longest + 1, mends)
  } by {
    is_hit_like_its_phase(schedule, codeword_size, codeword, longest, mends)
  }

  longest
}

// The batches only pick out the codeword, whose example is then found as any other's would be.
fn Pattern.worst_burst_by_batches(
  self,
  codeword_size: Length,
  codewords: Int,
  length: Length,
) -> WorstBurst {
  proved require @is_cycle(codeword_size, codewords)

  spec schedule = @schedule()
  claim schedule.is_worst_burst(codeword_size, length, result)
  claim 0 <= result.first_tick <= max_position

  batches = @batches(codeword_size, codewords)
  spec by_phase = batches.by_phase
  var worst = Score { hits: 0, codeword: 0 }
  for batch in batches {
    invariant every phase in 0.._rest.first {
      by_phase[phase] == no_codeword
        or run_hits_at_most(@shifts, phase, codeword_size, length, worst.allows(by_phase[phase]))
    }

    decreases by_phase.size - _rest.first

    worst = @worst_burst_of_one_batch(batch, codeword_size, length, worst)
  }

  prove schedule.hits(codeword_size, 0, Burst { first_tick: 0, length }) >= 0
  proof is_hit_like_its_phase(schedule, codeword_size, worst.codeword, length, worst.hits - 1)
  prove every codeword: Int {
    schedule.hits_at_most(codeword_size, codeword, length, worst.hits)
      and if 0 <= codeword < worst.codeword {
        schedule.hits_at_most(codeword_size, codeword, length, worst.hits - 1)
      }
  } by {
    is_hit_like_its_phase(schedule, codeword_size, codeword, length, worst.hits)
  }

  example = @worst_burst_of_one_codeword(codeword_size, worst.codeword, length, @delay())
  prove not schedule.hits_at_most(codeword_size, worst.codeword, length, worst.hits - 1)
  example
}
