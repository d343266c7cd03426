// Why a pass over each batch answers for every codeword of the stream.

part of reorder

spec fn start_phase(period: Int, codeword_size: Int, codeword: Int) -> Int {
  phase_of(codeword * codeword_size, period)
}

// Each phase lists the lowest codeword, from 0, that starts in it, if any codeword does.
spec fn is_by_phase(by_phase: [Entry], codeword_size: Int) -> Bool {
  by_phase.size > 0
    and every phase, codeword in by_phase {
      codeword * codeword_size <= max_shift
        and (codeword == no_codeword
          or start_phase(by_phase.size, codeword_size, codeword) == phase)
    }
    and every codeword: Int {
      lowest = by_phase[start_phase(by_phase.size, codeword_size, codeword)]
      lowest != no_codeword and (codeword < 0 or lowest <= codeword)
    }
}

proof fn start_phase_repeats(period: Int, codeword_size: Int, codewords: Int, codeword: Int) {
  require period > 0, codewords > 0, codewords * codeword_size % period == 0
  claim start_phase(period, codeword_size, codeword)
    == start_phase(period, codeword_size, phase_of(codeword, codewords))

  earlier = phase_of(codeword, codewords) * codeword_size
  periods = codeword.floor_div(codewords) * (codewords * codeword_size / period)
  phase_is_unique(
    codeword * codeword_size,
    period,
    periods + earlier.floor_div(period),
    phase_of(earlier, period),
  )
}

// A codeword leaves just as the run of items from its phase does, but some whole periods later.
proof fn leaves_like_its_phase(schedule: Schedule, codeword_size: Int, codeword: Int) {
  require schedule.shifts.size > 0

  spec period = schedule.shifts.size
  spec phase = start_phase(period, codeword_size, codeword)
  claim every place in 0..codeword_size {
    schedule.leaves(codeword_size, codeword, place)
      == schedule.due(phase + place) + codeword * codeword_size - phase
  } by {
    periods = (codeword * codeword_size).floor_div(period)
    repeats_at_multiples(schedule.shifts, period, periods, phase + place)
  }
}

// No two of the `size` items from `start` on are sent more than this many ticks apart.
spec fn run_is_within(shifts: [Int], start: Int, size: Int, ticks: Int) -> Bool {
  every a in start..start + size {
    every b in start..start + size { moved(shifts, b) - moved(shifts, a) <= ticks }
  }
}

proof fn spans_like_its_phase(schedule: Schedule, codeword_size: Int, codeword: Int, ticks: Int) {
  require schedule.shifts.size > 0

  spec phase = start_phase(schedule.shifts.size, codeword_size, codeword)
  claim schedule.leaves_within(codeword_size, codeword, ticks)
    == run_is_within(schedule.shifts, phase, codeword_size, ticks)

  leaves_like_its_phase(schedule, codeword_size, codeword)
}

// From here on a burst covers destinations, since a delay only moves it.
spec fn run_hits(shifts: [Int], start: Int, size: Int, burst: Burst) -> Int {
  range_list(0, size).count(place => burst.covers(moved(shifts, start + place)))
}

spec fn run_hits_at_most(shifts: [Int], start: Int, size: Int, length: Int, most: Int) -> Bool {
  every burst: Burst {
    if burst.length <= length { run_hits(shifts, start, size, burst) <= most }
  }
}

proof fn is_hit_like_its_phase(
  schedule: Schedule,
  codeword_size: Int,
  codeword: Int,
  length: Int,
  most: Int,
) {
  require schedule.shifts.size > 0

  spec phase = start_phase(schedule.shifts.size, codeword_size, codeword)
  claim schedule.hits_at_most(codeword_size, codeword, length, most)
    == run_hits_at_most(schedule.shifts, phase, codeword_size, length, most)

  leaves_like_its_phase(schedule, codeword_size, codeword)
  later = codeword * codeword_size - phase + schedule.delay
  if schedule.hits_at_most(codeword_size, codeword, length, most) {
    prove every burst: Burst {
      if burst.length <= length {
        run_hits(schedule.shifts, phase, codeword_size, burst) <= most
      }
    } by {
      same = Burst { first_tick: burst.first_tick + later, length: burst.length }
      prove run_hits(schedule.shifts, phase, codeword_size, burst)
        == schedule.hits(codeword_size, codeword, same)
    }
  }

  if run_hits_at_most(schedule.shifts, phase, codeword_size, length, most) {
    prove every burst: Burst {
      if burst.length <= length { schedule.hits(codeword_size, codeword, burst) <= most }
    } by {
      same = Burst { first_tick: burst.first_tick - later, length: burst.length }
      prove schedule.hits(codeword_size, codeword, burst)
        == run_hits(schedule.shifts, phase, codeword_size, same)
    }
  }
}

// How many of these items are in the codeword at an index.
spec fn held(items: [Departure], index: Int, size: Int) -> Int {
  items.count(item => index <= item.offset < index + size)
}

// How many of those a burst hits.
spec fn hits_among(items: [Departure], index: Int, size: Int, burst: Burst) -> Int {
  items.count(item => index <= item.offset < index + size and burst.covers(item.destination))
}

spec fn at_most_among(items: [Departure], index: Int, size: Int, length: Int, most: Int) -> Bool {
  every burst: Burst {
    if burst.length <= length { hits_among(items, index, size, burst) <= most }
  }
}

spec fn leave_in_order(order: [Departure]) -> Bool {
  order.sorted((a, b) => a.destination < b.destination)
}

// These are all the items of the batch's codewords, as far as any burst can tell.
spec fn has_items(order: [Departure], shifts: [Int], batch: Batch, size: Int) -> Bool {
  every index in 0..batch.codewords.size {
    every burst: Burst {
      hits_among(order, index, size, burst) == run_hits(shifts, batch.first + index, size, burst)
    }
  }
}

proof fn listed_items_are_hit(
  items: [Departure],
  shifts: [Int],
  first: Int,
  index: Int,
  size: Int,
  burst: Burst,
) {
  require 0 <= index <= index + size <= items.size
  require every offset, item in items {
    item.offset == offset and item.destination == moved(shifts, first + offset)
  }

  claim hits_among(items, index, size, burst) == run_hits(shifts, first + index, size, burst)

  prove hits_among(items[index..index + size], index, size, burst)
    == run_hits(shifts, first + index, size, burst)
}

// The tally counts just the items `oldest..end`. It took two walks to add each item so far, and two
// to take away each of those before the oldest.
spec fn Tally.counts(self, order: [Departure], oldest: Int, end: Int, size: Int) -> Bool {
  0 <= oldest <= end <= order.size
    and @walks <= 2 * (oldest + end)
    and every index in 0..@codewords.size { @hits(index) == held(order[oldest..end], index, size) }
}

// A burst that hits the newest item can't reach back before the oldest.
proof fn newest_is_within(
  order: [Departure],
  oldest: Int,
  newest: Int,
  index: Int,
  size: Int,
  length: Int,
  most: Int,
) {
  require leave_in_order(order), 0 <= newest < order.size, 0 <= oldest <= newest + 1
  require oldest == 0 or order[newest].destination - order[oldest - 1].destination >= length
  require at_most_among(order[..newest], index, size, length, most)
  require held(order[oldest..newest + 1], index, size) <= most
  claim at_most_among(order[..newest + 1], index, size, length, most)
}

// A burst from the oldest item to the newest hits all those between.
proof fn held_items_are_hit(
  order: [Departure],
  oldest: Int,
  newest: Int,
  index: Int,
  size: Int,
  length: Int,
) {
  require leave_in_order(order), 0 <= oldest <= newest < order.size
  require order[newest].destination - order[oldest].destination < length
  claim not at_most_among(
    order,
    index,
    size,
    length,
    held(order[oldest..newest + 1], index, size) - 1,
  )

  burst = Burst { first_tick: order[oldest].destination, length }
  run = order[oldest..newest + 1]
  prove hits_among(run, index, size, burst) == held(run, index, size)
}

// The most hits that a codeword can have, if it doesn't beat this score.
spec fn Score.allows(self, codeword: Int) -> Int {
  if codeword < @codeword { @hits - 1 } else { @hits }
}
