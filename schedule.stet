// What the answers about storage and bursts mean, in terms of when each item leaves. Only claims
// use these terms, so they're never built, and can be slow and obvious.

part of reorder

// When each item of a stream leaves, under a pattern and its delay. It exists only in proofs.
pub spec data Schedule { shifts: List<Int>, delay: Int }

pub spec fn Pattern.schedule(self) -> Schedule { Schedule { shifts: @shifts, delay: @delay() } }

spec fn Schedule.period(self) -> Int { @shifts.size }

// This holds of every pattern's schedule.
spec fn Schedule.is_sound(self) -> Bool {
  @period() > 0
    and is_collision_free(@shifts)
    and every shift in @shifts { 0 <= shift + @delay <= 2 * max_shift }
}

// The tick at which an item leaves, given the tick at which it arrives.
pub spec fn Schedule.due(self, arrival: Int) -> Int { moved(@shifts, arrival) + @delay }

// The arrival of the item that's due at a tick.
spec fn Schedule.leaver(self, tick: Int) -> Int {
  phase = range_list(0, @period())
      .find_where(item => landing(@shifts, item) == phase_of(tick - @delay, @period()))
    else return tick
  tick - @delay - @shifts[phase]
}

// The phase in which a phase's items leave.
spec fn Schedule.next(self, phase: Int) -> Int { phase_of(@due(phase), @period()) }

// Whatever leaves `sender` and goes straight into this schedule comes out in its first order, and
// this schedule's delay after it first arrived.
pub spec fn Schedule.undoes(self, sender: Schedule) -> Bool {
  every tick: Int {
    @due(sender.due(tick)) == tick + @delay and sender.due(@due(tick) - @delay) == tick
  }
}

// An item has arrived and not left, at the start of a tick.
spec fn Schedule.is_waiting(self, arrival: Int, tick: Int) -> Bool {
  arrival < tick <= @due(arrival)
}

// How many of the items in `from..to` are still there at the start of a tick.
spec fn Schedule.waiting(self, from: Int, to: Int, tick: Int) -> Int {
  decreases to - from

  if from >= to { return 0 }
  @waiting(from + 1, to, tick) + if @due(from) >= tick { 1 } else { 0 }
}

// Every item before `from` has left by the start of the tick.
spec fn Schedule.is_long_before(self, from: Int, tick: Int) -> Bool {
  every shift in @shifts { from + shift + @delay <= tick }
}

// How many of a phase's items are waiting when a cycle begins.
spec fn Schedule.share(self, phase: Int) -> Int {
  if @period() > 0 { @due(phase) / @period() } else { 0 }
}

// How many cycles begin while each of the first `count` items waits, added up.
spec fn Schedule.crossings(self, count: Int) -> Int {
  if count <= 0 or count > @period() { return 0 }
  @crossings(count - 1) + @share(count - 1)
}

// A run of ticks, anywhere in the stream. It exists only in proofs.
pub spec data Burst { first_tick: Int, length: Int }

pub spec fn Burst.covers(self, tick: Int) -> Bool { @first_tick <= tick < @first_tick + @length }

pub spec fn Burst.clean_ticks_before(self, late: Burst) -> Int {
  late.first_tick - (@first_tick + @length)
}

// The tick at which the item at a place of a codeword leaves.
pub spec fn Schedule.leaves(self, codeword_size: Int, codeword: Int, place: Int) -> Int {
  @due(codeword * codeword_size + place)
}

// How many items of a codeword a burst hits.
pub spec fn Schedule.hits(self, codeword_size: Int, codeword: Int, burst: Burst) -> Int {
  range_list(0, codeword_size).count(place => burst.covers(@leaves(codeword_size, codeword, place)))
}

// No burst of up to this length, wherever it falls, hits more than `most` items of the codeword.
pub spec fn Schedule.hits_at_most(
  self,
  codeword_size: Int,
  codeword: Int,
  length: Int,
  most: Int,
) -> Bool {
  every burst: Burst {
    if burst.length <= length { @hits(codeword_size, codeword, burst) <= most }
  }
}

// Some two bursts with this many clean ticks between them both hit the codeword.
pub spec fn Schedule.can_hit_twice(self, codeword_size: Int, codeword: Int, clean: Int) -> Bool {
  any early: Burst {
    any late: Burst {
      early.clean_ticks_before(late) == clean
        and @hits(codeword_size, codeword, early) > 0
        and @hits(codeword_size, codeword, late) > 0
    }
  }
}

// No two items of the codeword leave more than this many ticks apart.
spec fn Schedule.leaves_within(self, codeword_size: Int, codeword: Int, ticks: Int) -> Bool {
  every a in 0..codeword_size {
    every b in 0..codeword_size {
      @leaves(codeword_size, codeword, b) - @leaves(codeword_size, codeword, a) <= ticks
    }
  }
}

// No codeword takes longer than this to leave, and some codeword takes just this long.
spec fn Schedule.is_quiet_time(self, codeword_size: Int, ticks: Int) -> Bool {
  (every codeword: Int { @leaves_within(codeword_size, codeword, ticks) })
    and any codeword: Int { not @leaves_within(codeword_size, codeword, ticks - 1) }
}

// No burst of this length hits more than `mends` items of a codeword, but one a tick longer can.
spec fn Schedule.is_longest_burst(self, codeword_size: Int, mends: Int, length: Int) -> Bool {
  length >= 0
    and (every codeword: Int { @hits_at_most(codeword_size, codeword, length, mends) })
    and any codeword: Int {
      not @hits_at_most(codeword_size, codeword, length + 1, mends)
    }
}

// The example's burst hits as many items as it says. It begins on one of them, and is the earliest
// that does.
spec fn Schedule.is_earliest_example(
  self,
  codeword_size: Int,
  length: Int,
  example: WorstBurst,
) -> Bool {
  codeword = example.codeword
  @hits(codeword_size, codeword, Burst { first_tick: example.first_tick, length }) == example.hits
    and any place in 0..codeword_size {
      @leaves(codeword_size, codeword, place) == example.first_tick
    }
    and every place in 0..codeword_size {
      first_tick = @leaves(codeword_size, codeword, place)
      if first_tick < example.first_tick {
        @hits(codeword_size, codeword, Burst { first_tick, length }) < example.hits
      }
    }
}

// No burst of this length hits any codeword harder, or a lower one, from 0, as hard.
spec fn Schedule.is_worst_burst(self, codeword_size: Int, length: Int, worst: WorstBurst) -> Bool {
  worst.codeword >= 0
    and @is_earliest_example(codeword_size, length, worst)
    and (every codeword: Int { @hits_at_most(codeword_size, codeword, length, worst.hits) })
    and every lower in 0..worst.codeword {
      @hits_at_most(codeword_size, lower, length, worst.hits - 1)
    }
}
