// Lemmas about the items of a codeword that a burst hits.

part of reorder

// A codeword leaves just as one of the first cycle does, but some whole cycles later.
proof fn codeword_repeats(schedule: Schedule, codeword_size: Int, codewords: Int, codeword: Int) {
  require schedule.shifts.size > 0, codewords > 0
  require codewords * codeword_size % schedule.shifts.size == 0

  spec earlier = phase_of(codeword, codewords)
  claim 0 <= earlier < codewords
  claim every place in 0..codeword_size {
    schedule.leaves(codeword_size, codeword, place)
      == schedule.leaves(codeword_size, earlier, place) + (codeword - earlier) * codeword_size
  } by {
    cycles = codeword.floor_div(codewords)
    repeats_at_multiples(
      schedule.shifts,
      codewords * codeword_size,
      cycles,
      earlier * codeword_size + place,
    )
  }
}

proof fn covered_item_is_hit(
  schedule: Schedule,
  codeword_size: Int,
  codeword: Int,
  place: Int,
  burst: Burst,
) {
  require 0 <= place < codeword_size, burst.covers(schedule.leaves(codeword_size, codeword, place))
  claim schedule.hits(codeword_size, codeword, burst) > 0

  prove range_list(0, codeword_size)[place] == place
}

// One burst hits just the earlier item, and the other lasts until the later one.
proof fn wide_codeword_is_hit_twice(
  schedule: Schedule,
  codeword_size: Int,
  codeword: Int,
  clean: Int,
) {
  require clean >= 0
  claim schedule.leaves_within(codeword_size, codeword, clean)
    or schedule.can_hit_twice(codeword_size, codeword, clean)

  prove every a in 0..codeword_size {
    every b in 0..codeword_size {
      if schedule.leaves(codeword_size, codeword, b) - schedule.leaves(codeword_size, codeword, a)
          > clean {
        schedule.can_hit_twice(codeword_size, codeword, clean)
      }
    }
  } by {
    first = schedule.leaves(codeword_size, codeword, a)
    last = schedule.leaves(codeword_size, codeword, b)
    early = Burst { first_tick: first, length: 1 }
    late = Burst { first_tick: first + 1 + clean, length: last - first - clean }
    covered_item_is_hit(schedule, codeword_size, codeword, a, early)
    covered_item_is_hit(schedule, codeword_size, codeword, b, late)
  }
}

proof fn hits_repeat(
  schedule: Schedule,
  codeword_size: Int,
  codewords: Int,
  codeword: Int,
  length: Int,
  most: Int,
) {
  require schedule.shifts.size > 0, codewords > 0
  require codewords * codeword_size % schedule.shifts.size == 0
  require every done in 0..codewords { schedule.hits_at_most(codeword_size, done, length, most) }
  claim schedule.hits_at_most(codeword_size, codeword, length, most)

  earlier = phase_of(codeword, codewords)
  codeword_repeats(schedule, codeword_size, codewords, codeword)
  prove every burst: Burst {
    if burst.length <= length { schedule.hits(codeword_size, codeword, burst) <= most }
  } by {
    same = Burst {
      first_tick: burst.first_tick - (codeword - earlier) * codeword_size,
      length: burst.length,
    }

    prove schedule.hits(codeword_size, codeword, burst)
      == schedule.hits(codeword_size, earlier, same)
  }
}

// A burst of no ticks hits nothing, but one of a single tick can.
proof fn one_tick_hits(schedule: Schedule, codeword_size: Int) {
  require codeword_size > 0
  claim every codeword: Int { schedule.hits_at_most(codeword_size, codeword, 0, 0) }
  claim not schedule.hits_at_most(codeword_size, 0, 1, 0)

  burst = Burst { first_tick: schedule.leaves(codeword_size, 0, 0), length: 1 }
  covered_item_is_hit(schedule, codeword_size, 0, 0, burst)
}

spec fn destinations_of(schedule: Schedule, codeword_size: Int, codeword: Int) -> [Int] {
  range_list(0, codeword_size)
    .map(place => schedule.leaves(codeword_size, codeword, place) - schedule.delay)
}

spec fn is_ascending(order: [Int]) -> Bool { order.sorted((a, b) => a < b) }

spec fn is_leaving_order(schedule: Schedule, codeword: Int, order: [Int]) -> Bool {
  is_ascending(order) and is_permutation(order, destinations_of(schedule, order.size, codeword))
}

spec fn count_between(order: [Int], from: Int, to: Int) -> Int {
  order.count(destination => from <= destination < to)
}

proof fn hits_in_order(schedule: Schedule, codeword: Int, order: [Int], burst: Burst) {
  require is_leaving_order(schedule, codeword, order)

  spec from = burst.first_tick - schedule.delay
  claim schedule.hits(order.size, codeword, burst)
    == count_between(order, from, from + burst.length)
}

// The items in a range are next to each other in the order, so if it has two, it has all between.
proof fn run_is_counted(order: [Int], from: Int, to: Int, at: Int, more: Int) {
  require is_ascending(order), 0 <= at <= at + more < order.size
  require from <= order[at], order[at + more] < to
  claim count_between(order, from, to) > more
}

proof fn spacing_limits_count(order: [Int], from: Int, to: Int, most: Int) {
  require is_ascending(order), most >= 0
  require every at in 0..order.size - most {
    if order[at] >= from { order[at + most] >= to }
  }

  claim count_between(order, from, to) <= most
  decreases order.size

  if order.size > most and order[0] < from { spacing_limits_count(order[1..], from, to, most) }
}

// Each item leaves at least `length` ticks before the one that's `most` items later.
spec fn is_spaced(order: [Int], length: Int, most: Int) -> Bool {
  most >= 0 and every at in 0..order.size - most { order[at + most] - order[at] >= length }
}

proof fn spacing_limits_hits(
  schedule: Schedule,
  codeword: Int,
  order: [Int],
  length: Int,
  most: Int,
) {
  require is_leaving_order(schedule, codeword, order), most >= 0
  claim schedule.hits_at_most(order.size, codeword, length, most) == is_spaced(order, length, most)

  if is_spaced(order, length, most) {
    prove every burst: Burst {
      if burst.length <= length { schedule.hits(order.size, codeword, burst) <= most }
    } by {
      from = burst.first_tick - schedule.delay
      hits_in_order(schedule, codeword, order, burst)
      spacing_limits_count(order, from, from + burst.length, most)
    }
  }

  prove every at in 0..order.size - most {
    if order[at + most] - order[at] < length {
      not schedule.hits_at_most(order.size, codeword, length, most)
    }
  } by {
    hits_in_order(schedule, codeword, order, Burst {
      first_tick: order[at] + schedule.delay,
      length,
    })

    run_is_counted(order, order[at], order[at] + length, at, most)
  }
}

// The run fits in `length` ticks. No longer one does, and nor does an earlier one that's as long.
spec fn is_densest_run(order: [Int], length: Int, start: Int, size: Int) -> Bool {
  0 <= start < start + size <= order.size
    and order[start + size - 1] - order[start] < length
    and is_spaced(order, length, size)
    and every at in 0..start { order[at + size - 1] - order[at] >= length }
}

proof fn densest_run_is_example(
  schedule: Schedule,
  order: [Int],
  length: Int,
  start: Int,
  example: WorstBurst,
) {
  require is_leaving_order(schedule, example.codeword, order)
  require is_densest_run(order, length, start, example.hits)
  require example.first_tick == order[start] + schedule.delay
  claim schedule.is_earliest_example(order.size, length, example)

  (size, codeword, hits) = (order.size, example.codeword, example.hits)
  hits_in_order(schedule, codeword, order, Burst { first_tick: example.first_tick, length })
  run_is_counted(order, order[start], order[start] + length, start, hits - 1)
  spacing_limits_count(order, order[start], order[start] + length, hits)
  destinations = destinations_of(schedule, size, codeword)
  prove every place in 0..size {
    first_tick = schedule.leaves(size, codeword, place)
    if first_tick < example.first_tick {
      schedule.hits(size, codeword, Burst { first_tick, length }) < hits
    }
  } by {
    from = destinations[place]
    if from < order[start] and order.has(from) {
      spacing_limits_count(order, from, from + length, hits - 1)
    }
  }
}
