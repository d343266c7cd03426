// Lemmas about the items of a codeword that a burst hits.

part of reorder

// A codeword leaves just as one of the first cycle does, but some whole cycles later.
proof fn codeword_repeats(schedule: Schedule, codeword_size: Int, codewords: Int, codeword: Int) {
  require schedule.shifts.size > 0, codewords > 0
  require codewords * codeword_size % schedule.shifts.size == 0

  spec earlier = phase_of(codeword, codewords)
  claim 0 <= earlier < codewords
  claim every place in 0..codeword_size {
    schedule.leaves(codeword_size, codeword, place)
      == schedule.leaves(codeword_size, earlier, place) + (codeword - earlier) * codeword_size
  } by {
    cycles = codeword.floor_div(codewords)
    prove cycles * (codewords * codeword_size) == (codeword - earlier) * codeword_size
    repeats_at_multiples(
      schedule.shifts,
      codewords * codeword_size,
      cycles,
      earlier * codeword_size + place,
    )
  }
}

proof fn covered_item_is_hit(
  schedule: Schedule,
  codeword_size: Int,
  codeword: Int,
  place: Int,
  burst: Burst,
) {
  require 0 <= place < codeword_size, burst.covers(schedule.leaves(codeword_size, codeword, place))
  claim schedule.hits(codeword_size, codeword, burst) > 0

  prove range_list(0, codeword_size)[place] == place
}

// One burst hits just the earlier item, and the other lasts until the later one.
proof fn wide_codeword_is_hit_twice(
  schedule: Schedule,
  codeword_size: Int,
  codeword: Int,
  clean: Int,
) {
  require clean >= 0
  claim schedule.leaves_within(codeword_size, codeword, clean)
    or schedule.can_hit_twice(codeword_size, codeword, clean)

  prove every a in 0..codeword_size {
    every b in 0..codeword_size {
      if schedule.leaves(codeword_size, codeword, b) - schedule.leaves(codeword_size, codeword, a)
          > clean {
        schedule.can_hit_twice(codeword_size, codeword, clean)
      }
    }
  } by {
    first = schedule.leaves(codeword_size, codeword, a)
    last = schedule.leaves(codeword_size, codeword, b)
    early = Burst { first_tick: first, length: 1 }
    late = Burst { first_tick: first + 1 + clean, length: last - first - clean }
    covered_item_is_hit(schedule, codeword_size, codeword, a, early)
    covered_item_is_hit(schedule, codeword_size, codeword, b, late)
  }
}
