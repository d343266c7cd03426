import random
import ./generators { Move, shifts_of }
import ./plain

// Periods and codewords of these sizes fall on both sides of `is_worth_batching`.
type MediumSize = Int where 1 <= it <= 120

// Few patterns would have codewords that tie, unless some are nearly in order.
fn drawn_shifts(period: MediumSize, seed: u32) -> List<Int> {
  var rng = random.new(seed)
  (scatter, cycles) = (rng.choice([1, 3, 10, 128]) else 1, rng.below(3))
  shifts_of(List.filled_by(period, item => Move {
    rank: u8(item + rng.below(scatter)),
    cycles: rng.between(-cycles, cycles),
  }))
}

test "a cycle is batched only if its codewords overlap a lot" {
  expect not transpose(32, 32).is_worth_batching(128, 8)
  expect not transpose(2, 3).is_worth_batching(8191, 6)
  expect transpose(32, 32).is_worth_batching(127, 1024)
}

test "codewords on either side of the switch to batches can have the same answers" {
  pattern = transpose(12, 11)
  size = each(42, 43)
  expect pattern.is_worth_batching(size, pattern.codewords_in_cycle(size, max_shift))
    == (size == 43)
  expect pattern.longest_burst_survived(size, 4) == :up_to(4)
  expect pattern.worst_burst(size, 5) == WorstBurst { hits: 5, codeword: 3, first_tick: 241 }
  expect pattern.quiet_time(size) == 242
}

test "the caller's limit holds for a cycle that's batched" {
  pattern = transpose(12, 11)
  expect pattern.quiet_time(47, max_period: 6204) == 243
  expect pattern.quiet_time(47, max_period: 6203) fails :period_too_long(6203)
}

test "the quiet time is the same in batches" (period: MediumSize, size: MediumSize, seed: u32) {
  pattern = from_shifts(drawn_shifts(period, seed))
  spans = plain.departures(pattern.shifts, size).map(ticks => ticks[size - 1] - ticks[0])
  expect pattern.quiet_time_by_batches(size, spans.size) == spans.max()
  expect pattern.quiet_time(size) == spans.max()
}

test "the longest burst survived is the same in batches" (
  period: MediumSize,
  size: MediumSize,
  strength: MediumSize,
  seed: u32,
) {
  pattern = from_shifts(drawn_shifts(period, seed))
  mends = strength % size
  cycle = plain.departures(pattern.shifts, size)
  longest = pattern.longest_burst_by_batches(size, cycle.size, mends)
  expect cycle.all(ticks => plain.densest(ticks, longest).0 <= mends)
  expect cycle.any(ticks => plain.densest(ticks, longest + 1).0 > mends)
  expect pattern.longest_burst_survived(size, mends) == :up_to(longest)
}

test "the worst burst is the same in batches" (
  period: MediumSize,
  size: MediumSize,
  length: MediumSize,
  seed: u32,
) {
  pattern = from_shifts(drawn_shifts(period, seed))
  cycle = plain.departures(pattern.shifts, size).map(ticks => plain.densest(ticks, length))
  codeword = cycle.find_max_by(burst => burst.0) else panic("a cycle has a codeword")
  (hits, first_tick) = cycle[codeword]
  expect cycle[..codeword].all(burst => burst.0 < hits)
  worst = WorstBurst { hits, codeword, first_tick }
  expect pattern.worst_burst_by_batches(size, cycle.size, length) == worst
  expect pattern.worst_burst(size, length) == worst
}

test "batches are exact for the longest bursts and the widest shifts" {
  // Even items leave about 2^61 ticks after odd ones, and the swap makes the period 128.
  far = max_shift - 128
  swap = block(List.filled_by(128, item => if item < 124 { item } else { item ^ 2 }))
  pattern = from_shifts([far, -far]).then(swap)
  cycle = plain.departures(pattern.shifts, 127)
  expect pattern.is_worth_batching(127, cycle.size)
  expect pattern.quiet_time(127) == cycle.map(ticks => ticks[126] - ticks[0]).max()
  expect pattern.worst_burst(127, max_shift).hits == 64

  shortest = cycle.flat_map(ticks => List.filled_by(63, at => ticks[at + 64] - ticks[at])).min()
  expect shortest is some(length) and pattern.longest_burst_survived(127, 64) == :up_to(length)
}
