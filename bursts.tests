import ./generators { Moves, SmallLength, SmallSize, pattern_of }
import ./plain { Recording }

// Runs a sender. Generated patterns and small codewords repeat together within 45 items, which have
// all left 34 ticks later.
fn record_stream(pattern: Pattern) -> Recording {
  var sender = Reorderer<Int>.new(pattern)
  List.filled_by(100, tick => sender.step(tick))
}

test "the quiet time is the longest that a codeword takes to leave" {
  expect convolutional(12, 17).quiet_time(204) == 2447
  expect transpose(16, 255).quiet_time(255) == 4064
  expect transpose(3, 3).quiet_time(2) == 5
  expect from_shifts([5, 3, 1]).quiet_time(2) == 5
  expect identity().quiet_time(255) == 254 and identity().quiet_time(1) == 0
  expect from_shifts([max_shift, -max_shift]).quiet_time(2) == (1 << 61) - 1
}

test "the quiet time is what a running sender needs" (moves: Moves, size: SmallSize) {
  pattern = pattern_of(moves)
  expect pattern.quiet_time(size) == plain.quiet_time(record_stream(pattern), size)
}

test "well-known interleavers survive the bursts that they're known for" {
  expect convolutional(12, 17).longest_burst_survived(204, 8) == :up_to(96)
  expect transpose(16, 255).longest_burst_survived(255, 16) == :up_to(256)
  expect identity().longest_burst_survived(255, 16) == :up_to(16)
}

test "a codeword that lies across two blocks limits the burst that's survived" {
  expect transpose(3, 3).longest_burst_survived(2, 1) == :up_to(1)
}

test "a code that mends nothing survives no burst, and one that mends everything survives all" {
  size = each(1, 255, max_shift)
  expect identity().longest_burst_survived(size, 0) == :up_to(0)
  expect identity().longest_burst_survived(size, each(size, max_shift)) == :every_burst
}

test "the burst that's survived can be over 2^60" {
  expect from_shifts([max_shift, -max_shift]).longest_burst_survived(2, 1) == :up_to((1 << 61) - 1)
}

test "a running sender survives the reported burst, and no longer one" (
  moves: Moves,
  size: SmallSize,
) {
  pattern = pattern_of(moves)
  sent = record_stream(pattern)
  for mends in 0..=size {
    match pattern.longest_burst_survived(size, mends) {
      :up_to(length) => {
        expect plain.most_hit(sent, size, length) <= mends
        expect plain.most_hit(sent, size, length + 1) > mends
      }
      :every_burst => expect plain.most_hit(sent, size, sent.size) <= mends
    }
  }
}

fn worst(pattern: Pattern, codeword_size: Length, length: Length) -> (Int, Int, Int) {
  burst = pattern.worst_burst(codeword_size, length)
  (burst.hits, burst.codeword, burst.first_tick)
}

test "the worst burst comes with an example" {
  expect worst(convolutional(12, 17), 204, 96) == (8, 0, 0)
  expect worst(convolutional(12, 17), 204, 97) == (9, 0, 0)
  expect worst(transpose(16, 255), 255, 257) == (17, 0, 3810)
}

test "the example is the lowest codeword that can be hit so hard" {
  expect worst(transpose(3, 3), 2, 2) == (2, 4, 12)
  expect worst(transpose(3, 3), 2, 4) == (2, 0, 4)
}

test "the example begins on the item that leaves first, which needn't be at place 0" {
  expect worst(from_shifts([5, 3, 1]), 2, 1) == (1, 0, 4)
  expect worst(from_shifts([5, 3, 1]), 2, 2) == (2, 0, 4)
}

test "the worst burst is quick for the longest bursts and the widest shifts" {
  expect worst(identity(), 255, max_shift) == (255, 0, 0)
  expect worst(from_shifts([max_shift, -max_shift]), 2, max_shift) == (1, 0, 1)
}

test "the worst burst is the first that a search of a running sender finds" (
  moves: Moves,
  size: SmallSize,
  length: SmallLength,
) {
  pattern = pattern_of(moves)
  sent = record_stream(pattern)
  (hits, codeword, first_tick) = worst(pattern, size, length)
  expect hits == plain.most_hit(sent, size, length)
  expect plain.first_burst(sent, size, length, hits) == (codeword, first_tick)
}

test "a question is refused if its cycle is over the caller's limit" {
  pattern = transpose(3, 3)
  expect pattern.quiet_time(2, max_period: 18) == 5
  expect pattern.worst_burst(2, 2, max_period: 18).hits == 2
  expect pattern.longest_burst_survived(2, 1, max_period: 18) == :up_to(1)
  expect pattern.longest_burst_survived(2, 2, max_period: 18) == :every_burst

  limit = each(17, 0, Int.min_value())
  expect pattern.quiet_time(2, max_period: limit) fails :period_too_long(limit)
  expect pattern.worst_burst(2, 2, max_period: limit) fails :period_too_long(limit)
  expect pattern.longest_burst_survived(2, each(0, 1, 2), limit) fails :period_too_long(limit)
}

test "a question is refused at once if its cycle is over 2^60, whatever the caller's limit" {
  pattern = transpose(3, 3)
  size = each(max_shift, max_shift / 8)  // Only the first makes a cycle that's too long for an Int.
  expect pattern.quiet_time(size) fails :period_too_long(max_shift)
  expect pattern.quiet_time(size, max_period: Int.max_value()) fails :period_too_long(max_shift)
  expect pattern.worst_burst(size, 1) fails :period_too_long(max_shift)
  expect pattern.longest_burst_survived(size, each(0, 1, size)) fails :period_too_long(max_shift)
}
