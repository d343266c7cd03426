// Runs patterns of real and very large sizes through each operation, and prints how long each took.

import reorder { Pattern, Reorderer }
import ./checks { check }

fn timed(name: Str, work: fn() fails reorder.Problem | reorder.FrameProblem) {
  start = Clock.monotonic()
  work()
  Console.print("{name}: {(Clock.monotonic() - start).ms()} ms")
}

fn round_trip(pattern: Pattern, ticks: Int) {
  var sender = Reorderer<Int>.new(pattern), receiver = Reorderer<Int>.undoing(pattern), next = 0
  for tick in 0..ticks {
    if receiver.step(sender.step(tick)) is some(item) {
      check(item == next, "the order of a round trip")
      next += 1
    }
  }

  check(next == ticks - pattern.runnable().inverse().delay(), "the latency of a round trip")
}

fn rotation(size: Int) -> Pattern {
  reorder.block(List.filled_by(size, item => (item + 1) % size))
}

fn numbers(size: Size) -> List<Int> { List.filled_by(size, item => item) }

fn main() {
  timed("a block of 9 million items", () => {
    pattern = reorder.transpose(3000, 3000)
    check(pattern.period() == 9_000_000, "period")
    check(pattern.delay() == 2999 * 2999 and pattern.storage() == 2999 * 2999, "delay and storage")
    check(pattern.spread(10) == 1, "spread")
    check(pattern.then(pattern.inverse()) == reorder.identity(), "inverse")
  })

  timed("composing periods 3001 and 3011", () => {
    check(rotation(3001).then(rotation(3011)).period() == 3001 * 3011, "period")
  })

  // This size has 448 divisors, and each of them holds until the last two items.
  timed("the period of a cycle that nearly repeats", () => {
    var shifts = List.filled(8_648_640 - 2, 0)
    shifts.extend([1, -1])
    check(reorder.from_shifts(shifts).period() == shifts.size, "period")
  })

  timed("the spread of 1000 delay lines, with a reach of 999", () => {
    check(reorder.convolutional(1000, 1000).spread(999) == 999_001, "spread")
  })

  timed("the spread of 10000 delay lines, with the longest reach", () => {
    check(reorder.convolutional(10_000, 100).spread(reorder.max_shift) == 1, "spread")
  })

  timed("20 million items through DVB's interleaver and back", () => {
    round_trip(reorder.convolutional(12, 17), 20_000_000)
  })

  timed("20 million items through a block of a million and back", () => {
    round_trip(reorder.transpose(1000, 1000), 20_000_000)
  })

  timed("the bursts that a block of a million survives, with codewords that fit it", () => {
    check(reorder.transpose(1000, 1000).longest_burst_survived(1000, 10) == :up_to(10_000), "burst")
  })

  // These codewords and the block repeat together after 51 million items.
  timed("the bursts that a block of a million survives, with codewords that don't", () => {
    check(reorder.transpose(1000, 1000).longest_burst_survived(255, 16) == :up_to(15_001), "burst")
  })

  timed("the worst burst and the quiet time of the same", () => {
    pattern = reorder.transpose(1000, 1000)
    check(pattern.worst_burst(255, 15_002).hits == 17, "worst burst")

    // Some codeword has a row's end, in the last column, and the next row's start, in the first.
    check(pattern.quiet_time(255) == 999 * 1000 - 1, "quiet time")
  })

  timed("the damage of a burst of 9 million ticks", () => {
    pattern = reorder.transpose(3000, 3000)
    damage = pattern.damage(3000, pattern.delay(), 9_000_000)
    check(damage.size == 3000 and damage.all(erasures => erasures.places.size == 3000), "damage")
  })

  timed("a frame of 12 million items through DVB's interleaver and back", () => {
    start = Clock.monotonic()
    pattern = reorder.convolutional(12, 17)
    frame = numbers(12_000_000)
    sent = pattern.reorder_frame(frame)
    check(sent[..3] == [0, 11_999_797, 11_999_594] and sent.last() == 11_997_755, "frame")
    check(pattern.inverse().reorder_frame(sent) == frame, "restored frame")
    check(Clock.monotonic() - start < 10s, "the time of a frame")
  })

  // No machine could hold this pattern's storage, or count through its shifts.
  timed("a frame of a million items under the widest shifts", () => {
    pattern = reorder.from_shifts([reorder.max_shift, -reorder.max_shift])
    sent = pattern.reorder_frame(numbers(1_000_000))
    check(sent[reorder.max_shift % 1_000_000] == 0, "frame")
    check(pattern.inverse().reorder_frame(sent) == numbers(1_000_000), "restored frame")
  })

  timed("a frame that's one block of 9 million items", () => {
    sent = reorder.transpose(3000, 3000).reorder_frame(numbers(9_000_000))
    check(sent == List.filled_by(9_000_000, place => place % 3000 * 3000 + place / 3000), "frame")
  })

  timed("the pattern for frames of 12 million items, and the bursts that they survive", () => {
    frames = reorder.convolutional(12, 17).for_frames(204 * 60_000)
    check(frames.period() == 204 * 60_000, "period")
    check(frames.longest_burst_survived(204, 8) == :up_to(96), "burst")
  })
}
