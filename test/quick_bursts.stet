// Asks about bursts where the period is about a million and a codeword about 8000, whatever factors
// they share. Each answer has to come back within 10 seconds.

import random
import reorder { Pattern }
import ./checks { check }

fn quickly<T>(question: Str, ask: fn() -> T fails reorder.Problem) -> T {
  start = Clock.monotonic()
  answer = ask()
  time = Clock.monotonic() - start
  Console.print("  {question}: {time.ms()} ms")
  if time > 10s { panic("too slow: {question} took {time}") }
  answer
}

// Shuffles each run of `reach` items, and moves each item by up to `cycles` whole periods.
fn shuffled(edit rng: random.Rng, period: Size, reach: Size, cycles: Int) -> Pattern {
  var destinations = List.filled_by(period, item => item)
  for start in 0..period by reach {
    rng.shuffle(edit destinations[start..min(start + reach, period)])
  }

  for edit destination in destinations { destination += rng.between(0, cycles) * period }
  reorder.block(destinations)
}

// The code may mend anything from one item to all but one, and its size shares the given factor.
fn ask_all(edit rng: random.Rng, name: Str, pattern: Pattern, factor: Int = 1) {
  var size = rng.between(7000, 10_000)
  while size.gcd(pattern.period()) != factor { size += 1 }
  mends = rng.between(1, rng.choice([16, size - 1]) else panic("there are two"))
  Console.print("{name}, with {mends} mended in {size}")

  quiet = quickly("quiet time", () => pattern.quiet_time(size))
  survived = quickly("longest burst", () => pattern.longest_burst_survived(size, mends))
  :up_to(longest) = survived else panic("the code doesn't mend everything")
  check(longest <= quiet, "quiet time")

  worst = quickly("worst burst", () => pattern.worst_burst(size, longest + 1))
  check(worst.hits == mends + 1, "worst burst")
}

fn main() {
  Console.print("the table of 1024 by 1024, with codewords of 8191")
  pattern = reorder.transpose(1024, 1024)
  check(quickly("quiet time", () => pattern.quiet_time(8191)) == 2_095_110, "quiet time")

  survived = quickly("longest burst", () => pattern.longest_burst_survived(8191, 16))
  check(survived == :up_to(1032), "longest burst")

  worst = quickly("worst burst", () => pattern.worst_burst(8191, 1033))
  check((worst.hits, worst.codeword, worst.first_tick) == (17, 128, 2_095_104), "worst burst")

  var rng = random.new(1)
  for factor in [2, 16, 128, 256] {
    ask_all(edit rng, "a shuffle", shuffled(edit rng, 1 << 20, 1 << 20, 0), factor)
  }

  ask_all(edit rng, "a shuffle of prime length", shuffled(edit rng, 1_048_583, 1_048_583, 0))
  ask_all(edit rng, "a shuffle with wide shifts", shuffled(edit rng, 1_000_000, 1_000_000, 1 << 38))
  ask_all(edit rng, "a shuffle of near neighbors", shuffled(edit rng, 1_000_000, 5, 0))
  ask_all(edit rng, "a narrow table", reorder.transpose(16, 65_537))
  ask_all(edit rng, "delay lines", reorder.convolutional(1_000_000, -3))
}
