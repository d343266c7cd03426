// Asks about bursts where the period is about a million and a codeword about 8000, whatever factors
// they share. Each answer has to come back within 10 seconds.

import reorder

fn check(is_right: Bool, what: Str) {
  if not is_right { panic("wrong answer: {what}") }
}

fn quickly<T>(question: Str, ask: fn() -> T fails reorder.Problem) -> T {
  start = Clock.monotonic()
  answer = ask()
  time = Clock.monotonic() - start
  Console.print("  {question}: {time.ms()} ms")
  if time > 10s { panic("too slow: {question} took {time}") }
  answer
}

fn main() {
  Console.print("the table of 1024 by 1024, with codewords of 8191")
  pattern = reorder.transpose(1024, 1024)
  check(quickly("quiet time", () => pattern.quiet_time(8191)) == 2_095_110, "quiet time")

  survived = quickly("longest burst", () => pattern.longest_burst_survived(8191, 16))
  check(survived == :up_to(1032), "longest burst")

  worst = quickly("worst burst", () => pattern.worst_burst(8191, 1033))
  check((worst.hits, worst.codeword, worst.first_tick) == (17, 128, 2_095_104), "worst burst")
}
