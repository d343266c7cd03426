// Answers the questions about bursts by going through the cycle a codeword at a time.

part of reorder

fn Pattern.quiet_time_by_codewords(self, codeword_size: Length, codewords: Int) -> Int {
  proved require @is_cycle(codeword_size, codewords)

  spec schedule = @schedule()
  claim schedule.is_quiet_time(codeword_size, result)

  var widest = @quiet_time_of_one_codeword(codeword_size, 0)
  for codeword in 1..codewords {
    invariant every done in 0..codeword { schedule.leaves_within(codeword_size, done, widest) }

    widest = max(widest, @quiet_time_of_one_codeword(codeword_size, codeword))
  }

  prove every codeword: Int { schedule.leaves_within(codeword_size, codeword, widest) } by {
    codeword_repeats(schedule, codeword_size, codewords, codeword)
  }

  widest
}

fn Pattern.longest_burst_by_codewords(
  self,
  codeword_size: Length,
  codewords: Int,
  mends: Strength,
) -> Int {
  proved require @is_cycle(codeword_size, codewords), mends < codeword_size

  spec schedule = @schedule()
  claim schedule.is_longest_burst(codeword_size, mends, result)

  var longest = @longest_burst_of_one_codeword(codeword_size, 0, mends)
  for codeword in 1..codewords {
    longest = min(longest, @longest_burst_of_one_codeword(codeword_size, codeword, mends))
  }

  prove every codeword: Int {
    schedule.hits_at_most(codeword_size, codeword, longest, mends)
  } by {
    hits_repeat(schedule, codeword_size, codewords, codeword, longest, mends)
  }

  longest
}

fn Pattern.worst_burst_by_codewords(
  self,
  codeword_size: Length,
  codewords: Int,
  length: Length,
) -> WorstBurst {
  proved require @is_cycle(codeword_size, codewords)

  spec schedule = @schedule()
  claim schedule.is_worst_burst(codeword_size, length, result)
  claim 0 <= result.first_tick <= max_position

  delay = @delay()
  var worst = @worst_burst_of_one_codeword(codeword_size, 0, length, delay)
  for codeword in 1..codewords {
    burst = @worst_burst_of_one_codeword(codeword_size, codeword, length, delay)
    if burst.hits > worst.hits { worst = burst }
  }

  prove every codeword: Int {
    schedule.hits_at_most(codeword_size, codeword, length, worst.hits)
  } by {
    hits_repeat(schedule, codeword_size, codewords, codeword, length, worst.hits)
  }

  worst
}
