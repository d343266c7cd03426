type Index = Int where -2 <= it <= 21
type SmallEntry = Int where no_codeword <= it <= 9
type Codewords = List<SmallEntry> where it.size <= 19
data Run { from: Index, to: Index, is_added: Bool }

test "the leader is the lowest codeword with the most hits" (drawn: Codewords, runs: List<Run>) {
  codewords = drawn.map(codeword => Entry(codeword)) + [5]
  var tally = Tally.new(codewords), counts = List.filled(codewords.size, 0)
  for run in runs {
    (from, to) = (min(run.from, run.to), max(run.from, run.to))
    amount = if run.is_added { 1 } else { -1 }
    tally.add(from, to, amount)

    var scores = List<Score>()
    for index, codeword in codewords {
      if from <= index < to { counts[index] += amount }
      if codeword != no_codeword { scores.push(Score { hits: counts[index], codeword }) }
    }

    expect tally.leader() == scores.min_by(score => (-score.hits, score.codeword))
  }
}

test "a tally with no codewords has no leader" {
  var tally = Tally.new([no_codeword, no_codeword, no_codeword])
  tally.add(0, 3, 1)
  expect tally.leader().hits < 0
}
