type Index = Int where -2 <= it <= 21
type Codeword = Int where -1 <= it <= 9
type Codewords = List<Codeword> where it.size <= 19
data Run { from: Index, to: Index, is_added: Bool }

test "the leader is the lowest codeword with the most hits" (drawn: Codewords, runs: List<Run>) {
  codewords = drawn.map(codeword => Int(codeword)) + [5]
  var tally = Tally.new(codewords), counts = List.filled(codewords.size, 0)
  for run in runs {
    (from, to) = (min(run.from, run.to), max(run.from, run.to))
    amount = if run.is_added { 1 } else { -1 }
    tally.add(from, to, amount)

    var scores = List<Score>()
    for index, codeword in codewords {
      if from <= index < to { counts[index] += amount }
      if codeword >= 0 { scores.push(Score { hits: counts[index], codeword }) }
    }

    expect tally.leader() == scores.min_by(score => (-score.hits, score.codeword))
  }
}

test "a tally with no codewords has no leader" {
  var tally = Tally.new([-1, -1, -1])
  tally.add(0, 3, 1)
  expect tally.leader().hits < 0
}
