// Counts the items that a burst hits in each codeword of a batch, and knows which has the most.
//
// An item belongs to the codewords at a run of indexes, so each index keeps just how its count
// differs from the one before. Those are the leaves of a binary tree, whose root has the leader. So
// an item takes two walks up the tree, however many codewords it's in.

part of reorder

// This marks a phase in which no codeword starts. An optional would be plainer, but it's larger,
// and its branches can double the time of a walk up the tree.
const no_codeword = -1

// A codeword, counted from 0, or else `no_codeword`.
type Entry = Int where it >= no_codeword

// A codeword, and how many of its items are hit.
data Score { hits: Int, codeword: Int }

// What an item does to a count, as a burst takes it in or lets it go.
type Step = Int where -1 <= it <= 1

// A leaf with no codeword starts this far behind, so that it never leads one that has.
const handicap = 1 << 60

// A run of leaves. `change` is how much the count rises across it, and the leader's hits are
// counted from the leaf just before it.
data Node { change: Int, leader: Score }

// The root is node 1, and the children of node `i` are `2i` and `2i + 1`. The second half of the
// nodes are the leaves.
type Tally {
  nodes: List<Node>,

  // These exist only in proofs.
  codewords: ProofOnly<List<Entry>>,
  walks: ProofOnly<Int>,
} where nodes.size >= 2
  claim is_tree(@nodes) and has_leaves(@nodes, @codewords)
  claim 0 <= @walks < handicap and every node in @nodes { node.is_within(@walks) }
  claim every index in 0..@nodes.size / 2 { count_at(@nodes, index) <= @walks }

spec fn Tally.hits(self, index: Int) -> Int { count_at(@nodes, index) }

// The lower codeword wins a tie.
fn Score.beats(self, other: Score) -> Bool {
  @hits > other.hits or (@hits == other.hits and @codeword < other.codeword)
}

fn Node.followed_by(self, next: Node) -> Node {
  proved require @is_within(handicap), next.is_within(handicap)
  claim is_join(self, next, result)

  rival = Score { hits: @change + next.leader.hits, codeword: next.leader.codeword }
  Node { change: @change + next.change, leader: if rival.beats(@leader) { rival } else { @leader } }
}

// Makes a tally with no hits.
fn Tally.new(codewords: [Entry]) -> Tally {
  claim result.codewords == codewords and result.walks == 0
  claim every index in 0..codewords.size { result.hits(index) == 0 }

  var width = 1
  while width < codewords.size {
    invariant is_power_of_two(width)

    width *= 2
  }

  unused = Node { change: 0, leader: Score { hits: -handicap, codeword: no_codeword } }
  var nodes = List.filled(2 * width, unused)
  for index, codeword in codewords {
    invariant every node in nodes { node.is_within(0) }

    if codeword != no_codeword { nodes[width + index].leader = Score { hits: 0, codeword } }
  }

  for node in reverse 1..width {
    invariant every each in nodes { each.is_within(0) }
    invariant has_leaves(nodes, codewords)
    invariant every done in node..width { is_up_to_date(nodes, done) }

    nodes[node] = nodes[2 * node].followed_by(nodes[2 * node + 1])
  }

  Tally { nodes, codewords: proof_only(codewords), walks: proof_only(0) }
}

// Adds to the count at each index in `from..to`. That run may go past either end.
fn Tally.add(edit self, from: Int, to: Int, amount: Step) {
  proved require from <= to, @walks + 2 < handicap
  claim @codewords == old @codewords and @walks <= old @walks + 2
  claim every index in 0..@codewords.size {
    @hits(index) == (old self).hits(index) + if from <= index < to { amount } else { 0 }
  }

  @add_from(max(from, 0), amount)
  @add_from(max(to, 0), -amount)
}

fn Tally.add_from(edit self, from: Int, amount: Step) {
  proved require from >= 0, @walks + 1 < handicap
  claim @codewords == old @codewords and @walks <= old @walks + 1
  claim every index in 0..@codewords.size {
    @hits(index) == (old self).hits(index) + if index >= from { amount } else { 0 }
  }

  width = @nodes.size / 2
  if from >= width { return }
  spec before = @nodes
  var node = width + from
  @walks = proof_only(@walks + 1)
  @nodes[node].change += amount
  @nodes[node].leader.hits += amount
  while node > 1 {
    // Only this node's parent is out of date. Its sibling and the nodes above are as they were.
    invariant every other in 1..width { other == node / 2 or is_up_to_date(@nodes, other) }
    invariant every other in 0..=node + 1 - node % 2 {
      other == node or @nodes[other] == before[other]
    }

    invariant @nodes[node].change == before[node].change + amount
      and -1 <= @nodes[node].leader.hits - before[node].leader.hits <= 1
    decreases node

    node /= 2
    @nodes[node] = @nodes[2 * node].followed_by(@nodes[2 * node + 1])
  }
}

// Returns the lowest of the codewords that have the most hits. If there are no codewords, its hits
// are negative.
fn Tally.leader(self) -> Score {
  claim every index, codeword in @codewords {
    codeword == no_codeword or not outranks(@hits(index), codeword, result)
  }

  claim result.hits < 0 or any index, codeword in @codewords {
    codeword != no_codeword and result.codeword == codeword and result.hits == @hits(index)
  }

  proof node_sums_up(@nodes, 1, 0, @nodes.size / 2)
  prove every index in 0..@nodes.size / 2 {
    leaf = @nodes[@nodes.size / 2 + index]
    hits_from(@nodes, 0, index) == @hits(index) + leaf.leader.hits - leaf.change
  }

  @nodes[1].leader
}
