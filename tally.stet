// Counts the items that a burst hits in each codeword of a batch, and knows which has the most.
//
// An item belongs to the codewords in a run of slots, so each slot keeps just how its count differs
// from the one before. Those are the leaves of a binary tree, whose root has the leader. So an item
// takes two walks up the tree, however many codewords it's in.

part of reorder

// A codeword, and how many of its items are hit.
data Score { hits: Int, codeword: Int }

// A slot with no codeword starts this far behind, so that it never leads one that has.
const handicap = 1 << 60

// A run of slots. `change` is how much the count rises across it, and the leader's hits are counted
// from the slot just before it.
data Node { change: Int, leader: Score }

// The root is node 1, and the children of node `i` are `2i` and `2i + 1`. The second half of the
// nodes are the slots.
type Tally { nodes: List<Node> } where nodes.size >= 2

// The lower codeword wins a tie.
fn Score.beats(self, other: Score) -> Bool {
  @hits > other.hits or (@hits == other.hits and @codeword < other.codeword)
}

fn Node.followed_by(self, next: Node) -> Node {
  rival = Score { hits: @change + next.leader.hits, codeword: next.leader.codeword }
  Node { change: @change + next.change, leader: if rival.beats(@leader) { rival } else { @leader } }
}

// Makes a tally with no hits. A slot that has no codeword holds -1.
fn Tally.new(codewords: [Int]) -> Tally {
  var width = 1
  while width < codewords.size { width *= 2 }
  unused = Node { change: 0, leader: Score { hits: -handicap, codeword: -1 } }
  var nodes = List.filled(2 * width, unused)
  for slot, codeword in codewords {
    if codeword >= 0 { nodes[width + slot].leader = Score { hits: 0, codeword } }
  }

  for node in reverse 1..width {
    nodes[node] = nodes[2 * node].followed_by(nodes[2 * node + 1])
  }

  Tally { nodes }
}

// Adds to the count of each slot in `from..to`. That run may go past either end.
fn Tally.add(edit self, from: Int, to: Int, amount: Int) {
  @add_from(max(from, 0), amount)
  @add_from(max(to, 0), -amount)
}

fn Tally.add_from(edit self, slot: Int, amount: Int) {
  width = @nodes.size / 2
  if slot >= width { return }
  var node = width + slot
  @nodes[node].change += amount
  @nodes[node].leader.hits += amount
  while node > 1 {
    node /= 2
    @nodes[node] = @nodes[2 * node].followed_by(@nodes[2 * node + 1])
  }
}

// Returns the lowest of the codewords that have the most hits.
fn Tally.leader(self) -> Score { @nodes[1].leader }
