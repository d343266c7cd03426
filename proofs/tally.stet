// Why the root of a tally has the leader.

part of reorder

spec fn is_power_of_two(number: Int) -> Bool {
  number == 1 or (number > 1 and number % 2 == 0 and is_power_of_two(number / 2))
}

// The count at an index, which is all the changes up to it.
spec fn count_at(nodes: [Node], index: Int) -> Int {
  decreases index + 1

  if index < 0 or index >= nodes.size / 2 { return 0 }
  count_at(nodes, index - 1) + nodes[nodes.size / 2 + index].change
}

spec fn outranks(hits: Int, codeword: Int, other: Score) -> Bool {
  hits > other.hits or (hits == other.hits and codeword < other.codeword)
}

spec fn is_join(left: Node, right: Node, both: Node) -> Bool {
  hits = left.change + right.leader.hits
  both.change == left.change + right.change
    and if outranks(hits, right.leader.codeword, left.leader) {
      both.leader.hits == hits and both.leader.codeword == right.leader.codeword
    } else {
      both.leader == left.leader
    }
}

spec fn is_up_to_date(nodes: [Node], node: Int) -> Bool {
  1 <= node < nodes.size / 2 and is_join(nodes[2 * node], nodes[2 * node + 1], nodes[node])
}

spec fn is_tree(nodes: [Node]) -> Bool {
  nodes.size % 2 == 0
    and is_power_of_two(nodes.size / 2)
    and every node in 1..nodes.size / 2 { is_up_to_date(nodes, node) }
}

// Each leaf names its codeword, or has the handicap.
spec fn has_leaves(nodes: [Node], codewords: [Entry]) -> Bool {
  codewords.size <= nodes.size / 2 and every index in 0..nodes.size / 2 {
    leaf = nodes[nodes.size / 2 + index]
    if index < codewords.size and codewords[index] != no_codeword {
      leaf.leader.hits == leaf.change and leaf.leader.codeword == codewords[index]
    } else {
      leaf.leader.hits == leaf.change - handicap
    }
  }
}

// A walk up the tree changes each number by at most 1, so none can overflow.
spec fn Node.is_within(self, walks: Int) -> Bool {
  -walks <= @change <= walks and -handicap - walks <= @leader.hits <= walks
}

// The hits at an index, less any handicap, counted from just before the index `from`.
spec fn hits_from(nodes: [Node], from: Int, index: Int) -> Int {
  if index < 0 or index >= nodes.size / 2 { return 0 }
  count_at(nodes, index - 1) - count_at(nodes, from - 1) + nodes[nodes.size / 2 + index].leader.hits
}

spec fn sums_up(nodes: [Node], from: Int, to: Int, node: Node) -> Bool {
  width = nodes.size / 2
  0 <= from < to <= width
    and node.change == count_at(nodes, to - 1) - count_at(nodes, from - 1)
    and (every index in from..to {
      not outranks(hits_from(nodes, from, index), nodes[width + index].leader.codeword, node.leader)
    })
    and any index in from..to {
      node.leader.hits == hits_from(nodes, from, index)
        and node.leader.codeword == nodes[width + index].leader.codeword
    }
}

// A node sums up the `span` leaves below it.
proof fn node_sums_up(nodes: [Node], node: Int, from: Int, span: Int) {
  require is_tree(nodes), is_power_of_two(span), 1 <= node < nodes.size
  require 0 <= from <= nodes.size / 2 - span, node * span == nodes.size / 2 + from
  claim sums_up(nodes, from, from + span, nodes[node])
  decreases span

  if span > 1 {
    half = span / 2
    node_sums_up(nodes, 2 * node, from, half)
    node_sums_up(nodes, 2 * node + 1, from + half, half)
  }
}
