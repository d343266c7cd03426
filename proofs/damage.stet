// Why the damage has just the items that a burst hits.

part of reorder

// An Int in a claim has only 64 bits, and a codeword's items can be beyond those.
spec data Item { position: Int }

// The inverse takes a run of destinations back to just the items that are sent there, once each.
proof fn sources_are_hit(shifts: [Int], inverse: [Int], start: Int, sources: [Int]) {
  require shifts.size > 0, is_collision_free(shifts), is_inverse(shifts, inverse)
  require every offset, source in sources { source == moved(inverse, start + offset) }
  claim sources.all_distinct(source => source)
  claim every item: Item {
    sources.has(item.position) == (start <= moved(shifts, item.position) < start + sources.size)
  }

  prove every offset, source in sources { moved(shifts, source) == start + offset } by {
    back_and_there(shifts, inverse, start + offset)
  }

  prove every item: Item {
    offset = moved(shifts, item.position) - start
    if 0 <= offset < sources.size { sources[offset] == item.position }
  } by {
    there_and_back(shifts, inverse, item.position)
  }
}

spec fn lists_items(damage: [Erasures], items: [Int], codeword_size: Int) -> Bool {
  every codeword: Int {
    every place in 0..codeword_size {
      is_erased(damage, codeword, place) == items.has(codeword * codeword_size + place)
    }
  }
}

// A later item joins the last codeword, or begins a new one.
proof fn erasing_goes_on(
  before: [Erasures],
  after: [Erasures],
  items: [Int],
  codeword_size: Int,
  codeword: Int,
  place: Int,
) {
  require 0 <= place < codeword_size,
    every item in items { item < codeword * codeword_size + place }
  require is_in_order(before, codeword_size), lists_items(before, items, codeword_size)
  require after.size > 0, after[after.size - 1].codeword == codeword
  require if before.size > 0 and before[before.size - 1].codeword == codeword {
    after.size == before.size
      and after[after.size - 1].places == before[before.size - 1].places + [place]
  } else {
    after.size == before.size + 1 and after[after.size - 1].places == [place]
  }

  require every at in 0..after.size - 1 { after[at] == before[at] }
  claim is_in_order(after, codeword_size)
  claim lists_items(after, items + [codeword * codeword_size + place], codeword_size)

  prove every erasures in before {
    every earlier in erasures.places {
      erasures.codeword < codeword or (erasures.codeword == codeword and earlier < place)
    }
  } by {
    prove is_erased(before, erasures.codeword, earlier)
  }
}
