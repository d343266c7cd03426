// Which items an actual burst of errors has hit.

part of reorder

// The places that a burst hits in one codeword, in ascending order.
pub data Erasures { codeword: Int, places: List<Int> }

// Each codeword is listed once and has some places, and both are in ascending order.
spec fn is_in_order(damage: [Erasures], codeword_size: Int) -> Bool {
  damage.strictly_sorted((a, b) => a.codeword < b.codeword) and every erasures in damage {
    erasures.places.size > 0
      and erasures.places.strictly_sorted((a, b) => a < b)
      and every place in erasures.places { 0 <= place < codeword_size }
  }
}

spec fn is_erased(damage: [Erasures], codeword: Int, place: Int) -> Bool {
  any erasures in damage { erasures.codeword == codeword and erasures.places.has(place) }
}

// Returns each codeword that a burst hits, in ascending order, for a receiver to hand to its
// decoder. The stream is endless, so a codeword may be negative. For a frame, see `for_frames`.
pub fn Pattern.damage(
  self,
  codeword_size: Length,
  first_tick: Position,
  length: Length,
) -> List<Erasures> {
  spec schedule = @schedule()
  spec burst = Burst { first_tick, length }
  claim is_in_order(result, codeword_size)
  claim every codeword: Int {
    every place in 0..codeword_size {
      is_erased(result, codeword, place)
        == burst.covers(schedule.leaves(codeword_size, codeword, place))
    }
  }

  by_codeword(@items_hit(first_tick, length), codeword_size)
}

// Returns the positions of the items that leave during a burst, in ascending order.
fn Pattern.items_hit(self, first_tick: Position, length: Length) -> List<Int> {
  claim result.strictly_sorted((a, b) => a < b)
  claim every item: Item {
    result.has(item.position) == Burst { first_tick, length }.covers(@schedule().due(item.position))
  }

  inverse = @inverse()
  start = first_tick - @delay()

  // These may be outside a Position's range, so the inverse's `destination` can't take them.
  var items = List.filled_by(length, offset => {
    destination = start + offset
    destination + inverse.shifts[destination.floor_mod(@period())]
  })

  spec sources = items
  proof sources_are_hit(@shifts, inverse.shifts, start, sources)
  items.sort()
  items
}

// Shares out ascending positions among their codewords.
fn by_codeword(items: [Int], codeword_size: Length) -> List<Erasures> {
  proved require items.strictly_sorted((a, b) => a < b)
  claim is_in_order(result, codeword_size)
  claim lists_items(result, items, codeword_size)

  var damage = List<Erasures>()
  for at, item in items {
    spec before = damage
    (codeword, place) = (item.floor_div(codeword_size), item.floor_mod(codeword_size))
    if damage.size > 0 and damage[damage.size - 1].codeword == codeword {
      damage[damage.size - 1].places.push(place)
    } else {
      damage.push(Erasures { codeword, places: [place] })
    }

    proof erasing_goes_on(before, damage, items[..at], codeword_size, codeword, place)
  }

  damage
}
