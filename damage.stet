// Which items an actual burst of errors has hit.

part of reorder

// The places that a burst hits in one codeword, in ascending order.
pub data Erasures { codeword: Int, places: List<Int> }

// Returns each codeword that a burst hits, in ascending order, for a receiver to hand to its
// decoder. The stream is endless, so a codeword may be negative.
pub fn Pattern.damage(
  self,
  codeword_size: Length,
  first_tick: Position,
  length: Length,
) -> List<Erasures> {
  by_codeword(@items_hit(first_tick, length), codeword_size)
}

// Returns the positions of the items that leave during a burst, in ascending order.
fn Pattern.items_hit(self, first_tick: Position, length: Length) -> List<Int> {
  inverse = @inverse()
  start = first_tick - @delay()

  // These may be outside a Position's range, so the inverse's `destination` can't take them.
  var items = List.filled_by(length, offset => {
    destination = start + offset
    destination + inverse.shifts[destination.floor_mod(@period())]
  })

  items.sort()
  items
}

// Shares out ascending positions among their codewords.
fn by_codeword(items: [Int], codeword_size: Length) -> List<Erasures> {
  var damage = List<Erasures>()
  for item in items {
    (codeword, place) = (item.floor_div(codeword_size), item.floor_mod(codeword_size))
    if damage.size > 0 and damage[damage.size - 1].codeword == codeword {
      damage[damage.size - 1].places.push(place)
    } else {
      damage.push(Erasures { codeword, places: [place] })
    }
  }

  damage
}
