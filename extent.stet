// How far a run of items is spread out, which is what the quiet time depends on.

part of reorder

// A position in a codeword that starts in the first cycle, or at its end. Since this can't be
// negative, its phase is quicker to find.
type EarlyPosition = Int where 0 <= it <= 2 * max_shift

// Where such an item goes. Two of these can be subtracted.
type Destination = Int where -max_shift <= it <= 3 * max_shift

// The lowest and the highest destination of a run of items.
data Extent { first: Destination, last: Destination }

spec fn is_extent(shifts: [Int], from: Int, to: Int, extent: Extent) -> Bool {
  (every item in from..to { extent.first <= moved(shifts, item) <= extent.last })
    and (any item in from..to { moved(shifts, item) == extent.first })
    and any item in from..to { moved(shifts, item) == extent.last }
}

// The ticks from the first departure to the last.
fn Extent.span(self) -> Int { @last - @first }

fn Extent.joined(self, other: Extent) -> Extent {
  Extent { first: min(@first, other.first), last: max(@last, other.last) }
}

fn Pattern.extent_of_item(self, item: EarlyPosition) -> Extent {
  destination = @destination(item)
  Extent { first: destination, last: destination }
}

fn Pattern.extent_of_run(self, from: EarlyPosition, to: EarlyPosition) -> Extent {
  proved require from < to
  claim is_extent(@shifts, from, to, result)

  var extent = @extent_of_item(from)
  for item in from + 1..to { extent = extent.joined(@extent_of_item(item)) }

  extent
}
