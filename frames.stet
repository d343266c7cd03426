// Reorders a whole frame at once. What runs off one end comes in again at the other.

part of reorder

// Why a frame can't be reordered. It never happens to one that's a whole number of periods.
pub type FrameProblem =
  | collision(Collision)  // Its `destination` is a place in the frame.
  | not_restored(Int)     // This holds the position of an item that the inverse wouldn't put back.

FrameProblem is Shown {
  fn text(self) -> Text {
    fault = match self {
      :collision(pair) =>
        "items {pair.first} and {pair.second} would both go to place {pair.destination}"
      :not_restored(item) => "the inverse wouldn't put item {item} back"
    }

    "the frame isn't a whole number of periods, and {fault}"
  }
}

// Returns the frame with each item at its destination, wrapped round into the frame. The first item
// is at position 0, and no delay is added. The same call with the inverse restores the frame.
//
// A frame that isn't a whole number of periods is refused if two of its items would share a place,
// or if the inverse wouldn't restore it.
pub fn Pattern.reorder_frame<T>(self, take frame: List<T>) -> List<T> fails FrameProblem {
  sources = @frame_sources(frame.size)

  // The items are moved and not copied, so they can be of any type.
  var waiting = List<T?>(), reordered = List<T>()
  waiting.reserve(frame.size)
  for item in take frame { waiting.push(item) }
  reordered.reserve(sources.size)
  for source in sources {
    edit slot = waiting.get(source) else panic("each source is in the frame")
    reordered.push(slot.take() else panic("each item goes to just one place"))
  }

  reordered
}

// Returns the position of the item that goes to each place of a frame.
fn Pattern.frame_sources(self, size: Size) -> List<Int> fails FrameProblem {
  var sources = List.filled(size, -1)  // This is -1 for a place that has no item yet.
  for item in 0..size {
    place = @destination(item).floor_mod(size)
    if sources[place] >= 0 {
      fail :collision(Collision { first: sources[place], second: item, destination: place })
    }

    sources[place] = item
  }

  // Unless the frame is a whole number of periods, wrapping round puts an item in another phase,
  // where the inverse may move it by the wrong amount.
  inverse = @inverse()
  for place, source in sources {
    if inverse.destination(place).floor_mod(size) != source { fail :not_restored(source) }
  }

  sources
}
