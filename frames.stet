// Reorders a whole frame at once. What runs off one end comes in again at the other.

part of reorder

// Why a frame can't be reordered. It never happens to one that's a whole number of periods.
pub type FrameProblem =
  | collision(Collision)  // Its `destination` is a place in the frame.
  | not_restored(Int)     // This holds the position of an item that the inverse wouldn't put back.

FrameProblem is Shown {
  fn text(self) -> Text {
    fault = match self {
      :collision(pair) =>
        "items {pair.first} and {pair.second} would both go to place {pair.destination}"
      :not_restored(item) => "the inverse wouldn't put item {item} back"
    }

    "the frame isn't a whole number of periods, and {fault}"
  }
}

// The place in a frame of `size` items where the item at a position ends up.
pub spec fn wrapped(shifts: [Int], size: Int, position: Int) -> Int {
  phase_of(moved(shifts, position), size)
}

// Where the item at a position goes if frames are sent back to back: to its place in its own frame.
pub spec fn sent_in_frames(shifts: [Int], size: Int, position: Int) -> Int {
  item = phase_of(position, size)
  position - item + wrapped(shifts, size, item)
}

// The inverse brings this item of a frame back to where it started.
spec fn comes_back(shifts: [Int], inverse: [Int], size: Int, item: Int) -> Bool {
  wrapped(inverse, size, wrapped(shifts, size, item)) == item
}

spec fn has_own_places(shifts: [Int], size: Int) -> Bool {
  every a in 0..size {
    every b in 0..a { wrapped(shifts, size, a) != wrapped(shifts, size, b) }
  }
}

spec fn shares_place(shifts: [Int], size: Int, pair: Collision) -> Bool {
  0 <= pair.first < pair.second < size
    and wrapped(shifts, size, pair.first) == pair.destination
    and wrapped(shifts, size, pair.second) == pair.destination
}

// A frame of this size is accepted just if this holds.
spec fn Pattern.restores_frames(self, size: Int) -> Bool {
  every item in 0..size { comes_back(@shifts, @inverse().shifts, size, item) }
}

// A frame of this size really has this problem. A collision is reported if there is one.
spec fn Pattern.has_frame_problem(self, size: Int, problem: FrameProblem) -> Bool {
  match problem {
    :collision(pair) => shares_place(@shifts, size, pair)
    :not_restored(item) => has_own_places(@shifts, size)
      and 0 <= item < size
      and not comes_back(@shifts, @inverse().shifts, size, item)
  }
}

// Returns the frame with each item at its destination, wrapped round into the frame. The first item
// is at position 0, and no delay is added. The same call with the inverse restores the frame.
//
// A frame that isn't a whole number of periods is refused if two of its items would share a place,
// or if the inverse wouldn't restore it. Its items are then dropped, so ask `for_frames` first if
// they can't be copied.
pub fn Pattern.reorder_frame<T>(self, take frame: List<T>) -> List<T> fails FrameProblem {
  spec size = (old frame).size
  claim never panics
  claim if succeeds {
    result.size == size and every item in 0..size {
      identical(result[wrapped(@shifts, size, item)], (old frame)[item])
    }
  }

  claim if size % @period() == 0 { succeeds }
  claim succeeds == @restores_frames(size)
  claim if fails FrameProblem(problem) { @has_frame_problem(size, problem) }
  claim if fails FrameProblem(problem) { @frame_sources(size) fails problem }

  proof whole_periods_are_restored(self, size)
  sources = @frame_sources(frame.size)

  // The items are moved and not copied, so they can be of a `unique type`. A refusal drops them, so
  // they can't be of one that's `must finish`.
  var waiting = List<T?>(), reordered = List<T>()
  waiting.reserve(frame.size)
  for at, item in take frame {
    invariant waiting.size == at
    invariant every done in 0..at { identical(waiting[done], some((old frame)[done])) }

    waiting.push(item)
  }

  reordered.reserve(sources.size)
  for place, source in sources {
    invariant waiting.size == size and reordered.size == place
    invariant every done in 0..place { identical(reordered[done], (old frame)[sources[done]]) }
    invariant every later in place..size {
      identical(waiting[sources[later]], some((old frame)[sources[later]]))
    }

    // An index alone would copy the item, so it's taken out of an optional. The claims rule out the
    // panic, but an optional has to be unwrapped somehow.
    reordered.push(waiting[source].take() else panic("each item goes to just one place"))
  }

  reordered
}

// Returns the pattern of frames of this size that are sent back to back. It moves each item to the
// place in its own frame that `reorder_frame` does, so ask it about the bursts that frames survive.
//
// It's refused just when such a frame would be, and with the same report.
pub fn Pattern.for_frames(self, size: Length) -> Pattern fails FrameProblem {
  claim if succeeds {
    every position: Int {
      moved(result.shifts, position) == sent_in_frames(@shifts, size, position)
    }
  }

  claim succeeds == @restores_frames(size)
  claim if fails FrameProblem(problem) { @frame_sources(size) fails problem }

  @check_frame_size(size)
  shifts = List<Shift>.filled_by(size, item => @place_in_frame(size, item) - item)
  prove every item in 0..size { landing(shifts, item) == wrapped(@shifts, size, item) }
  shortened(shifts)
}

// Refuses a size just as a frame of that size is refused.
fn Pattern.check_frame_size(self, size: Length) fails FrameProblem {
  // A whole number of periods is never refused, so it needs no work.
  proof whole_periods_are_restored(self, size)
  if size % @period() == 0 { return }

  // Only the refusal is wanted. Making the shifts from these sources would take twice the memory,
  // and in a large frame it's slower than working out each place again.
  _ = @frame_sources(size)
}

fn Pattern.place_in_frame(self, size: Length, position: Position) -> Int {
  claim result == wrapped(@shifts, size, position)

  @destination(position).floor_mod(size)
}

// Returns the position of the item that goes to each place of a frame. Every refusal is made here.
fn Pattern.frame_sources(self, size: Int) -> List<Int> fails FrameProblem {
  proved require 0 <= size <= max_shift
  claim if succeeds {
    result.size == size
      and (every item in 0..size { result[wrapped(@shifts, size, item)] == item })
      and every place, source in result {
        0 <= source < size and wrapped(@shifts, size, source) == place
      }
  }

  claim succeeds == @restores_frames(size)
  claim if fails FrameProblem(problem) { @has_frame_problem(size, problem) }

  var sources = List.filled(size, -1)  // This is -1 for a place that has no item yet.
  for item in 0..size {
    invariant every done in 0..item { sources[wrapped(@shifts, size, done)] == done }
    invariant every place, source in sources {
      source == -1 or (0 <= source < item and wrapped(@shifts, size, source) == place)
    }

    place = @place_in_frame(size, item)
    if sources[place] >= 0 {
      fail :collision(Collision { first: sources[place], second: item, destination: place })
    }

    sources[place] = item
  }

  // There are as many items as places, so none is left empty.
  proof pigeonhole_in_range(range_list(0, size), item => wrapped(@shifts, size, item), 0, size)

  // Unless the frame is a whole number of periods, wrapping round puts an item in another phase,
  // where the inverse may move it by the wrong amount.
  inverse = @inverse()
  for place, source in sources {
    if inverse.place_in_frame(size, place) != source { fail :not_restored(source) }
  }

  sources
}
