// Runs a pattern on a live stream, in exactly the storage that it reports.
//
// Each arriving item takes the slot of the one that leaves on that tick. So a slot is next used
// when its item is due, just as a juggler throws a ball again on the beat that it's caught.
// Following a slot from phase to phase traces an orbit, which has one slot for each cycle that it
// takes to come round. Each phase of the orbit uses those slots in rotation.

part of reorder

// One phase's view of its orbit, which has the slots `start..end`. There are none if the phase's
// items leave as they arrive. The phase uses the slot below `above` next, and wraps round at
// `start`.
data Rotation { start: Size, end: Size, above: Size }

pub type Reorderer<T: Owned> { slots: List<T?>, rotations: List<Rotation>, phase: Size, held: Int }
  where phase < rotations.size

// Makes a reorderer that gives out the item of tick `i` at tick `destination(i) + delay()`. The
// first tick is 0. This allocates all `pattern.storage()` slots at once.
pub fn Reorderer.new(pattern: Pattern) -> Reorderer<T> {
  claim terminates

  period = pattern.period()
  delay = pattern.delay()
  var slots = List<T?>(), rotations = List.filled(period, Rotation { start: 0, end: 0, above: 0 })
  slots.reserve(pattern.storage())
  var is_placed = List.filled(period, false), orbit = List<Size>()
  for first in 0..period {
    start = slots.size
    orbit.clear()
    var phase = first
    while not is_placed[phase] {
      decreases is_placed.count(placed => not placed)

      is_placed[phase] = true
      orbit.push(phase)
      rotations[phase].above = slots.size
      departure = pattern.destination(phase) + delay
      for _ in 0..departure / period { slots.push(none) }
      phase = departure.floor_mod(period)
    }

    for member in orbit {
      edit rotation = rotations.get(member) else panic("an orbit holds only phases")
      rotation.start = start
      rotation.end = slots.size
    }
  }

  Reorderer { slots, rotations, phase: 0, held: 0 }
}

// Makes a reorderer that restores the order of what `Reorderer.new(pattern)` gives out, if it gets
// each of that one's results in turn, gaps included. That isn't `Reorderer.new(pattern.inverse())`,
// since the first one's delay puts the stream out of step with the cycle.
pub fn Reorderer.undoing(pattern: Pattern) -> Reorderer<T> fails Problem {
  Reorderer<T>.new(pattern.runnable().inverse())
}

// Runs one tick. Takes the item that arrives, and returns the one that leaves. None is a gap, which
// moves as an item would, and the stream before the first tick is all gaps.
pub fn Reorderer.step(edit self, take item: T?) -> T? {
  edit rotation = @rotations[@phase]
  @phase = if @phase + 1 == @rotations.size { 0 } else { @phase + 1 }
  if rotation.start >= rotation.end { return item }

  rotation.above = (if rotation.above > rotation.start { rotation.above } else { rotation.end }) - 1
  edit slot = @slots.get(rotation.above) else panic("a rotation stays inside its orbit's slots")
  if item is not none { @held += 1 }
  if slot is not none { @held -= 1 }
  replace(edit slot, item)
}

// Says whether every item has left. To end a stream, call `step(none)` until they have.
pub fn Reorderer.is_empty(self) -> Bool { @held == 0 }
