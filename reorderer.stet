// Runs a pattern on a live stream, in exactly the storage that it reports.

part of reorder

pub type Reorderer<T: Owned> { slots: List<T?>, rotations: List<Rotation>, phase: Size, held: Int }
  where phase < rotations.size

// Makes a reorderer that gives out the item of tick `i` at tick `destination(i) + delay()`. The
// first tick is 0. This allocates all `pattern.storage()` slots at once.
pub fn Reorderer.new(pattern: Pattern) -> Reorderer<T> {
  claim never panics
  claim terminates
  claim result.slots.size == pattern.storage()

  var slots = List<T?>.filled_by(pattern.storage(), _ => none)
  Reorderer { rotations: share_out(pattern, slots.size), slots, phase: 0, held: 0 }
}

// Makes a reorderer that restores the order of what `Reorderer.new(pattern)` gives out, if it gets
// each of that one's results in turn, gaps included. That isn't `Reorderer.new(pattern.inverse())`,
// since the first one's delay puts the stream out of step with the cycle.
pub fn Reorderer.undoing(pattern: Pattern) -> Reorderer<T> fails Problem {
  Reorderer<T>.new(pattern.runnable().inverse())
}

// Runs one tick. Takes the item that arrives, and returns the one that leaves. None is a gap, which
// moves as an item would, and the stream before the first tick is all gaps.
pub fn Reorderer.step(edit self, take item: T?) -> T? {
  edit rotation = @rotations[@phase]
  @phase = if @phase + 1 == @rotations.size { 0 } else { @phase + 1 }
  if rotation.start >= rotation.end { return item }

  rotation.above = (if rotation.above > rotation.start { rotation.above } else { rotation.end }) - 1
  edit slot = @slots.get(rotation.above) else panic("a rotation stays inside its orbit's slots")
  if item is not none { @held += 1 }
  if slot is not none { @held -= 1 }
  replace(edit slot, item)
}

// Says whether every item has left. To end a stream, call `step(none)` until they have.
pub fn Reorderer.is_empty(self) -> Bool { @held == 0 }
