# Notes

## Open questions
- **Can a delay be negative?** If every item already moves later, as in the juggling pattern 5 3 1,
  the whole pattern could run earlier. We take a delay to be 0 or more, so that pattern's is 0, and
  its storage is its three balls. The other reading is `-shifts.min()`.
- **What is "how far apart it spreads neighbors"?** We take the worst case: the smallest distance
  after reordering between two items that were next to each other, across block boundaries too.
  So every `transpose` has a spread of 1, since a block's last item stays next to the following
  block's first. The other reading counts only neighbors inside one cycle.
- **What is storage?** We take it to be the items that are held between two ticks, when one item
  arrives and one leaves on each tick, at the least delay. An item that leaves on the tick of its
  arrival needs none.
- **Should memory be limited by default?** We set no limit, so an answer that's too large for the
  machine stops the program, as `transpose(2^30, 2^30)` and a `Reorderer` of `from_shifts([2^40])`
  do. A default limit would give a `Problem`, but would refuse some patterns that do fit.

## Rules that must always hold
1. A pattern that sends two items to the same position is refused, with a pair that really
   collides. No other pattern is said to collide.
2. A pattern followed by its inverse leaves every position unchanged.
3. The reported delay is the smallest under which no item leaves before it arrives.
4. Composing two patterns moves every item as the first and then the second would, whatever their
   periods.
5. The reported period is the shortest, and finding it changes no item's move.
6. The reported storage is enough to run the pattern without losing an item, and no less would do.
7. No two neighbors end up closer than the reported spread, and some two end up that close.
8. A pattern that's built from a block or from delay lines makes the moves that README.md describes.
9. A `Reorderer` gives out each item once, on the tick that it's due, and `undoing` restores the
   stream.
10. No call panics if its arguments fit their types.
11. `transpose` and `convolutional` take memory only in proportion to the pattern that they return,
    so a refusal or the identity comes back however large the counts are.
12. The time that `spread` takes is limited by the period, however long the reach.

## Other rules
- A collision is reported with two positions that are 0 or more, the earlier first. The second may
  be in a later cycle than the first. If there are several collisions, only one is reported.
- A shift that's too large is reported before any collision. `convolutional` names its last lane,
  which moves furthest.
- `max_period` limits the least common multiple of the two periods in `then`, and rows times columns
  in `transpose`, even if the result's shortest period would be less. For `transpose`, a limit over
  2^60 counts as 2^60.
- A delay line of negative length moves its lane earlier.
- A `Reorderer` starts at position 0, and treats all the positions before that as gaps.
