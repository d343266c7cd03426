# Notes

## Rules that must always hold
1. A pattern that sends two items to the same position is refused, with a pair that really
   collides. No other pattern is said to collide.
2. A pattern that's built from a block or from delay lines makes the moves that README.md describes.
3. Composing two patterns moves every item as the first and then the second would, whatever their
   periods. A pattern followed by its inverse leaves every position unchanged.
4. Each measure of a pattern is exact.
   - The period is the shortest, and finding it changes no item's move.
   - The delay is the smallest under which no item leaves before it arrives.
   - The storage is enough to run the pattern without losing an item, and no less would do.
   - No two neighbors end up closer than the spread, and some two end up that close.
   - The latency and the receiver's storage are what a running sender and receiver take. They're
     never refused, even where the receiver would be.
5. A `Reorderer` gives out each item once, on the tick that it's due, and `undoing` restores the
   stream, message after message, if it takes exactly one tick for each of the sender's. If either
   has been drained alone, both have to be made anew.
6. The sender for `a.runnable().then(b.runnable())` gives the very results of a sender for `a` that
   feeds one for `b`, tick for tick.
7. The worst burst, the longest burst survived, the quiet time and the damage agree with what a
   running sender and receiver do. So no burst of the length reported as survived, wherever it
   falls, hits more items of any codeword than the code mends, and some burst one tick longer does.
   These answers and the measures are exact even above 2^60.
8. The worst burst, the longest burst survived and the quiet time are refused before any work, and
   only if the least common multiple of the codeword's size and the period is over 2^60 or the
   caller's limit.
9. Each item of a reordered frame is at its destination, wrapped round into the frame, so none is
   lost or repeated and there are no gaps. The same call with the inverse restores it. A frame is
   refused only if two of its items would share a place or the inverse wouldn't restore it, and so
   never if it's a whole number of periods. The pattern for frames moves every item of every frame
   in just the same way, and is refused just when that frame is, with the same report.
10. No call panics if its arguments fit their types.
11. Time and memory are limited as follows.
    - `transpose` and `convolutional` take memory only in proportion to the pattern that they
      return, so a refusal or the identity comes back however large the counts are.
    - The time that `spread` takes is limited by the period, however long the reach.
    - The memory for the three questions of rule 8 grows only with the codeword's size and the
      period. Neither their time nor their memory grows with a burst's length or the size of the
      shifts. With a period of about a million and codewords of about 8000, each comes back within
      10 seconds in a built program, whatever factors the two share.
    - The damage, a frame and the pattern for frames take time and memory that grow only with the
      period and the length of the burst or the frame, and never with the size of the shifts or
      the pattern's storage.

## Other rules
- Spread counts neighbors across blocks, so every `transpose` has a spread of 1.
- An item that leaves on the tick of its arrival needs no storage.
- A delay line of negative length moves its lane earlier.
- A `Reorderer` starts at position 0, and treats all the positions before that as gaps.
- A refusal reports just one fault. A shift that's too large comes before any collision, and
  `convolutional` names its last lane, which moves furthest. A frame's collision comes before an
  item that wouldn't be restored.
- A collision names two positions that are 0 or more, the earlier first. In a pattern, the second
  may be in a later cycle than the first. In a frame, both are in the frame, and so is the place
  that they'd share.
- A cycle that's over `max_period` is refused even if the result's shortest period would be less, or
  the answer needs no work, as when the code mends nothing or everything.
- Whether a frame is refused depends only on the pattern and the frame's length, even if the items
  that would be mixed up are equal.
