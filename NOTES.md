# Notes

## Open questions
None.

## Rules that must always hold
1. A pattern that sends two items to the same position is refused, with a pair that really
   collides. No other pattern is said to collide.
2. A pattern followed by its inverse leaves every position unchanged.
3. The reported delay is the smallest under which no item leaves before it arrives.
4. Composing two patterns moves every item as the first and then the second would, whatever their
   periods.
5. The reported period is the shortest, and finding it changes no item's move.
6. The reported storage is enough to run the pattern without losing an item, and no less would do.
7. No two neighbors end up closer than the reported spread, and some two end up that close.
8. A pattern that's built from a block or from delay lines makes the moves that README.md describes.
9. A `Reorderer` gives out each item once, on the tick that it's due, and `undoing` restores the
   stream, message after message, if it takes exactly one tick for each of the sender's. If either
   has been drained alone, both have to be made anew.
10. No call panics if its arguments fit their types.
11. `transpose` and `convolutional` take memory only in proportion to the pattern that they return,
    so a refusal or the identity comes back however large the counts are.
12. The time that `spread` takes is limited by the period, however long the reach.
13. No burst of the length reported as survived, wherever it falls, hits more items of any codeword
    than the code mends, and some burst one tick longer does.
14. The worst burst, the longest burst survived, the quiet time, the damage and the cost all agree
    with what a running sender and receiver do, and are exact, even above 2^60.
15. The worst burst, the longest burst survived and the quiet time are refused before any work, and
    only if the least common multiple of the codeword's size and the period is over 2^60 or the
    caller's limit. Their memory grows only with that size and the period. Neither their time nor
    their memory grows with a burst's length or the size of the shifts. With a period of about a
    million and codewords of about 8000, each comes back within 10 seconds in a built program,
    whatever factors the two share.
16. The time and memory that the damage takes grow only with the period and the burst's length.
17. The latency and the receiver's storage are never refused, even where the receiver would be.
18. Each item of a reordered frame is at its destination, wrapped round into the frame, so none is
    lost or repeated and there are no gaps.
19. The same call with the pattern's inverse restores any frame that was reordered. A frame is
    refused only if two of its items would share a place or the inverse wouldn't restore it, and so
    never if it's a whole number of periods.
20. The time and memory that a frame or the pattern for frames takes grow only with its length and
    the period, and never with the size of the shifts or the pattern's storage.
21. The sender for `a.runnable().then(b.runnable())` gives the very results of a sender for `a` that
    feeds one for `b`, tick for tick.
22. The pattern for frames moves every item of every frame just as reordering that frame does. It's
    refused just when that frame is, with the same report.

## Other rules
- A delay is never negative, even if every item already moves later, as in 5 3 1.
- Spread counts neighbors across blocks, so every `transpose` has a spread of 1.
- An item that leaves on the tick of its arrival needs no storage.
- A collision is reported with two positions that are 0 or more, the earlier first. The second may
  be in a later cycle than the first. If there are several collisions, only one is reported.
- A shift that's too large is reported before any collision. `convolutional` names its last lane,
  which moves furthest.
- `max_period` limits the least common multiple of the two periods in `then`, and rows times columns
  in `transpose`, even if the result's shortest period would be less. For `transpose` and the
  questions about bursts, a limit over 2^60 counts as 2^60.
- A question about bursts is refused for its limit even if the answer needs no work, as when the
  code mends nothing or everything.
- A delay line of negative length moves its lane earlier.
- A `Reorderer` starts at position 0, and treats all the positions before that as gaps.
- Whether a frame is refused depends only on the pattern and the frame's length, even if the items
  that would be mixed up are equal.
- In the pattern for frames, codewords are counted from the start of frame 0, and a burst may run
  from one frame into the next.
- A frame's collision is reported before an item that wouldn't be restored. It names two positions
  in the frame, the earlier first, and the place that they'd share. If there are several faults of
  a kind, only one is reported.
