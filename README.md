# reorder
Endless reorderings that repeat every so many items, such as interleavers, lane stripers and juggling patterns, as values that compose, invert and report the delay and storage they need.

A pattern is a cycle of shifts. It moves the item at position `i` to `i + shifts[i mod period]`, so items may cross block boundaries. Patterns that move every item alike are `==`, however they were made.

## Using it
Add this folder to your program with `stet add DIR streams/reorder`.

```stet
import streams/reorder { Reorderer }

fn main() {
  // Three delay lines, and then a block of 2 rows and 2 columns.
  pattern = reorder.convolutional(3, 2).then(reorder.transpose(2, 2))
  Console.print("period {pattern.period()}, delay {pattern.delay()}")       // period 12, delay 1
  Console.print("storage {pattern.storage()}, spread {pattern.spread()}")   // storage 7, spread 6
  Console.print("{pattern.then(pattern.inverse()) == reorder.identity()}")  // true

  // Interleave a stream and restore it. On each tick, one item or gap goes in and one comes out.
  var sender = Reorderer<Char>.new(pattern), receiver = Reorderer<Char>.undoing(pattern)
  var letters = Deque.of("interleaved".char_list()), received = ""
  while not (letters.is_empty() and sender.is_empty() and receiver.is_empty()) {
    sent = sender.step(letters.pop_front())
    if receiver.step(sent) is some(letter) { received.push_char(letter) }
  }

  Console.print(received)  // interleaved

  _ = reorder.from_shifts([5, 4, 3]) catch problem {
    Console.print("{problem}")  // items 0 and 1 would both go to position 5
  }
}
```

demo/main.stet sends a message through several interleavers, and shows how each scatters a burst of errors, with its latency and the longest burst that a small code survives. Build it with `stet build demo/main.stet -o tmp/demo`, and run `tmp/demo`.

| To make a pattern | |
|-|-|
| `from_shifts(shifts)` | Item `i` of each cycle moves by `shifts[i]`. A juggler's siteswap is such a list. |
| `block(destinations)` | Item `i` of each block goes to `destinations[i]`, which may be outside the block. |
| `transpose(rows, columns)` | Writes each block by rows and reads it by columns, which stripes it across `columns` lanes. |
| `delay_lines(lengths)` | Deals items to lanes in turn, and holds those of lane `i` for `lengths[i]` turns. |
| `convolutional(lanes, step)` | Delay lines of lengths 0, `step`, 2 × `step` and so on. |
| `identity()` | Moves nothing. |
| `a.then(b)` | Moves each item by `a` and then by `b`. This isn't [two senders in series](#senders-in-series). |
| `a.inverse()` | Puts each item back. |
| `a.runnable()` | Is `a` with its delay added to every shift. |
| `a.for_frames(size)` | Moves each item as `a.reorder_frame` does, in frames of that size that are sent back to back. |

| To ask a pattern | |
|-|-|
| `destination(position)` | Where an item goes. Positions may be negative. |
| `period()`, `shifts` | The length of its shortest cycle, and that cycle. |
| `delay()` | The least delay, 0 or more, under which no item leaves before it arrives. |
| `storage()` | How many items are waiting between two ticks, under that delay. |
| `spread(reach)` | The closest that two items end up if they start at most `reach` apart, which is 1 by default. |
| `latency()` | The ticks from an item's entering the sender to its leaving the receiver that restores the stream. |
| `receiver_storage()` | How many items are waiting in that receiver between two ticks. |

A `Reorderer` runs a pattern in `storage()` slots, plus 24 bytes for each item of its period, and takes constant time for each item. To restore its output, use `Reorderer.undoing(pattern)`. Running the plain inverse may not do, since the sender's delay puts the stream out of step with the cycle.

## Ending a stream
To end a stream or a message, give the sender gaps, and the receiver each of its results, until both are empty. There's one rule: **the receiver takes exactly one tick for each of the sender's. If either has been drained alone, make both anew.** A receiver can't know that a tick is extra, so it would garble what follows, with no report.

```stet
import streams/reorder { Reorderer }

fn main() {
  pattern = reorder.transpose(2, 3)
  var sender = Reorderer<Char>.new(pattern), receiver = Reorderer<Char>.undoing(pattern)

  // The two ends tick together until both are empty, so they're ready for another message.
  Console.print(send(edit sender, edit receiver, "abcdef"))  // abcdef
  Console.print(send(edit sender, edit receiver, "ghijkl"))  // ghijkl
}

fn send(edit sender: Reorderer<Char>, edit receiver: Reorderer<Char>, message: Str) -> Text {
  var letters = Deque.of(message.char_list()), received = ""
  while not (letters.is_empty() and sender.is_empty() and receiver.is_empty()) {
    sent = sender.step(letters.pop_front())
    if receiver.step(sent) is some(letter) { received.push_char(letter) }
  }

  received
}
```

A sender that can't see its receiver can send `pattern.latency()` gaps after a message, which always leaves both empty.

## Senders in series
**A sender for `a` that feeds one for `b` doesn't run `a.then(b)`,** since the first one's delay puts the stream out of step with the second's cycle. The receiver for `a.then(b)` can garble their stream with no report, and its answers about bursts can be too high.

The pattern of the series is `a.runnable().then(b.runnable())`, with both delays added. If the two start on the same tick, its sender gives their very results, tick for tick. So make the receiver from that pattern, and ask it your questions.

```stet
import streams/reorder { Reorderer }

fn main() {
  a = reorder.transpose(2, 3)
  b = reorder.transpose(3, 2)
  series = a.runnable().then(b.runnable())
  Console.print("{a.then(b).shifts}")  // [0]
  Console.print("{series.shifts}")     // [3, 3, 6]

  var first = Reorderer<Char>.new(a), second = Reorderer<Char>.new(b)
  var receiver = Reorderer<Char>.undoing(series)
  var letters = Deque.of("abcdefghijkl".char_list()), received = ""
  for _ in 0..letters.size + series.latency() {
    sent = second.step(first.step(letters.pop_front()))
    if receiver.step(sent) is some(letter) { received.push_char(letter) }
  }

  Console.print(received)  // abcdefghijkl
}
```

## Sending frames
If your link sends frames and not an endless stream, `pattern.reorder_frame(frame)` reorders a whole list in one call, and the same call with the inverse restores it. The first item is at position 0, and each goes to its destination, with no delay added. A destination past either end wraps round to the other, as many times as it takes, which is called tail-biting. So the result is as long as the frame, and has no gaps. The items can be of any type.

```stet
import streams/reorder

fn main() {
  pattern = reorder.convolutional(3, 1)
  sent = pattern.reorder_frame("abcdefghi".char_list())
  Console.print(sent.map(letter => "{letter}").join(""))  // ahfdbigec

  received = pattern.inverse().reorder_frame(sent)
  Console.print(received.map(letter => "{letter}").join(""))  // abcdefghi

  // Four items aren't a whole number of periods.
  _ = pattern.reorder_frame(["one", "two", "three", "four"]) catch :collision(pair) {
    Console.print("items {pair.first} and {pair.second} collide")  // items 0 and 1 collide
  }
}
```

A frame whose length is a multiple of `period()` is never refused, and that includes an empty one. So pad your frames to such a length. Most other lengths don't work, and a frame is refused with a `FrameProblem` just when one of these would happen:

| `FrameProblem` | |
|-|-|
| `:collision(pair)` | Two items would wrap round to the same place. |
| `:not_restored(item)` | Each item would have its own place, but the inverse wouldn't put this one back. |

The call takes the list and moves its items. You can still use the list afterward, at the cost of a copy, unless its items are of a `unique type`. A refusal drops those, so ask first. `pattern.for_frames(size)` needs no items, and refuses just the lengths that `reorder_frame` does, with the same report. It takes a size of 1 or more, and an empty frame needs no asking.

## Choosing an interleaver for a code
Spread doesn't say which bursts of errors your code survives, so ask that directly. The stream is cut into codewords of `n` items before it's reordered: codeword `k` is positions `k × n` to `k × n + n − 1`, which are its places 0 to `n − 1`. `k` may be negative, and `n` needn't fit the period. A burst is a run of ticks, and hits the items that leave the sender on them, each at its destination plus the delay.

Suppose that your code mends 8 items in 204, and has to survive bursts of 96. Keep the interleavers that survive those, and take the one that costs least.

```stet
import streams/reorder { Pattern }

fn survived(pattern: Pattern) -> Text {
  match pattern.longest_burst_survived(204, 8) {
    :up_to(length) => "bursts of {length}"
    :every_burst => "every burst"
  }
}

fn cost(pattern: Pattern) -> Text {
  "latency {pattern.latency()}, storage {pattern.storage()} + {pattern.receiver_storage()}"
}

fn main() {
  rows = reorder.transpose(12, 204)
  lines = reorder.convolutional(12, 17)

  // Both survive, but the delay lines cost half as much.
  Console.print(survived(rows))   // bursts of 96
  Console.print(survived(lines))  // bursts of 96
  Console.print(cost(rows))       // latency 4466, storage 2233 + 2233
  Console.print(cost(lines))      // latency 2244, storage 1122 + 1122

  // That's for one burst. Two can add up in a codeword, unless this many clean ticks part them.
  Console.print("{lines.quiet_time(204)}")  // 2447

  // One tick more is too much, and these are the places that it erases.
  worst = lines.worst_burst(204, 97)
  damage = lines.damage(204, worst.first_tick, 97)
  for erasures in damage.filter(hit => hit.codeword == worst.codeword) {
    Console.print("{erasures.places}")  // [0, 12, 24, 36, 48, 60, 72, 84, 96]
  }
}
```

| To ask about bursts | |
|-|-|
| `worst_burst(n, length)` | The most `hits` that a burst of that length can make in one codeword, wherever it falls, with an example's `codeword` and `first_tick`. That's the lowest codeword, from 0, that can be hit so hard, and then the earliest such burst that begins on one of its items. |
| `longest_burst_survived(n, mends)` | `:up_to(length)`, the longest burst that never hits more than `mends` items of any codeword. The length is 0 if `mends` is. If `mends` is `n` or more, the answer is `:every_burst`. |
| `quiet_time(n)` | The fewest clean ticks between two bursts that ensure that no codeword is hit by both. |
| `damage(n, first_tick, length)` | Each `codeword` that this burst hits, with the `places` hit, both in ascending order. A receiver hands these to its decoder as erasures. |

### Bursts on frames
Those answers are for an endless stream. Wrapping round can bring a codeword's items back together, so for frames, ask `pattern.for_frames(size)` instead. That's the pattern of such frames sent back to back: frame `f` is the positions from `f × size` on, and `f` may be negative. Codewords are counted on from one frame to the next, so some lie across two frames unless `n` divides `size`.

Place `p` of sent frame `f` leaves on tick `f × size + p + delay()`, where the delay is that of the pattern for frames. So add it when you ask for the damage, and take it off a worst burst's `first_tick`.

```stet
import streams/reorder

fn main() {
  // These delay lines survive bursts of 96 in a stream, with 8 mended in 204.
  lines = reorder.convolutional(12, 17)
  Console.print("{lines.for_frames(4896).longest_burst_survived(204, 8)}")  // up_to(96)
  Console.print("{lines.for_frames(2448).longest_burst_survived(204, 8)}")  // up_to(85)
  Console.print("{lines.for_frames(204).longest_burst_survived(204, 8)}")   // up_to(8)

  // The frame abcdefghi is sent as ahfdbigec, and its places 1 to 3 are lost. Codewords are 3 long.
  frames = reorder.convolutional(3, 1).for_frames(9)
  damage = frames.damage(3, 1 + frames.delay(), 3)
  Console.print("{damage.map(hit => (hit.codeword, hit.places))}")  // [(1, [0, 2]), (2, [1])]

  // A length is refused as its frame would be, and no item is lost.
  rows = reorder.transpose(2, 3)
  _ = rows.for_frames(8) catch :collision(pair) {
    Console.print("items {pair.first} and {pair.second} collide")  // items 0 and 7 collide
  }
}
```

## Sizes
A shift can be up to ±2^60, and a larger one is refused with a `Problem`. A position can be up to ±2^62, and a number of rows, columns or lanes, or a reach, is from 1 to 2^60. Passing one that's out of range panics, so test outside input with `Position.of`, `Count.of` or `Reach.of`. A destination can be out of a position's range by as much as its shift. `transpose` refuses a block of more than 2^60 items with a `Problem`.

A pattern takes 8 bytes for each item of its period, and calls take time roughly in proportion to that. For `spread`, multiply by the reach or the period, whichever is less. `then` works through the least common multiple of the two periods, which can be as large as their product. Nothing limits memory unless you do: call `a.then(b, max_period: n)` or `transpose(rows, columns, max_period: n)` to have a longer cycle refused, limit the lanes of `convolutional`, and look at `storage()` before you make a `Reorderer`. `Reorderer.undoing(pattern)` takes `pattern.receiver_storage()` slots, which can be many times more. Running out of memory stops the program, and a size can be in range and still do that.

The time and memory that `reorder_frame` takes grow only with the frame's length and the period, and never with the size of the shifts or the storage. A frame of 12 million numbers takes about a quarter of a second, and 25 bytes for each item, counting the frame itself. The time and memory of `for_frames` also grow only with those two. It takes at least 8 bytes for each item of a frame, even one that it refuses, so limit a size that comes from outside.

A codeword, a burst or the size for `for_frames` is from 1 to 2^60 long, a code mends from 0 to 2^60 items, and a first tick is any position. These panic out of range too, so test them with `Length.of`, `Strength.of` and `Position.of`. Answers are exact even above 2^60, so a burst that's survived may be too long to pass back as a `Length`.

- `worst_burst`, `longest_burst_survived` and `quiet_time` are refused with a `Problem`, before any work, if the least common multiple of `n` and the period is over 2^60 or over a `max_period` that you pass. Their time is roughly in proportion to the period plus `n`, and their memory grows only with those two. A burst's length and the size of the shifts make no difference.
  - If that multiple is up to about 32 times the period plus `n`, they go through it a codeword at a time. The first two sort each codeword, which takes up to 16 bytes for each of its items. `transpose(1024, 1024)` with `n` = 8192 takes about 10 ms.
  - Otherwise they go through overlapping codewords together, which takes 8 bytes for each item of the period, and up to about 140 for each item of a codeword. The same table with `n` = 8191 takes under half a second.
- `damage` is never refused. Each call makes the inverse and sorts the items hit, so its time and memory grow only with the period and the burst's length: about 16 bytes a tick, and 60 more for each codeword hit.
- `latency` and `receiver_storage` are never refused, even where `Reorderer.undoing` would be. They take time in proportion to the period, and no memory.

## What's proved
- No pattern sends two items to the same position, however it was made.
- `from_shifts` moves every item by the amount that was given. It refuses a cycle only if it's empty, has too large a shift or collides, and the pair that it reports does collide.
- `block`, `transpose`, `delay_lines` and `convolutional` make the moves described above, at every position of the stream. `block` refuses only an empty list, too large a shift or a pair that does collide. `transpose` refuses only a block of more than `max_period` or 2^60 items. The other two refuse only too large a shift, or a list of no lines.
- A pattern followed by its inverse leaves every position unchanged, and so does the other order. `a.then(a.inverse())` is never refused, and is the identity.
- `a.then(b)` moves every item as `a` and then `b` would. It's refused only for too large a shift, or for `max_period`.
- The period is the shortest, and patterns that move every item alike are equal.
- Under the reported delay no item leaves before it arrives, and under any smaller one that's 0 or more, some item would. `runnable` adds just that delay.
- At every tick of an endless stream, exactly `storage()` items are waiting.
- No two neighbors end up closer than the reported spread, and some two end up that close.
- `Reorderer.new(pattern)` has exactly `storage()` slots. On each tick it gives out the item that's due, or a gap if none is, so it never loses, repeats or invents one. `is_empty` is true just when every item that went in has come out.
- `Reorderer.undoing(pattern)` gives back each item or gap `latency()` ticks after it entered the sender, and has exactly `receiver_storage()` slots. It's refused only if the latency is over 2^60. A loop like the first example's ends, with every item back once and in order. So does each later message's, if it begins within 2^60 ticks.
- Under `a.runnable().then(b.runnable())`, each item is due on the very tick that it would leave a sender for `a` and then one for `b`. That pattern is refused only if an item would wait more than 2^60 ticks in the series, or by `then` for its `max_period`.
- No burst of the length reported as survived, wherever it falls, hits more than `mends` items of any codeword, and some burst one tick longer does. The answer is `:every_burst` just when `mends` is `n` or more.
- No burst of the given length hits more items of a codeword than `worst_burst` says. Its example hits just that many, and is the earliest that begins on an item of the lowest such codeword, from 0.
- Two bursts with at least the quiet time between them never hit the same codeword. With any fewer clean ticks, some two do.
- `longest_burst_survived`, `worst_burst` and `quiet_time` are refused just when the least common multiple of `n` and the period is over `max_period` or 2^60.
- `damage` lists every place that the burst hits and no other, each once and in ascending order, and lists no codeword that isn't hit.
- The answers about bursts use the very ticks on which a `Reorderer` gives out its items.
- `reorder_frame` gives a list as long as the frame, with each item at its destination, wrapped round. The inverse never refuses that list, and turns it back into the frame.
- A frame that's a whole number of periods is never refused. Any other length is checked on every call, and is refused just when two items would share a place or the inverse wouldn't put one back. The pair or the item that's reported really is at fault.
- `for_frames(size)` moves every item of every frame, negative ones included, to the place in its own frame where `reorder_frame` puts it. It's refused just when a frame of that size is, and with the same report.
- No call panics if its arguments are in range.

The proofs stop here:
- They don't cover running out of memory.
- A pattern's spread and its answers about bursts are for an endless stream. For frames, ask the pattern that `for_frames` gives.
- A `Reorderer` and `reorder_frame` are proved one item type at a time. proved.stet does that for `Int`, `F64`, `Text`, `Int?`, `List<u8>` and two sample records. Your own type runs the same code, but an ordinary release doesn't prove it again. The laws that a stream or a frame comes back whole, that `for_frames` agrees with a frame and that no call panics use `Int` items.
- Restoring needs the far end to get all that was sent: the whole frame, or every one of a sender's results from the first tick on, gaps included, and no other ticks. If some are left out or added, items can come back in the wrong order with nothing to report it.

At run time, a `Position`, `Count`, `Reach`, `Length` or `Strength` that you pass is checked to be in range. A `Reorderer`, `worst_burst` and `longest_burst_survived` also keep a few checks that are proved never to fail. Because of those checks, `must not panic` rejects code that uses any of the three. Instead, write `must only panic explicitly`, or `claim never panics` on your own function.

## What's only tested
- The examples above. test/readme.sh releases each in a new project, runs it, and compares what it prints with its comments.
- That a last message comes back if each end is drained alone, and that `latency()` gaps leave both ends empty.
- The receiver's storage for a pattern that `Reorderer.undoing` refuses. It's worked out as for any other, as the latency less the sender's storage.
- The wording of a `Problem` or a `FrameProblem`.
- Speed and memory, and that a question about bursts is refused before any work. test/large.stet runs periods of 9 million items, streams of 20 million, a frame of 12 million and its pattern, a burst of 9 million, and codewords that take 51 million items to repeat. test/quick_bursts.stet gives each question about bursts 10 seconds, with periods of about a million and codewords of about 8000.
